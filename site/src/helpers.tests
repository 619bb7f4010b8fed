// What the page tests share. Their clock starts on Monday, March 1, 2027, just after 9:00 AM.
import test_tabs { BrowserTab, css }

pub fn go(tab: BrowserTab, step: Str) { tab.click(css("[role=tab]", showing: step)) }

// The text of all that matches. Browsers differ in the kind of space that they put before "AM".
pub fn shown(tab: BrowserTab, selector: Str) -> Text {
  tab.texts(css(selector)).join(" | ").replace("\u{202f}", " ")
}

pub fn steps_marked(tab: BrowserTab, mark: Str) -> Text {
  shown(tab, "[aria-label={mark}] + .step-name")
}
