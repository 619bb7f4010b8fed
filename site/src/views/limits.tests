// Every field that takes a number either takes what she typed, or keeps it and says what's allowed.
import test_tabs { BrowserTab, css, open_blank_tab, open_tab }
import ../helpers {
  add_reading, come_back, go, listed, really_drained_batch, shown, start, start_both, start_soak,
  ticked,
}
import ../saves { saved_text }

with test_tabs

// The ends of each range, their neighbors, and text that's no number of the right kind.
const typings: List<Text> = [
  "", "warm", "-1", "-0.1", "0", "0.05", "9", "10", "12.25", "12.5", "45", "45.1", "54", "100",
  "101", "400", "401", "99999999999999999999",
]

fn fits(typed: Str, low: F64, high: F64, places: Int) -> Bool {
  typed.to_float() is some(number)
    and low <= number <= high
    and (typed.cut('.').1?.size else 0) <= places
}

// Types each text that doesn't fit, and then one that does.
fn try_all(
  tab: BrowserTab,
  field: Str,
  button: Str,
  low: F64,
  high: F64,
  places: Int,
  limits: Str,
) {
  saved = saved_text(tab)
  for typed in typings.filter(it => not fits(it, low, high, places)) {
    tab.type(field, typed)
    tab.click(button)
    expect shown(tab, "form .problem").contains(limits)
    expect tab.value(field) == typed and saved_text(tab) == saved
  }

  tab.type(field, each(low, high).to_fixed(places))
  tab.click(button)
  expect shown(tab, "form .problem") == "" and saved_text(tab) != saved
}

test "each form for a temperature gives its limits" {
  set_time_limit(2m)
  button = each("Start the soak", "Add reading", "Save correction")
  tab = if button == "Start the soak" { open_tab("/") } else { come_back(start_soak("10"), 12h) }
  go(tab, "Soak")
  if button == "Save correction" { tab.click("Correct Mon, Mar 1, 9:00 AM") }
  field = css(if button == "Save correction" { "#corrected-reading" } else { "#new-reading" })
  try_all(tab, field, button, 0.0, 45.0, 1, "from 0 to 45 °C, with one decimal place at most")
}

test "each field of a count gives its limits" {
  set_time_limit(2m)
  tab = really_drained_batch()
  go(tab, "Count")
  tab.type("Sprouted grains", "5")
  (field, low, high, limits) = each(
    ("Grains in the sample", 10.0, 400.0, "from 10 to 400 whole grains"),
    ("Sprouted grains", 0.0, 100.0, "a whole number from 0 up to the sample"),
  )
  try_all(tab, field, "Check the count", low, high, 0, limits)
}

test "a temperature is read in her own digits and decimal mark, and can be corrected in them" {
  (language, typed) = each(("de", "12,5"), ("ar-EG", "١٢٫٥"), ("de", "12.5"))
  tab = open_blank_tab()
  tab.set_language(language)
  tab.visit("/")
  start(tab, typed)
  for step in [css("#log tbody button"), "Save correction"] { tab.click(step) }
  expect shown(tab, ".thermometer") == "12.5 °C" and not tab.is_visible("Save correction")
}

const temperature_limits = "Enter a temperature from 0 to 45 °C, with one decimal place at most."

test "a temperature that's refused gets the limits, and the form keeps the typing and the tick" {
  tab = come_back(start_both("10", "10"), 12h)
  tab.click("Sticky")
  saved = saved_text(tab)
  for typed in ["54", "-1", "12.25"] {
    add_reading(tab, typed)
    expect shown(tab, "#take-reading form .problem") == temperature_limits
    expect tab.value("Water temperature in °C") == typed and ticked(tab) == ["Sticky"]
    expect saved_text(tab) == saved
  }

  add_reading(tab, "45")
  expect listed(come_back(tab, 12h)) == "Main 27.5 of 100 | Sticky 27.5 of 100"
}

test "a refused temperature stays while she ticks a box, and an impossible time is refused too" {
  set_time_limit(2m)
  tab = come_back(start_both("10", "10"), 12h)
  add_reading(tab, "54")
  for step in ["Sticky", "Earlier…", "Add reading"] { tab.click(step) }
  expect tab.value("Water temperature in °C") == "54"
    and shown(tab, ".problem") == temperature_limits
  tab.focus("Date and time")
  for key in ["0", "2", "3", "0"] { tab.press(key) }
  add_reading(tab, "12")
  expect shown(tab, ".problem").starts_with("Check the date and time.")
  expect ticked(tab) == ["Sticky"] and shown(tab, "#log tbody strong") == "10.0"
}
