import test_tabs { css, open_tab }
import ../helpers { go, shown, steps_marked }

with test_tabs

test "a step is done once its chores are ticked, and a reload opens at the next" {
  tab = open_tab("/")
  expect steps_marked(tab, "Locked") == "Sprout | Count"
  tab.click("Mix salt water")
  tab.click("Stir in the seed")
  expect steps_marked(tab, "Done") == ""
  tab.click("Skim off the floaters")
  expect steps_marked(tab, "Done") == "Float"
  tab.reload()
  expect shown(tab, "h2") == "Rinse the good seed"
  go(tab, "Float")
  tab.click("Stir in the seed")
  expect steps_marked(tab, "Done") == "" and tab.is_checked("Mix salt water")
}

test "moving on takes the focus to the next step's title" {
  tab = open_tab("/")
  tab.click("On to rinsing")
  expect tab.is_focused(css("h2", text: "Rinse the good seed"))
}

test "the pictures follow the chores" {
  tab = open_tab("/")
  expect tab.count(css(".egg.floating")) == 0
  tab.click("Mix salt water")
  expect tab.count(css(".egg.floating")) == 1
  go(tab, "Rinse")
  tab.click("Rinse off the salt")
  expect tab.count(css(".shower")) == 1 and tab.count(css(".mesh-bag")) == 0
  tab.click("Bag it loosely")
  expect tab.count(css(".mesh-bag")) == 1
}
