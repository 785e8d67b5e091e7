import test_tabs { css, open_tab }

with test_tabs

test "putting everything back leaves the focus in the replay, just before the first cause" {
  tab = open_tab("/")
  tab.click("Remove web breaks")
  tab.press_in("Put everything back", "enter")
  expect tab.count(css(".switch input:checked")) == 0
  expect tab.texts(css(".dock li:first-child :is(.route, .result)")) == ["Highmoor", "17 min late"]
  expect tab.is_focused(css("#replay"))
  tab.press("tab")
  expect tab.is_focused("Remove late pages")
}

// Lindqvist's crew had Friday off, so its bar is disabled as soon as it's no longer chosen.
test "dropping a filter whose bar has no runs leaves the focus in that chart" {
  tab = open_tab("/")
  tab.click("Thursday, three trucks late")
  tab.click(css(".bar-row .label", text: "Lindqvist"))
  tab.click("Friday, three trucks late")
  tab.press_in(css(".by-crew [aria-pressed=true]"), "enter")
  expect tab.texts(css(".waterfall .bar"))[0] == "1,010"
  expect tab.is_focused(css(".by-crew"))
  tab.press("tab")
  expect tab.is_focused(css(".by-crew .bar-row:first-of-type"))
}
