import test_tabs { BrowserTab, css, open_tab }
import ./days { Day, open_night }

with test_tabs

test "putting everything back leaves the focus in the replay, just before the first cause" {
  tab = open_tab("/")
  tab.click("Remove web breaks")
  tab.press_in("Put everything back", "enter")
  expect tab.count(css(".switch input:checked")) == 0
  expect tab.texts(css(".dock li:first-child :is(.route, .result)")) == ["Highmoor", "17 min late"]
  expect tab.is_focused(css("#replay h2"))
  tab.press("tab")
  expect tab.is_focused("Remove late pages")
}

test "putting everything back doesn't scroll the page" {
  tab = open_tab("/")
  tab.resize(each(390, 1280), 800)
  tab.click("Remove web breaks")
  tab.focus("Put everything back")
  top = tab.bounding_box(css("#replay")).y
  tab.press("enter")
  expect tab.is_disabled("Put everything back") and tab.bounding_box(css("#replay")).y == top
}

// Lindqvist's crew had Friday off, so its bar is disabled as soon as it's no longer chosen.
fn choose_crew_without_runs(tab: BrowserTab) {
  open_night(tab, :thursday)
  tab.click(css(".bar-row .label", text: "Lindqvist"))
  open_night(tab, :friday)
}

test "dropping a filter whose bar has no runs leaves the focus in that chart" {
  tab = open_tab("/")
  choose_crew_without_runs(tab)
  tab.press_in(css(".by-crew [aria-pressed=true]"), "enter")
  expect tab.texts(css(".waterfall .bar"))[0] == "1,010"
  expect tab.is_focused(css(".by-crew"))
  tab.press("tab")
  expect tab.is_focused(css(".by-crew .bar-row:first-of-type"))
}

// Each has a fix chosen, so that there's something to put back.
type Scene = replaying | filter_without_runs | truck_story

fn open_scene(scene: Scene) -> BrowserTab {
  tab = open_tab("/")
  tab.click("Replay without Kestrel Mill's web breaks")
  match scene {
    :replaying => tab.focus(Day.saturday.label)
    :filter_without_runs => choose_crew_without_runs(tab)
    :truck_story => tab.click(css(".route", text: "Airport"))
  }

  tab
}

// The members of a row of like controls, apart from its first and any that's chosen.
const repeats = ":is([aria-pressed], .gain) + :not([aria-pressed=true]), li + li *, label + label *"

// The controls that Tab reaches before it comes round again, or gets to the records, whose controls
// are Stet's own.
fn controls_in(scene: Scene) -> List<Text> {
  tab = open_scene(scene)
  var names = List<Text>()
  while tab.count(css(":focus:not(.records *)")) == 1 {
    if tab.count(css(":focus:not({repeats})")) == 1 {
      name = tab.name_of(css(":focus"))
      if names.has(name) { break }
      names.push(name)
    }

    tab.press("tab")
  }

  tab.close()
  names
}

test "whatever is pressed by keyboard, the focus stays on something that's enabled" {
  set_time_limit(600s)
  var pressed = List<Text>(), lost_by = List<Text>()
  for scene in Scene.all {
    names = controls_in(scene).filter(name => not pressed.has(name))
    expect not names.is_empty()
    for name in names {
      tab = open_scene(scene)
      tab.press_in(name, "space")
      if tab.count(css(":focus:not(:disabled)")) == 0 { lost_by.push(name) }
      tab.close()
    }

    pressed += names
  }

  expect lost_by.is_empty()
}
