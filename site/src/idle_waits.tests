import test_tabs { BrowserTab, css, open_tab }
import ./days { Day, open_night, open_on }
import ./reading { add_fix, idle_wait_note, idle_waits_named, results }
import ./rules/activities { causes }
import ./rules/plant { Edition, Press }

with test_tabs

fn replay_wednesday() -> BrowserTab {
  tab = open_on(:wednesday)
  tab.click("Replay without the Business edition's late pages")
  tab
}

// The idle waits that the page names on each night, from Saturday to Friday.
fn each_night(tab: BrowserTab) -> List<List<(Press, Edition)>> {
  Day.all.map(day => {
    open_night(tab, day)
    idle_waits_named(tab)
  })
}

test "a replay that has Comet stand idle for the Suburbs pages says that it may promise too little" {
  set_time_limit(120s)
  tab = replay_wednesday()
  said: List<Text> = [
    "This replay may promise too little, since a crew could wash up while it waits. "
      + "It has Comet stand idle for the Suburbs pages, and wash up only once they come.",
  ]
  expect idle_wait_note(tab) == said
  expect results(tab, ["Stadium", "Central"]) == ["14 min late", "9 min late"]
  tab.click("Remove folder jams")
  expect idle_wait_note(tab) == said
  expect results(tab, ["Stadium", "Central"]) == ["9 min late", "4 min late"]
}

test "an idle wait goes with the wash-ups or the late pages, but not with half of the wash-ups" {
  set_time_limit(120s)
  tab = replay_wednesday()
  tab.click("Remove wash-ups")
  expect idle_wait_note(tab) == []
  tab.click("Remove wash-ups")
  add_fix(tab, "Half", "Whole plant", "Wash-ups")
  expect idle_waits_named(tab) == [(:comet, :suburbs)]
  add_fix(tab, "All", "Suburbs", "Late pages")
  expect idle_wait_note(tab) == []
}

test "no night has an idle wait as it happened, and two have one without plate changes" {
  set_time_limit(120s)
  tab = open_tab("/")
  expect each_night(tab).all(it => it.is_empty())
  tab.click("Remove plate changes")
  expect each_night(tab) == [[(:comet, :sport)], [], [(:atlas, :city)], [], [], [], []]
}

test "the page names each idle wait, and fits a phone" {
  set_time_limit(120s)
  tab = open_tab("/")
  for cause in causes.filter(it => it is not :late_pages | :wash_up) {
    tab.click("Remove {cause.label.lower_ascii()}")
  }

  expect idle_wait_note(tab) == [
    "This replay may promise too little, since a crew could wash up while it waits. "
      + "It has Bertha stand idle for the Valley pages and Comet for the Sport pages, "
      + "and wash up only once they come.",
  ]
  tab.resize(320, 800)
  for part in ["html", ".verdict"] { expect not tab.overflows_horizontally(css(part)) }
}
