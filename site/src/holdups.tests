import test_tabs { BrowserTab, css, open_tab }
import ./days { Day, open_night, open_on }
import ./reading { add_fix, blame_line, caveat, held_up, results, story_part }

with test_tabs

// What a truck's story says that it was short of.
fn shortage(tab: BrowserTab, route: Str) -> Text { story_part(tab, route, ".shortage") }

fn check_thursday(tab: BrowserTab) {
  expect blame_line(tab) == ["Bertha made three trucks late, by 40 minutes in all."]
  expect held_up(tab) == [
    "Saltmarsh held up by Bertha",
    "Port Ellery held up by Bertha",
    "Millbrook held up by Bertha",
  ]
  expect shortage(tab, "Saltmarsh")
    == "At 00:00 it was still short of 2,315 Coast copies from Bertha."
  expect shortage(tab, "Port Ellery")
    == "At 01:15 it was still short of 3,795 Coast copies from Bertha."
  expect shortage(tab, "Millbrook")
    == "At 02:45 it was still short of 8,152 Valley copies from Bertha."
}

test "Bertha held up Thursday's three trucks, and just one without Kestrel Mill's weak paper" {
  set_time_limit(120s)
  tab = open_on(:thursday)
  check_thursday(tab)

  add_fix(tab, "All", "Kestrel Mill", "Weak paper")
  expect results(tab, ["Port Ellery", "Millbrook"]) == ["just in time", "4 min to spare"]
  expect held_up(tab) == ["Saltmarsh held up by Bertha"]
  expect blame_line(tab) == ["In the replay: Bertha made one truck late, by 4 minutes."]
  expect shortage(tab, "Port Ellery") == "" and shortage(tab, "Millbrook") == ""
  expect shortage(tab, "Saltmarsh")
    == "At 00:00 in the replay, it's still short of 1,515 Coast copies from Bertha."

  tab.click("Put back Kestrel Mill's weak paper")
  check_thursday(tab)
}

test "Bertha held up Monday's two trucks, and just one without its folder jams" {
  set_time_limit(120s)
  tab = open_on(:monday)
  expect blame_line(tab) == ["Bertha made two trucks late, by 72 minutes in all."]
  expect shortage(tab, "Millbrook")
    == "At 02:45 it was still short of 16,784 Valley copies from Bertha."
  expect shortage(tab, "Two Rivers")
    == "At 04:00 it was still short of 15,768 Valley copies from Bertha."

  add_fix(tab, "All", "Bertha", "Folder jams")
  expect blame_line(tab) == ["In the replay: Bertha made one truck late, by 13 minutes."]
  expect shortage(tab, "Two Rivers")
    == "At 04:00 in the replay, it's still short of 7,888 Valley copies from Bertha."
}

test "Atlas held up two of Friday's trucks, and late pages the third" {
  tab = open_tab("/")
  expect blame_line(tab) == [
    "Atlas made two trucks late, by 36 minutes in all. "
      + "Late pages made one truck late and added 22 minutes, which no press is charged with. "
      + caveat,
  ]
  expect held_up(tab)
    == ["Highmoor held up by Atlas", "Elm Park held up by late pages", "Airport held up by Atlas"]
  expect shortage(tab, "Highmoor")
    == "At 23:45 it was still short of 18,579 Country copies from Atlas."
  expect shortage(tab, "Airport") == "At 02:00 it was still short of 15,900 City copies from Atlas."
}

// Central is 34 minutes late for Comet's Sport, and 3 for Atlas's City once the pages are on time.
test "a truck that would be late anyway is divided between late pages and a press" {
  set_time_limit(120s)
  tab = open_on(:wednesday)
  presses =
    "Atlas made three trucks late, by 32 minutes in all. Comet made one truck late, by 4 minutes."
  expect blame_line(tab) == [
    "{presses} Late pages made three trucks late and added 123 minutes, which no press is charged with. {caveat}",
  ]
  expect held_up(tab) == [
    "Elm Park held up by late pages",
    "Airport held up by Atlas",
    "Westgate held up by late pages",
    "Old Town held up by Atlas",
    "Stadium held up by Comet and late pages",
    "Two Rivers held up by late pages",
    "Central held up by Atlas and late pages",
  ]
  expect story_part(tab, "Central", ".pages-part")
    == "Late pages account for 31 min of its lateness, and Atlas for the other 3 min."
  expect story_part(tab, "Westgate", ".pages-part")
    == "Late pages account for all of its lateness, so no press is charged."
  expect story_part(tab, "Airport", ".pages-part") == ""

  tab.click("Remove late pages")
  expect blame_line(tab) == ["In the replay: {presses}"]
  expect held_up(tab) == [
    "Airport held up by Atlas",
    "Old Town held up by Atlas",
    "Stadium held up by Comet",
    "Central held up by Atlas",
  ]
}

test "the line stays for late pages alone, and goes once the replay saves every truck" {
  tab = open_tab("/")
  tab.click("Remove web breaks")
  expect blame_line(tab) == [
    "In the replay: Late pages made one truck late and added 22 minutes, which no press is charged with.",
  ]
  tab.click("Remove late pages")
  expect held_up(tab) == [] and blame_line(tab) == []
}

test "the line has its caveat on just the nights when it charges both a press and late pages" {
  set_time_limit(120s)
  tab = open_tab("/")
  var days = List<Day>()
  for day in Day.all {
    open_night(tab, day)
    if blame_line(tab).any(line => line.ends_with(caveat)) { days.push(day) }
  }

  expect days == [:sunday, :wednesday, :friday]
}

test "fixing Atlas's wash-ups on Sunday clears it of minutes that it doesn't win back" {
  set_time_limit(120s)
  tab = open_on(:sunday)
  expect blame_line(tab) == [
    "Atlas made two trucks late, by 9 minutes in all. "
      + "Late pages made two trucks late and added 15 minutes, which no press is charged with. "
      + caveat,
  ]

  before = results(tab, ["Airport", "Old Town"])
  tab.click("Remove wash-ups")
  expect results(tab, ["Airport", "Old Town"]) == before
  expect blame_line(tab) == [
    "In the replay: Late pages made three trucks late and added 22 minutes, which no press is charged with.",
  ]
}

test "nothing held up a truck on Tuesday" {
  set_time_limit(120s)
  tab = open_on(:tuesday)
  expect held_up(tab) == [] and blame_line(tab) == []
  expect tab.texts(css(".truck .route")).map(route => shortage(tab, route)) == List.filled(12, "")
}
