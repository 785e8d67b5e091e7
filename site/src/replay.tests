import test_tabs { css, open_tab }
import ./days { Day, night_on, open_night, open_on }
import ./reading { check_dock, listed_fixes, results, verdict }
import ./rules/activities { causes }
import ./rules/examples { removing }

with test_tabs

test "the dock shows each truck as it really left" {
  tab = open_tab("/")
  expect verdict(tab) == "As it happened, Highmoor, Elm Park and Airport left late."
  expect tab.count(css(".truck")) == 12
  expect tab.texts(css(".fate-late .due")) == ["due 23:45", "due 01:15", "due 02:00"]
  expect tab.texts(css(".fate-late .result")) == ["17 min late", "22 min late", "19 min late"]
  expect tab.is_disabled("Put everything back")
}

// Before Highmoor's load was done, Atlas stood for web breaks for 12 and 19 minutes, but a folder
// jam was open for 2 of those, so it gains 29. Airport gains those and another 16.
test "removing web breaks saves two trucks, by the minutes that no other notice covers" {
  tab = open_tab("/")
  tab.click("Remove web breaks")
  expect verdict(tab)
    == "Without web breaks, Highmoor and Airport would have been on time. Elm Park would still have been late."
  expect tab.texts(css(".fate-saved .result")) == ["12 min to spare", "26 min to spare"]
  expect tab.texts(css(".fate-saved .was")) == ["was 17 min late", "was 19 min late"]
  expect tab.texts(css(".lead h2")) == ["Three trucks left late on Friday night"]
}

// Comet waited 53 minutes, but was washing up for 8 of them, so Elm Park gains 45.
test "pages that come on time still leave the wash-up to do" {
  tab = open_tab("/")
  tab.click("Remove late pages")
  expect tab.texts(css(".fate-saved .route")) == ["Elm Park"]
  expect tab.texts(css(".fate-saved .result")) == ["23 min to spare"]
}

// Bertha's crew closed its folder jam a minute after the press had begun to run up again.
test "a notice that was closed late doesn't save a truck" {
  tab = open_on(:thursday)
  tab.click("Remove folder jams")
  tab.click("Remove unlogged stops")
  expect results(tab, ["Saltmarsh", "Port Ellery"]) == ["1 min late", "2 min late"]
  tab.click("Remove unlogged stops")
  tab.click("Remove start-up waste")
  expect results(tab, ["Saltmarsh", "Port Ellery"]) == ["just in time", "just in time"]
}

test "removing slow run-ups also wins those that began under an open notice" {
  tab = open_on(:thursday)
  routes: List<Text> = ["Saltmarsh", "Port Ellery", "Millbrook"]
  expect results(tab, routes) == ["14 min late", "15 min late", "11 min late"]
  tab.click("Remove slow run-ups")
  expect results(tab, routes) == ["7 min late", "6 min late", "1 min to spare"]
  expect tab.texts(css(".week"))
    == ["Over the whole week, 20 trucks left late. This would have saved 4 of them."]
}

test "removing plate changes and slow run-ups saves all of Friday's trucks" {
  tab = open_tab("/")
  tab.click("Remove plate changes")
  tab.click("Remove slow run-ups")
  expect results(tab, ["Highmoor", "Elm Park", "Airport"])
    == ["just in time", "1 min to spare", "14 min to spare"]
}

test "on every night, the dock agrees with a replay by hand, as more and more is removed" {
  set_time_limit(240s)
  (tab, week) = (open_tab("/"), Map.of(Day.all, day => (day, night_on(day))))
  for count in 0..=causes.size {
    if count > 0 { tab.click("Remove {causes[count - 1].label.lower_ascii()}") }
    for day, night in week {
      open_night(tab, day)
      check_dock(tab, night, removing(causes[..count]))
    }
  }
}

test "each cause saves just as many trucks as it says" {
  set_time_limit(240s)
  tab = open_on(:wednesday)
  wednesday = night_on(:wednesday)
  for i, cause in causes {
    promised = tab.texts(css(".switch:nth-of-type({i + 1}) .saves"))
    tab.click("Remove {cause.label.lower_ascii()}")
    check_dock(tab, wednesday, removing([cause]))
    saved = tab.count(css(".truck.fate-saved"))
    expect promised == if saved == 0 { [] } else { ["saves {saved.with_noun("truck", "trucks")}"] }
    tab.click("Remove {cause.label.lower_ascii()}")
  }
}

test "causes combine, and can all be put back" {
  tab = open_tab("/")
  tab.click("Remove creases")
  expect verdict(tab)
    == "Without creases, Highmoor, Elm Park and Airport would still have been late."
  tab.click("Remove web breaks")
  expect tab.texts(css(".switch:first-of-type .saves")) == ["saves 1 more truck"]
  tab.click("Remove late pages")
  expect verdict(tab)
    == "Without late pages, web breaks and creases, Highmoor, Elm Park and Airport would have been on time."
  tab.click("Put everything back")
  expect verdict(tab) == "As it happened, Highmoor, Elm Park and Airport left late."
  expect not tab.is_checked("Remove web breaks")
}

test "the headline's suggestion replays that fix alone, however often it's pressed" {
  tab = open_tab("/")
  tab.click("Remove creases")
  expect tab.texts(css(".suggestion p")) == [
    "Removing Kestrel Mill's web breaks would have got two trucks out on time, "
      + "and taken 36 minutes off the night's lateness.",
  ]
  tab.click("Replay without Kestrel Mill's web breaks")
  tab.click("Replay without Kestrel Mill's web breaks")
  expect listed_fixes(tab) == ["Kestrel Mill's web breaks"] and not tab.is_checked("Remove creases")
  expect results(tab, ["Highmoor", "Airport", "Elm Park"])
    == ["12 min to spare", "26 min to spare", "22 min late"]
}

test "a removal carries over to other nights, and the week's count is theirs added up" {
  tab = open_tab("/")
  tab.click("Remove web breaks")
  var saved = 0
  for day in Day.all {
    open_night(tab, day)
    expect tab.count(css(".night[aria-pressed=true] .saved")) == tab.count(css(".truck.fate-saved"))
    saved += tab.count(css(".truck.fate-saved"))
  }

  expect tab.texts(css(".week"))
    == ["Over the whole week, 20 trucks left late. This would have saved {saved} of them."]
  open_night(tab, :tuesday)
  expect verdict(tab) == "Every truck had its copies on time, so there are none to save."
  expect tab.count(css(".suggestion")) == 0
}

test "each switch gives its cause's minutes, and a night's tooltip counts what's saved" {
  tab = open_tab("/")
  minutes = tab.texts(css(".switch small"))
  expect minutes[..5] == ["53 min", "51 min", "61 min", "63 min", "36 min"]
  expect minutes.sum(text => text.strip_suffix(" min")?.to_int() else 0) == 1010 - 647
  tab.click("Remove web breaks")
  expect tab.attribute(Day.friday.label, "data-tip")
    == some("Three trucks late, and the replay saves 2")

  // The switches follow the night that's open, and no pages were late on Thursday.
  open_night(tab, :thursday)
  expect tab.texts(css(".switch small"))[0] == "0 min"
}
