import test_tabs { BrowserTab, css, open_tab }
import ./by_hand
import ./days { Day, night_on, open_night, open_on }
import ./reading { add_fix, check_dock, listed_fixes, results, verdict, week_saves }
import ./rules/activities { causes }
import ./rules/examples { all_of, half_of }
import ./rules/fixes { Fix }

with test_tabs

test "halving a crew's plate changes speeds up just the press that it ran" {
  tab = open_on(:wednesday)
  add_fix(tab, "Half", "Marsh", "Plate changes")
  expect listed_fixes(tab) == ["Half of Marsh's plate changes"]
  expect results(tab, ["Westgate", "Elm Park", "Stadium", "Two Rivers", "Central"])
    == ["just in time", "10 min late", "21 min late", "5 min late", "16 min late"]
  expect results(tab, ["Airport", "Old Town"]) == ["10 min late", "19 min late"]
  expect tab.texts(css(".replayed .end"))[..2] == tab.texts(css(".recorded .end"))[..2]
  expect week_saves(tab) == 3 and not tab.is_checked("Remove plate changes")
  expect verdict(tab).starts_with("Without half of Marsh's plate changes, Westgate would have been")
  tab.click("Remove creases")
  expect verdict(tab).starts_with("Without all creases and half of Marsh's plate changes, ")
}

test "two halves don't make a whole, and choosing a cause and place again replaces its size" {
  tab = open_on(:wednesday)
  routes: List<Text> = ["Airport", "Old Town", "Stadium"]
  for place in ["Kestrel Mill", "Atlas"] {
    add_fix(tab, "Half", place, "Web breaks")
    expect results(tab, routes) == ["6 min to spare", "1 min to spare", "30 min late"]
    expect week_saves(tab) == 7
  }

  add_fix(tab, "All", "Atlas", "Web breaks")
  expect listed_fixes(tab) == ["Atlas's web breaks", "Half of Kestrel Mill's web breaks"]
  expect results(tab, routes) == ["22 min to spare", "22 min to spare", "30 min late"]
  expect week_saves(tab) == 8
}

test "halving an edition's late pages brings them halfway" {
  tab = open_tab("/")
  add_fix(tab, "Half", "Business", "Late pages")
  expect listed_fixes(tab) == ["Half of the Business edition's late pages"]
  expect results(tab, ["Elm Park", "Highmoor", "Airport"])
    == ["4 min to spare", "17 min late", "19 min late"]
  expect week_saves(tab) == 6

  width = tab.bounding_box(css(".press-comet .replayed .wait")).width
  expect (width / tab.bounding_box(css(".lanes")).width * 375.0 - 26.5).abs() < 0.05
}

test "late pages can't be chosen for a press, a crew or a supplier" {
  tab = open_tab("/")
  tab.type("Place", each("Comet", "Okafor", "Kestrel Mill"))
  tab.type("Cause to fix", "Late pages")
  expect tab.texts(css(".fix-form label:nth-of-type(2) option"))
    == ["Whole plant", "Country", "City", "Coast", "Valley", "Business", "Suburbs", "Sport"]
  expect tab.value("Place") == "Whole plant"
  tab.click("Add this fix")
  expect listed_fixes(tab) == ["Half of all late pages"]
}

test "a cause's box is the fix of all of it for the whole plant, and leaves its other fixes" {
  set_time_limit(120s)
  tab = open_tab("/")
  add_fix(tab, "All", "Whole plant", "Web breaks")
  expect tab.is_checked("Remove web breaks") and listed_fixes(tab) == ["Web breaks"]
  add_fix(tab, "Half", "Whole plant", "Web breaks")
  expect not tab.is_checked("Remove web breaks")
  add_fix(tab, "All", "Bertha", "Web breaks")
  tab.click("Remove web breaks")
  expect listed_fixes(tab) == ["All web breaks", "Bertha's web breaks"]
  tab.click("Remove web breaks")
  expect listed_fixes(tab) == ["Bertha's web breaks"]
}

test "fixes stay from night to night, agree with a replay by hand, and go back singly or together" {
  set_time_limit(120s)
  tab = open_tab("/")
  fixes = [
    half_of(:late_pages, place: :group(:edition(:sport))),
    half_of(:wash_up),
    all_of(:folder_jam, place: :group(:crew(:reyes))),
    half_of(:run_up, place: :group(:press(:bertha))),
    half_of(:creases, place: :group(:supplier(:baltic))),
  ]
  for fix in fixes {
    add_fix(tab, fix.size.label, fix.place.label(), fix.cause.label)
  }

  for day in Day.all {
    open_night(tab, day)
    check_dock(tab, night_on(day), fixes)
  }

  expect verdict(tab).starts_with("With these 5 fixes, ")
  tab.click("Put back half of the Sport edition's late pages")
  check_dock(tab, night_on(:friday), fixes[1..])
  expect listed_fixes(tab).size == 4
  tab.click("Put everything back")
  expect listed_fixes(tab).is_empty() and tab.count(css(".replayed")) == 0
}

test "each cause's figure, and a truck's story, are on top of the chosen fixes" {
  set_time_limit(120s)
  (tab, wednesday) = (open_on(:wednesday), night_on(:wednesday))
  add_fix(tab, "Half", "Marsh", "Plate changes")
  chosen: List<Fix> = [half_of(:plate_change, place: :group(:crew(:marsh)))]
  before = by_hand.loaded(wednesday, chosen)
  after = causes.map(cause => by_hand.loaded(wednesday, chosen + [all_of(cause)]))
  for i, trucks in after {
    saved = by_hand.late_routes(before).size - by_hand.late_routes(trucks).size
    expect tab.texts(css(".switch:nth-of-type({i + 1}) .saves"))
      == if saved == 0 { [] } else { ["saves {saved.with_noun("more truck", "more trucks")}"] }
  }

  tab.click(css(".route", text: "Elm Park"))
  expect tab.texts(css(".story"))[0].ends_with("In the replay, it's full at 01:25 (10 min late).")
  delay = by_hand.delay_of("Elm Park", before)
  won = after.map(trucks => delay - by_hand.delay_of("Elm Park", trucks)).filter(it => it > 0)
  expect tab.texts(css(".gain .won")) == won.sorted().reversed().map(it => "{it} min sooner")
  tab.click(css(".fixed-already button", text: "Half of Marsh's plate changes"))
  expect tab.count(css(".fixed-already")) == 0 and tab.count(css(".replayed")) == 0
}
