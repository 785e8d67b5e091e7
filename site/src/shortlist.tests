import test_tabs { BrowserTab, css, open_tab }
import ./days { Day, open_night, open_on }
import ./reading { listed_fixes, results, week_saves }
import ./sample/week { make_up_week }
import ./words

with test_tabs

const first_row = ".shortlist li:first-child button"

// The first number in some words.
fn figure(text: Str) -> Int {
  text.split(' ').list().filter_map(word => word.to_int()).first() else panic("It has no number.")
}

// Each row's fix, trucks and minutes.
fn rows(tab: BrowserTab) -> List<(Text, Int, Int)> {
  fixes = tab.texts(css(".prospect .fix"))
  (trucks, minutes) = (tab.texts(css(".prospect .trucks")), tab.texts(css(".prospect .minutes")))
  List.filled_by(fixes.size, i => (fixes[i], figure(trucks[i]), figure(minutes[i])))
}

const with_nothing_chosen: List<(Text, Int, Int)> = [
  ("Kestrel Mill's web breaks", 9, 225),
  ("The Business edition's late pages", 6, 136),
  ("Kestrel Mill's weak paper", 4, 82),
  ("Half of Marsh's plate changes", 3, 124),
  ("Bertha's folder jams", 2, 94),
]

test "the shortlist has the week's five best fixes, whichever night is open" {
  expect make_up_week().sum(night => night.as_recorded().lateness()) == 358
  tab = open_tab("/")
  expect rows(tab) == with_nothing_chosen
  expect tab.texts(css("{first_row} > :not(svg)"))
    == ["Kestrel Mill's web breaks", "saves 9 trucks", "225 min less lateness"]
  open_night(tab, :tuesday)
  expect rows(tab) == with_nothing_chosen
}

test "pressing the first row three times saves every truck" {
  set_time_limit(120s)
  tab = open_tab("/")
  tab.press_in(css(first_row), "enter")
  expect rows(tab) == [
    ("The Business edition's late pages", 8, 105),
    ("Half of Marsh's plate changes", 5, 73),
    ("Comet's folder jams", 3, 73),
    ("Bertha's folder jams", 3, 28),
    ("Bertha's mailroom jams", 3, 28),
  ]
  tab.press_in(css(first_row), "enter")
  expect rows(tab)[0] == ("Bertha's folder jams", 3, 28)
  tab.press_in(css(first_row), "enter")
  expect week_saves(tab) == 20 and rows(tab).is_empty() and tab.is_focused(css(".shortlist"))
  expect tab.texts(css(".shortlist p")) == ["No truck is still late, on any night of the week."]

  tab.click("Put back the Business edition's late pages")
  expect listed_fixes(tab) == ["Kestrel Mill's web breaks", "Bertha's folder jams"]
}

test "a double click on a row adds one fix, and not the next one too" {
  tab = open_tab("/")
  tab.double_click(css(first_row))
  expect listed_fixes(tab) == ["Kestrel Mill's web breaks"]
}

// The minutes of lateness that the dock shows for the open night.
fn night_lateness(tab: BrowserTab) -> Int {
  tab.texts(css(".truck.fate-late .result")).sum(text => figure(text))
}

fn week_lateness(tab: BrowserTab) -> Int {
  var minutes = 0
  for day in Day.all {
    open_night(tab, day)
    minutes += night_lateness(tab)
  }

  minutes
}

test "each row's promise is just what the replay shows once it's pressed" {
  set_time_limit(120s)
  tab = open_tab("/")
  tab.click("Remove slow run-ups")
  (saved, lateness, promised) = (week_saves(tab), week_lateness(tab), rows(tab))
  expect promised.size == 5
  for i, (name, trucks, minutes) in promised {
    tab.click(css(".shortlist li:nth-child({i + 1}) button"))
    expect (week_saves(tab), week_lateness(tab)) == (saved + trucks, lateness - minutes)
    tab.click(css(".chosen button", text: name))
  }
}

test "a row can be pressed and put back by keyboard, and the focus stays in the replay" {
  tab = open_tab("/")
  tab.press_in(css(first_row), "enter")
  expect tab.count(css("#replay :focus:not(:disabled)")) == 1
  expect results(tab, ["Highmoor"]) == ["12 min to spare"]

  // Tab goes through the new rows, and then to the chosen fix.
  for _ in 0..6 { tab.press("tab") }
  expect tab.is_focused("Put back Kestrel Mill's web breaks")
  tab.press("enter")
  expect tab.count(css("#replay :focus:not(:disabled)")) == 1
  expect results(tab, ["Highmoor"]) == ["17 min late"] and rows(tab) == with_nothing_chosen
}

// Thursday's runner-up saves as many trucks and 35 minutes, and on Saturday three fixes tie.
test "the headline has the open night's best fix, and its replay keeps the promise" {
  (day, fix, trucks, minutes) = each(
    (Day.saturday, "the Business edition's late pages", 1, 5),
    (Day.wednesday, "the Business edition's late pages", 3, 107),
    (Day.thursday, "Kestrel Mill's weak paper", 2, 36),
  )
  tab = open_on(day)
  lateness = night_lateness(tab)
  tab.click("Remove web breaks")
  expect tab.texts(css(".suggestion p")) == [
    "Removing {fix} would have got {words.trucks(trucks)} out on time, "
      + "and taken {minutes} minutes off the night's lateness.",
  ]
  tab.click("Replay without {fix}")
  expect listed_fixes(tab) == [words.capitalized(fix)]
  expect (tab.count(css(".truck.fate-saved")), night_lateness(tab)) == (trucks, lateness - minutes)
}

test "the headline's replay brings its result into sight" {
  tab = open_tab("/")
  tab.resize(each(390, 1280), 800)
  tab.click("Replay without Kestrel Mill's web breaks")
  for part in [".tonight", ".dock"] {
    box = tab.bounding_box(css(part))
    expect box.y >= 0.0 and box.y + box.height <= 801.0
  }
}
