import test_tabs { css, open_tab }
import ./by_hand
import ./days { Day, night_on, open_night, open_on }
import ./reading { add_fix }
import ./rules/activities { Step }

with test_tabs

test "the page opens on Friday, with its late trucks and its minutes" {
  tab = open_tab("/")
  expect tab.texts(css(".lead h2")) == ["Three trucks left late on Friday night"]
  expect tab.texts(css(".deck")) == [
    "The presses were scheduled for 1,010 minutes between them, and 647 of those made good copies. "
      + "They lost 310 themselves, and waited 53 more for late pages.",
  ]
  expect tab.texts(css(".waterfall .bar")) == ["1,010", "53", "112", "103", "58", "37", "647"]
  expect tab.texts(css(".waterfall .column small"))
    == ["100.0%", "5.2%", "11.1%", "10.2%", "5.7%", "3.7%", "64.1%"]
}

test "Thursday's and the week's run-ups aren't stops, though some notices were closed late" {
  tab = open_on(:thursday)
  expect tab.texts(css(".waterfall .bar")) == ["1,041", "0", "120", "130", "101", "40", "650"]
  tab.click("Whole week")
  expect tab.texts(css(".waterfall .bar")) == ["7,094", "297", "763", "767", "460", "269", "4,538"]

  tab.click("Stops, 767 min")
  stops = tab.texts(css(".by-cause .bar-row"))
  for row in ["Web breaks 337", "Folder jams 274", "Missed splices 50", "Mailroom jams 61"] {
    expect stops.has(row)
  }
}

test "the nights' buttons are in order, each with its date" {
  tab = open_tab("/")
  expect tab.texts(css(".night")) == ["Sat 2", "Sun 3", "Mon 4", "Tue 5", "Wed 6", "Thu 7", "Fri 8"]
  for day in Day.all {
    open_night(tab, day)
    expect tab.texts(css(".night[aria-pressed=true]"))[0].ends_with(" {day.date}")
  }
}

test "every night's waterfall matches its records, and adds up to its scheduled time" {
  tab = open_tab("/")
  for day in Day.all {
    open_night(tab, day)
    night = night_on(day)
    shown = tab.texts(css(".waterfall .bar"))
    scheduled = night.runs().sum(run => run.readings.size)
    expect by_hand.number(shown[0]) == scheduled
    expect shown[1..].sum(figure => by_hand.number(figure)) == scheduled
    for i, step in Step.all { expect by_hand.agrees(shown[i + 1], night.runs(), step) }
  }
}

test "the waterfall's bars are drawn to scale, each hanging from the one before" {
  tab = open_tab("/")
  whole = tab.bounding_box(css(".step-scheduled .bar"))
  stops = tab.bounding_box(css(".waterfall .step-stops .bar"))
  expect (stops.height - whole.height * 103.0 / 1010.0).abs() < 1.0
  expect (stops.y - whole.y - whole.height * (53.0 + 112.0) / 1010.0).abs() < 1.0
}

test "a chosen step's name stays clear of its outline" {
  tab = open_tab("/")
  tab.resize(each(360, 768, 1024, 1280), 800)
  tab.click("Waiting for pages, 53 min")
  outline = tab.bounding_box(css(".column.step-waiting"))
  name = tab.bounding_box(css(".column.step-waiting .name"))
  expect name.x >= outline.x + 4.0 and name.x + name.width <= outline.x + outline.width - 4.0
  expect not tab.overflows_horizontally(css(".column.step-waiting .name"))
}

test "the waterfall's percentages line up, though a step's name takes two lines" {
  tab = open_tab("/")
  tab.resize(each(768, 1024, 1280, 1440), 800)
  first = tab.bounding_box(css(".column.step-scheduled small"))
  for step in Step.all {
    expect (tab.bounding_box(css(".column.step-{step.name} small")).y - first.y).abs() < 0.5
  }
}

test "a night on which nothing was late says so" {
  tab = open_tab("/")
  expect tab.count(css(".night .late")) == 20
  open_night(tab, :tuesday)
  expect tab.texts(css(".lead h2")) == ["Every truck left on time on Tuesday night"]
}

test "a night on which no pages were late says so" {
  tab = open_on(:thursday)
  expect by_hand.minutes(night_on(:thursday).runs(), :waiting) == 0.0
  expect tab.texts(css(".deck"))[0].ends_with("and never waited for pages.")
}

test "the page fits a phone, a tablet and a laptop, with a replay showing" {
  set_time_limit(120s)
  tab = open_on(:wednesday)
  tab.click("Remove web breaks")
  add_fix(tab, "Half", "Business", "Late pages")
  tab.type("Time of night", "200")
  for width in [320, 360, 768, 1024, 1280, 1440] {
    tab.resize(width, 800)
    for part in ["html", ".suggestion", ".switches", ".fix-form", ".shortlist", ".chosen"] {
      expect not tab.overflows_horizontally(css(part))
    }
  }
}

test "clicking about at random never breaks the page" {
  set_time_limit(240s)
  tab = open_tab("/")
  tab.set_frame_rate(2)
  tab.run_random_steps(80)
}
