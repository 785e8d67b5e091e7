import test_tabs { BrowserTab, css, open_tab }
import ./by_hand
import ./days { night_on }
import ./rules/activities { causes }
import ./rules/examples { removing }

with test_tabs

fn open_truck(route: Str) -> BrowserTab {
  tab = open_tab("/")
  tab.click(css(".route", text: route))
  tab
}

// The first minute at which a line on the chart reaches the top.
fn full_at(tab: BrowserTab, line: Str) -> Int? {
  points = try tab.attribute(css("polyline.{line}"), "points")
  points.split(' ').list().find_where(point => point.ends_with(",0.0"))
}

test "a truck's story gives its load, its times and what would have helped most" {
  tab = open_truck("Airport")
  expect tab.texts(css(".story")) == [
    "It was due out at 02:00 with 42,000 City and 16,000 Business copies. It was full at 02:19 (19 min late).",
  ]
  expect full_at(tab, "recorded") == some(259)
  expect tab.texts(css(".gain:first-of-type > *"))
    == ["Remove web breaks", "", "45 min sooner", "26 min to spare"]

  // Business waited for its pages, but Airport was held up by City, which is on another press.
  expect tab.count(css(".gain .cause", text: "Remove late pages")) == 0
}

test "a cause can be removed and put back from the story, and the dock follows" {
  tab = open_truck("Elm Park")
  tab.double_click(css(".gain .cause", text: "Remove late pages"))
  expect tab.texts(css(".fixed-already button")) == ["Late pages"]
  expect tab.texts(css(".story"))[0]
    .ends_with("In the replay, it's full at 00:52 (23 min to spare).")
  expect (full_at(tab, "recorded"), full_at(tab, "replayed")) == (some(217), some(172))
  expect tab.texts(css(".truck.fate-saved .route")) == ["Elm Park"]

  tab.click("Put back late pages")
  expect full_at(tab, "recorded") == some(217) and tab.count(css("polyline")) == 1
  tab.press("escape")
  expect tab.count(css(".story")) == 0
}

test "in a replay, a story lists just what each further cause would win" {
  tab = open_truck("Airport")
  tab.click(css(".gain .cause", text: "Remove web breaks"))

  friday = night_on(:friday)
  before = by_hand.loaded(friday, removing([:web_break]))
  won = causes.map(cause => {
    after = by_hand.loaded(friday, removing([:web_break, cause]))
    by_hand.delay_of("Airport", before) - by_hand.delay_of("Airport", after)
  })

  expect tab.texts(css(".gain .won"))
    == won.filter(it => it > 0).sorted().reversed().map(it => "{it} min sooner")
}

test "the chart marks the minute when the truck was due" {
  tab = open_truck("Airport")
  (plot, due) = (tab.bounding_box(css(".plot")), tab.bounding_box(css(".plot .due")))
  expect (due.x - plot.x - plot.width * 240.0 / 375.0).abs() < 1.0
}
