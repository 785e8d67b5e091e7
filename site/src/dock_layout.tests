import test_tabs { css, open_tab }
import ./days { open_night, open_on }

with test_tabs

// Wednesday has the longest line, cards and story.
test "the cards, the line and a story all fit a phone" {
  set_time_limit(120s)
  tab = open_on(:wednesday)
  for width in [320, 360, 768, 1280] {
    tab.resize(width, 800)
    for part in ["html", ".dock", ".blame"] { expect not tab.overflows_horizontally(css(part)) }
    tab.click(css(".truck .route", text: "Central"))
    expect not tab.overflows_horizontally(css(".truck-story"))
    tab.click("Close")
  }
}

test "the names in a row of cards line up, however much each card says" {
  tab = open_tab("/")
  tab.resize(1280, 800)
  open_night(tab, :wednesday)
  tops = ["Highmoor", "Elm Park", "Airport"].map(
    route => tab.bounding_box(css(".truck .route", text: route)).y
  )
  expect tops.all(top => (top - tops[0]).abs() < 0.5)
}

test "a card's due time is clear of its truck on a small phone" {
  tab = open_tab("/")
  tab.resize(320, 800)
  highmoor = ".dock li:first-child"
  expect not tab.bounding_box(css("{highmoor} .due"))
    .overlaps(tab.bounding_box(css("{highmoor} .cab")))
}

// These are the narrowest widths for each number of columns, and some common phones.
test "nothing on a card covers anything else on it, at any width" {
  set_time_limit(120s)
  tab = open_on(:wednesday)
  tab.click("Remove web breaks")
  for width in [320, 344, 360, 390, 609, 993, 1249] {
    tab.resize(width, 800)
    boxes = tab.bounding_boxes(css(".truck > *"))
    expect (width, boxes.count(box => boxes.count(other => other.overlaps(box)) > 1)) == (width, 0)
  }
}
