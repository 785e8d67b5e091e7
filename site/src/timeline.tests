import test_tabs { BrowserTab, css, open_tab }

with test_tabs

// Friday's clock runs until its last truck is due, at 04:15.
const friday_minutes = 375.0

// The minutes at which something on the timeline begins and ends.
fn span_of(tab: BrowserTab, selector: Str) -> (Int, Int) {
  (clock, box) = (tab.bounding_box(css(".lanes")), tab.bounding_box(css(selector)))
  from = (box.x - clock.x) / clock.width * friday_minutes
  to = from + box.width / clock.width * friday_minutes
  (from.round().to_int_clamped(-1, 999), to.round().to_int_clamped(-1, 999))
}

test "a replayed press finishes sooner by the minutes that it wins" {
  tab = open_tab("/")
  expect tab.texts(css(".recorded .end")) == ["04:03", "02:57", "03:50"]
  expect tab.count(css(".replayed")) == 0
  tab.click("Remove web breaks")
  expect tab.texts(css(".replayed .end")) == ["03:18", "02:46", "03:50"]
  expect tab.texts(css(".press-comet .replayed .edition")) == ["Business", "Suburbs", "Sport"]
}

test "waits, stops, notices and late trucks are drawn at their own minutes" {
  tab = open_tab("/")
  tab.click("Remove web breaks")
  expect span_of(tab, ".press-comet .recorded .wait") == (0, 53)
  expect span_of(tab, ".press-atlas .recorded path.step-setup") == (0, 197)
  expect span_of(tab, ".press-atlas .replayed path.step-setup") == (0, 168)
  expect span_of(tab, ".press-atlas .notices i:nth-child(3)") == (49, 61)
  expect span_of(tab, ".late-truck.fate-late .delay") == (195, 217)
  expect tab.attribute(css(".late-truck.fate-late .delay"), "data-tip")
    == some("Due at 01:15, and ready at 01:37")
  expect tab.texts(css(".late-truck")) == ["Highmoor", "Elm Park", "Airport"]
  expect tab.attribute(css(".press-atlas .notices i:nth-child(3)"), "data-tip")
    == some("Web breaks, 22:49 to 23:01 (Press sensor)")
}

test "the replay's dots and the playhead stand at their own minutes" {
  tab = open_tab("/")
  tab.click("Remove web breaks")
  tab.type("Time of night", "300")
  (playhead, _) = span_of(tab, ".playhead")
  expect playhead == 300

  // Highmoor is the first late truck, and the replay has it ready at minute 93.
  (from, to) = span_of(tab, ".press + .late-truck .dot")
  expect from < 93 < to and to - from < 10
}
