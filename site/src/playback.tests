import test_tabs { BrowserTab, css, open_tab, wait }
import ./days { open_night, open_on }

with test_tabs

fn now(tab: BrowserTab) -> List<Text> { tab.texts(css(".now > *")) }

fn gone(tab: BrowserTab) -> List<Text> { tab.texts(css(".truck:has(.gone) .route")) }

test "the slider shows what each press was doing, as recorded or in the replay" {
  tab = open_tab("/")
  tab.type("Time of night", "50")
  expect now(tab) == ["22:50", "Atlas: web breaks", "Bertha: printing", "Comet: waiting for pages"]
  tab.type("Time of night", "300")
  expect now(tab)[2] == "Bertha: finished"

  tab.click("Remove web breaks")
  tab.type("Time of night", "50")
  expect now(tab)[..2] == ["22:50 in the replay", "Atlas: folder jams"]
}

test "a press that's running up isn't shown as stopped, though its notice is still open" {
  tab = open_on(:thursday)
  tab.type("Time of night", "59")
  expect now(tab)[2] == "Bertha: folder jams"
  tab.type("Time of night", "60")
  expect (now(tab)[0], now(tab)[2]) == ("23:00", "Bertha: slow run-ups")
}

test "a truck drives off only when it's both due and full" {
  tab = open_tab("/")

  // Highmoor was due at minute 105 and full at 122. Saltmarsh was full at 77, and due at 120.
  for (minute, routes) in [(119, ""), (121, "Saltmarsh"), (122, "Highmoor Saltmarsh")] {
    tab.type("Time of night", "{minute}")
    expect gone(tab).join(" ") == routes
  }

  // Long Fell has had only the few copies that Highmoor had no room for.
  cargo = tab.attribute(css(".dock li:nth-child(3) .cargo"), "width")?.to_float()
  expect cargo is some(width) and width < 1.0
  expect tab.attribute(css(".dock li:nth-child(1) .cargo"), "width")?.to_float() == some(48.0)

  // Without web breaks, Highmoor is full early, and leaves when it's due.
  tab.click("Remove web breaks")
  tab.type("Time of night", "105")
  expect gone(tab) == ["Highmoor"]
  expect tab.attribute(css(".dock li:nth-child(1) .cargo"), "width")?.to_float() == some(48.0)
}

test "removing a cause plays the night through, and it can be paused and resumed" {
  tab = open_tab("/")
  tab.set_frame_rate(5)
  tab.click("Remove web breaks")
  wait(2s)
  tab.click("Pause")
  paused_at = tab.value("Time of night")
  expect paused_at.to_int() is some(minute) and 90 <= minute <= 110
  wait(1s)
  expect tab.value("Time of night") == paused_at
  tab.click("Play")
  wait(6s)
  expect tab.is_visible("Play") and now(tab).is_empty() and gone(tab).is_empty()
}

test "a second removal starts the replay over, and another night or the slider stops it" {
  tab = open_tab("/")
  tab.set_frame_rate(5)
  tab.click("Remove web breaks")
  wait(2s)
  tab.click("Remove late pages")
  expect tab.value("Time of night") == "0" and tab.is_visible("Pause")
  tab.type("Time of night", "200")
  wait(1s)
  expect tab.value("Time of night") == "200"
  tab.click("Play")
  open_night(tab, :monday)
  wait(1s)
  expect tab.is_visible("Play") and now(tab).is_empty()
}

test "a click on the timeline moves the clock there, and less motion means no sweep" {
  tab = open_tab("/")
  tab.set_reduced_motion(true)
  tab.click("Remove web breaks")
  expect tab.is_visible("Play")
  tab.point_at(css(".lanes"), tab.bounding_box(css(".lanes")).width * 150.5 / 375.0, 10.0)
  tab.pointer_down()
  tab.pointer_up()
  expect now(tab)[0] == "00:30 in the replay"
}
