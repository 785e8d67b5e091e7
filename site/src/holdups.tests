import test_tabs { BrowserTab, css, open_tab }
import ./reading

with test_tabs

// What a truck's story says that it was short of.
fn shortage(tab: BrowserTab, route: Str) -> Text {
  tab.click(css(".route", text: route))
  said = tab.texts(css(".shortage")).join("")
  tab.press("escape")
  said
}

fn check_thursday(tab: BrowserTab) {
  expect shortage(tab, "Saltmarsh")
    == "At 00:00 it was still short of 2,315 Coast copies from Bertha."
  expect shortage(tab, "Port Ellery")
    == "At 01:15 it was still short of 3,795 Coast copies from Bertha."
  expect shortage(tab, "Millbrook")
    == "At 02:45 it was still short of 8,152 Valley copies from Bertha."
}

test "Bertha held up Thursday's three trucks, and just one without Kestrel Mill's weak paper" {
  set_time_limit(120s)
  tab = open_tab("/")
  tab.click("Thursday, three trucks late")
  check_thursday(tab)

  tab.type("Cause to fix", "Weak paper")
  tab.type("Place", "Kestrel Mill")
  tab.type("Size", "All")
  tab.click("Add this fix")
  expect reading.results(tab, ["Port Ellery", "Millbrook"]) == ["just in time", "4 min to spare"]
  expect shortage(tab, "Port Ellery") == "" and shortage(tab, "Millbrook") == ""
  expect shortage(tab, "Saltmarsh")
    == "At 00:00 in the replay, it's still short of 1,515 Coast copies from Bertha."

  tab.click("Put back Kestrel Mill's weak paper")
  check_thursday(tab)
}

test "Bertha held up Monday's two trucks, and just one without its folder jams" {
  set_time_limit(120s)
  tab = open_tab("/")
  tab.click("Monday, two trucks late")
  expect shortage(tab, "Millbrook")
    == "At 02:45 it was still short of 16,784 Valley copies from Bertha."
  expect shortage(tab, "Two Rivers")
    == "At 04:00 it was still short of 15,768 Valley copies from Bertha."

  tab.type("Cause to fix", "Folder jams")
  tab.type("Place", "Bertha")
  tab.type("Size", "All")
  tab.click("Add this fix")
  expect shortage(tab, "Two Rivers")
    == "At 04:00 in the replay, it's still short of 7,888 Valley copies from Bertha."
}

test "Atlas held up two of Friday's trucks" {
  tab = open_tab("/")
  expect shortage(tab, "Highmoor")
    == "At 23:45 it was still short of 18,579 Country copies from Atlas."
  expect shortage(tab, "Airport") == "At 02:00 it was still short of 15,900 City copies from Atlas."
}

test "nothing held up a truck on Tuesday" {
  set_time_limit(120s)
  tab = open_tab("/")
  tab.click("Tuesday, no trucks late")
  expect tab.texts(css(".truck .route")).map(route => shortage(tab, route)) == List.filled(12, "")
}
