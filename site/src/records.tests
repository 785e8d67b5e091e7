import test_tabs { BrowserTab, css, open_tab, wait }
import ./by_hand
import ./days { night_on, open_night, open_on }

with test_tabs

fn row(tab: BrowserTab, number: Int) -> Text {
  tab.texts(css(".records tbody tr:nth-of-type({number}) td")).join("|")
}

test "a notice that overlaps another, or the wait for pages, is counted only for the rest" {
  tab = open_tab("/")
  expect row(tab, 3) == "Comet|Business|Wash-ups|Crew|22:00|22:08|8|0"
  expect row(tab, 6) == "Atlas|Country|Web breaks|Press sensor|22:49|23:01|12|12"
  expect row(tab, 8) == "Atlas|Country|Folder jams|Crew|22:59|23:06|7|5"

  // What's counted is the waterfall's setup, web breaks and folder jams.
  logged = night_on(:friday).runs().sum(run => run.notices.sum(notice => notice.to - notice.from))
  expect tab.texts(css(".note b")) == ["{logged} min", "{112 + 63 + 36} min"]
}

test "the counters end at their edition's totals" {
  tab = open_tab("/")
  tab.click("Copy counters")
  city = night_on(:friday).runs().filter(run => run.edition == :city).flat_map(run => run.readings)
  (good, spoiled) = (city.sum(it => it.good), city.sum(it => it.spoiled))
  expect row(tab, 1)
    == "Atlas|City|04:03|{(good + spoiled).with_commas()}|{good.with_commas()}|{spoiled.with_commas()}|249|Creases"
}

test "speed records join the minutes at one speed" {
  tab = open_tab("/")
  tab.click("Speed records")
  expect row(tab, 2) == "Bertha|Coast|22:00|22:15|0|Standing"
  expect row(tab, 4) == "Bertha|Coast|22:15|22:16|12,000|Slow run-ups"
  expect row(tab, 8) == "Bertha|Coast|22:19|00:08|48,000|Top speed"
}

test "runs are in order across midnight, and follow the night that's open" {
  tab = open_tab("/")
  tab.click("Runs and pages")
  expect row(tab, 3) == "Comet|Business|Okafor|Kestrel Mill|22:00|00:33|22:00|22:53"
  expect row(tab, 7).starts_with("Comet|Sport|")
  open_night(tab, :thursday)
  expect row(tab, 1).starts_with("Atlas|Country|Lindqvist|")
}

fn search(tab: BrowserTab, words: Str) -> List<Text> {
  tab.type("Search", words)
  wait(1s)
  tab.texts(css(".records tbody tr"))
}

test "a notice that's closed late isn't counted once copies are coming off the press" {
  tab = open_on(:thursday)
  expect tab.texts(css(".note b")) == ["324 min", "244 min"]
  expect search(tab, "22:51") == ["Bertha Coast Folder jams Crew 22:51 23:01 10 0"]
}

test "a search for a time finds the records that show it" {
  tab = open_tab("/")
  expect search(tab, "22:49") == ["Atlas Country Web breaks Press sensor 22:49 23:01 12 12"]

  // That notice opened 49 minutes into the shift and closed at 61, which the table doesn't show.
  expect search(tab, "61").is_empty()
}

test "every table's search finds a row by whatever its cells show" {
  tab = open_tab("/")
  tab.click(each("Stop notices", "Copy counters", "Speed records", "Runs and pages"))
  for number in [1, 4, 7] {
    _ = search(tab, "")
    shown = tab.texts(css(".records tbody tr"))[number - 1]
    expect search(tab, shown).has(shown)
  }
}

// Every piece of what a cell shows, and of the same without its commas.
fn parts_of(cell: Str) -> List<Text> {
  var parts = Set<Text>()
  for text in [Text(cell), cell.replace(",", "")] {
    for from in 0..text.size {
      for to in from + 1..=text.size { parts.add(Text(text[from..to])) }
    }
  }

  parts.keys()
}

// A row has to have every word of a search, so one search tries all of its parts. Sorting by each
// column, up and then down, brings that column's shortest and longest figures to the top.
test "a record is found by any part of what one of its cells shows" {
  set_time_limit(120s)
  tab = open_tab("/")
  tab.click(each("Stop notices", "Copy counters", "Speed records", "Runs and pages"))
  for header in tab.texts(css(".records th")).flat_map(it => [it, it]) {
    tab.click(css(".records th button", text: header))
    shown = tab.texts(css(".records tbody tr"))[0]
    parts = row(tab, 1).split('|').list().flat_map(parts_of).join(" ")
    expect search_at_once(tab, parts).has(shown)
    expect search_at_once(tab, "{parts} nowhere").is_empty()
    _ = search(tab, "")
  }
}

fn search_at_once(tab: BrowserTab, words: Str) -> List<Text> {
  tab.type("Search", "")
  tab.paste("Search", words)
  wait(1s)
  tab.texts(css(".records tbody tr"))
}

test "a search keeps its row while a number is typed" {
  set_time_limit(120s)
  tab = open_tab("/")
  tab.click("Speed records")
  spells = search(tab, "48,0")
  expect spells.size == 4
    and spells.all(it => it.starts_with("Bertha ") and it.contains(" 48,000 "))

  open_night(tab, :wednesday)
  tab.click("Copy counters")
  tab.type("Rows per page", "100")
  _ = search(tab, "62,2")
  expect tab.count(css(".records tbody tr")) == 4
  expect tab.texts(css(".records td")).filter(it => it.contains("62,2")).sorted()
    == ["62,210", "62,219", "62,248", "62,290"]

  for typed in ["62", "62,", "62,21", "62,210", "62210"] {
    expect search(tab, typed).any(it => it.contains(" 62,210 "))
  }
}

test "a counter's row says how many copies were spoiled in that minute, and why" {
  tab = open_tab("/")
  tab.click("Copy counters")
  expect search(tab, "Country 22:25") == ["Atlas Country 22:25 840 216 624 324 Start-up waste"]
  expect search(tab, "Country 22:43")[0].ends_with(" 268 Creases")
  _ = search(tab, "Country 22:27")
  expect row(tab, 1) == "Atlas|Country|22:27|2,640|1,860|780|0|"
}

test "the counters can be filtered or searched by a cause of spoilage" {
  set_time_limit(120s)
  (cause, rows, copies) =
    each(("Color drift", 43, 16_244), ("Creases", 45, 10_128), ("Start-up waste", 42, 9104))
  tab = open_tab("/")
  tab.click("Copy counters")
  tab.type("Rows per page", "50")
  found = search(tab, cause)
  _ = search(tab, "")
  tab.click("Filter by Why")
  tab.click(cause)
  expect tab.texts(css(".records tbody tr")) == found
  expect tab.texts(css(".records td:nth-of-type(8)")) == List<Text>.filled(rows, cause)
  expect tab.texts(css(".records td:nth-of-type(7)")).sum(it => by_hand.number(it)) == copies
}

test "the page still fits a phone with the counters open" {
  tab = open_tab("/")
  tab.click("Copy counters")
  tab.resize(320, 800)
  expect not tab.overflows_horizontally(css("html"))
}
