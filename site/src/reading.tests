// Chooses fixes and reads the replay's results off the page, for the page tests.
import test_tabs { BrowserTab, css }
import ./by_hand { Blamed }
import ./rules/fixes { Fix }
import ./rules/night { Night }
import ./rules/plant { Edition, Press }

with test_tabs

pub fn add_fix(tab: BrowserTab, size: Str, place: Str, cause: Str) {
  tab.type("Cause to fix", cause)
  tab.type("Place", place)
  tab.type("Size", size)
  tab.click("Add this fix")
}

pub fn verdict(tab: BrowserTab) -> Text { tab.texts(css(".tonight")).join("") }

pub fn idle_wait_note(tab: BrowserTab) -> List<Text> { tab.texts(css(".verdict .idle-waits")) }

// The presses and editions of the idle waits that the page names, in its order.
pub fn idle_waits_named(tab: BrowserTab) -> List<(Press, Edition)> {
  said = idle_wait_note(tab).join("").words().list().map(word => word.lower_ascii())
  (presses, editions) = (said.filter_map(Press.from_name), said.filter_map(Edition.from_name))
  expect presses.size == editions.size and presses.is_empty() == said.is_empty()
  List.filled_by(presses.size, i => (presses[i], editions[i]))
}

// What the dock says of each of these trucks.
pub fn results(tab: BrowserTab, wanted: [Text]) -> List<Text> {
  (routes, shown) = (tab.texts(css(".truck .route")), tab.texts(css(".truck .result")))
  wanted.map(route => shown[routes.find(route) else panic("There's no such truck.")])
}

// Each card that says what held its truck up, as in "Millbrook held up by Bertha".
pub fn held_up(tab: BrowserTab) -> List<Text> {
  (routes, said) = (tab.texts(css(".truck .route")), tab.texts(css(".truck .held-up")))
  var cards = List<Text>()
  for i, route in routes {
    if said[i] != "" { cards.push("{route} {said[i]}") }
  }

  cards
}

// Opens a truck's story, reads one part of it, and closes it.
pub fn story_part(tab: BrowserTab, route: Str, part: Str) -> Text {
  tab.click(css(".route", text: route))
  said = tab.texts(css(part)).join("")
  tab.press("escape")
  said
}

// What the line ends with if it charges both a press and late pages.
pub const caveat = "A press's minutes are those that would be left with every edition's pages on time, so fixing the press alone may not win them back."

pub fn blame_line(tab: BrowserTab) -> List<Text> { tab.texts(css(".blame")) }

pub fn listed_fixes(tab: BrowserTab) -> List<Text> { tab.texts(css(".chosen li")) }

// How many trucks the page says that the chosen fixes save over the week.
pub fn week_saves(tab: BrowserTab) -> Int {
  (_, rest) = tab.texts(css(".week"))[0].cut_text("This would have saved ")
  (figure, _) = (rest else return 0).cut(' ')
  by_hand.number(figure)
}

pub fn check_dock(tab: BrowserTab, night: Night, fixes: [Fix]) {
  (recorded, replayed) = (by_hand.loaded(night, []), by_hand.loaded(night, fixes))
  expect tab.texts(css(".truck .route")) == replayed.map(truck => truck.route)
  expect tab.texts(css(".truck .result")) == replayed.map(truck => {
    if truck.delay > 0 {
      "{truck.delay} min late"
    } else if truck.delay < 0 {
      "{-truck.delay} min to spare"
    } else {
      "just in time"
    }
  })

  (was_late, still_late) = (by_hand.late_routes(recorded), by_hand.late_routes(replayed))
  expect tab.texts(css(".truck.fate-late .route")) == still_late
  expect tab.texts(css(".truck.fate-saved .route")) == was_late.filter(it => not still_late.has(it))
  check_blame(tab, by_hand.blamed(night, fixes))
  expect idle_waits_named(tab) == by_hand.idle_waits(night, fixes)
}

fn check_blame(tab: BrowserTab, blamed: [Blamed]) {
  expect tab.texts(css(".truck .held-up")) == blamed.map(truck => {
    match (truck.press, truck.pages_minutes > 0) {
      (some(press), true) => "held up by {press.label} and late pages"
      (some(press), false) => "held up by {press.label}"
      (none, true) => "held up by late pages"
      (none, false) => ""
    }
  })

  // Each sentence before the caveat names somebody, and has their minutes as its one figure.
  var charged = List<(Text, Int)>()
  for press in Press.all {
    its_own = blamed.filter(it => it.press == some(press))
    if not its_own.is_empty() {
      charged.push((press.label, its_own.sum(it => it.press_minutes)))
    }
  }

  charged.sort_by(((_, minutes)) => -minutes)
  has_both = not charged.is_empty() and blamed.any(it => it.pages_minutes > 0)
  if blamed.any(it => it.pages_minutes > 0) {
    charged.push(("Late pages", blamed.sum(it => it.pages_minutes)))
  }

  var sentences = blame_line(tab).flat_map(line => line.split_text(". ").list().map(it => Text(it)))
  if has_both { expect sentences.pop() == some(caveat) }
  expect sentences.size == charged.size
  for i, (name, minutes) in charged {
    expect sentences[i].contains("{name} ") and sentences[i].contains(" {minutes} minute")
  }
}
