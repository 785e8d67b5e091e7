// How times, counts and lists are written on the page.
import time
import ./rules/fixes { Fix, Place, removal }
import ./rules/tally { Tally }
import ./rules/trucks { TruckResult }

const shift_start = 22 * 60

// A minute of the shift, as the clock on the wall shows it.
pub fn clock(minute: Int) -> Text {
  of_day = (shift_start + minute) % (24 * 60)
  "{(of_day / 60).zero_pad(2)}:{(of_day % 60).zero_pad(2)}"
}

const weekdays: List<Text> = [
  "Monday", "Tuesday", "Wednesday", "Thursday", "Friday", "Saturday", "Sunday",
]

pub fn weekday(date: time.Date) -> Text { weekdays[date.weekday() - 1] }

pub fn minutes(count: Int) -> Text { "{count.with_commas()} min" }

const small_numbers: List<Text> = [
  "no", "one", "two", "three", "four", "five", "six", "seven", "eight", "nine",
]

// "no trucks", "one truck", "three trucks" or "12 trucks".
pub fn trucks(count: Int) -> Text {
  number = small_numbers.get(count) else "{count}"
  if count == 1 { "{number} truck" } else { "{number} trucks" }
}

// "saves 1 truck" or "saves 3 more trucks".
pub fn saves(count: Int, is_more: Bool = false) -> Text {
  "saves {count}{if is_more { " more" } else { "" }} {if count == 1 { "truck" } else { "trucks" }}"
}

pub table truck_result(its_result: TruckResult) -> Text {
  :on_time(0)     => "just in time"
  :on_time(spare) => "{spare} min to spare"
  :late(delay)    => "{delay} min late"
  :never_filled   => "never filled"
}

pub fn waited(spent: Tally) -> Text { wait_words(spent.of(:late_pages), spent.of(:pages_not_due)) }

table wait_words(late: Int, not_due: Int) -> Text {
  0 | 0 => "never waited for pages"
  _ | 0 => "waited {late} more for late pages"
  0 | _ => "waited {not_due} more for pages that weren't due yet"
  _ | _ => "waited {late} more for late pages and {not_due} for pages that weren't due yet"
}

// What a fix takes away, as in "half of Marsh's plate changes".
pub fn fix(named: Fix) -> Text {
  half_of = if named.size == :half { "half of " } else { "" }
  "{half_of}{whose(named.place)} {named.cause.label.lower_ascii()}"
}

table whose(place: Place) -> Text {
  :plant                    => "all"
  :group(:edition(edition)) => "the {edition.label} edition's"
  :group(group)             => "{group.label()}'s"
}

// While only causes are ticked, their names say enough. Beside any other fix they wouldn't, as in
// "Marsh's wash-ups and web breaks".
pub fn fix_among(named: Fix, chosen: [Fix]) -> Text {
  are_all_ticks = chosen.all(it => it == removal(it.cause))
  if are_all_ticks { named.cause.label.lower_ascii() } else { fix(named) }
}

pub fn capitalized(text: Str) -> Text {
  text.first_bytes(1).upper_ascii() + text[text.first_bytes(1).size..]
}

// "a", "a and b" or "a, b and c".
pub fn listed(items: [Text], joiner: Str = "and") -> Text {
  last = items.last() else return ""
  if items.size == 1 { return last }
  "{items[..items.size - 1].join(", ")} {joiner} {last}"
}

// `part` as a percentage of `whole`, which is 0 if there's no whole.
pub fn percent(part: Int, whole: Int) -> F64 {
  if whole == 0 { 0.0 } else { 100.0 * F64(part) / F64(whole) }
}

expect [0, 119, 120, 385].map(clock) == ["22:00", "23:59", "00:00", "04:25"]
expect [0, 1, 3, 12].map(trucks) == ["no trucks", "one truck", "three trucks", "12 trucks"]
expect waited(Tally.only(:pages_not_due, 4)) == "waited 4 more for pages that weren't due yet"

expect waited(Tally.only(:pages_not_due, 4).plus(Tally.only(:late_pages, 9)))
  == "waited 9 more for late pages and 4 for pages that weren't due yet"

expect capitalized("no trucks") == "No trucks"
expect listed(["a", "b", "c"], joiner: "or") == "a, b or c" and listed(["a"]) == "a"
expect percent(1, 8) == 12.5 and percent(0, 0) == 0.0
