// The made-up week's nights by name, for the page tests: to open one, and to find its records.
import test_tabs { BrowserTab, open_tab }
import ./rules/night { Night }
import ./sample/week { make_up_week }

with test_tabs

// `date` is the day of January, and `label` is that of the night's button.
pub table Day | date: Int | label: Str {
  saturday    | 2         | "Saturday, one truck late"
  sunday      | 3         | "Sunday, four trucks late"
  monday      | 4         | "Monday, two trucks late"
  tuesday     | 5         | "Tuesday, no trucks late"
  wednesday   | 6         | "Wednesday, seven trucks late"
  thursday    | 7         | "Thursday, three trucks late"
  friday      | 8         | "Friday, three trucks late"
}

pub fn night_on(day: Day) -> Night {
  make_up_week().first_where(night => night.date.day == day.date)
    else panic("It isn't in the week.")
}

pub fn open_night(tab: BrowserTab, day: Day) { tab.click(day.label) }

// A new tab, with this night open.
pub fn open_on(day: Day) -> BrowserTab {
  tab = open_tab("/")
  open_night(tab, day)
  tab
}
