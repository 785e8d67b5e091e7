// The causes that have been removed, and the nights as they'd have gone without them.
import ../rules/activities { Cause, causes }
import ../rules/advice
import ../rules/night
import ./nights

// These stay removed from one night to the next. They're in the order of `causes`.
pub var removed: List<Cause> = []

pub live is_replaying = not @removed.is_empty()

pub live replayed_week = if @is_replaying {
  nights.week.map(it => it.without(@removed))
} else {
  nights.recorded_week
}

pub live week_fates = List.filled_by(
  @replayed_week.size,
  day => night.fates(nights.recorded_week[day], @replayed_week[day]),
)

pub live replayed = @replayed_week[nights.day]
pub live fates = @week_fates[nights.day]
pub live trials = advice.try_each(nights.night, @removed)

pub fn toggle(toggled: Cause) {
  @removed = causes.filter(cause => @removed.has(cause) != (cause == toggled))
}

pub fn remove_only(cause: Cause) { @removed = [cause] }

pub fn put_everything_back() { @removed = [] }
