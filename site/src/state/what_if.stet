// The causes that have been removed, and the nights as they'd have gone without them.
import ../rules/activities { Cause, causes }
import ../rules/advice
import ../rules/night
import ./nights
import ./playback

// These stay removed from one night to the next. They're in the order of `causes`.
pub var removed: List<Cause> = []

pub live is_replaying = not @removed.is_empty()

pub live replayed_week = if @is_replaying {
  nights.week.map(it => it.without(@removed))
} else {
  nights.recorded_week
}

pub live week_fates = List.filled_by(
  @replayed_week.size,
  day => night.fates(nights.recorded_week[day], @replayed_week[day]),
)

pub live replayed = @replayed_week[nights.day]
pub live fates = @week_fates[nights.day]
pub live trials = advice.try_each(nights.night, @removed)

pub fn toggle(toggled: Cause) {
  replay_without(causes.filter(cause => @removed.has(cause) != (cause == toggled)))
}

pub fn replay_without(take chosen: List<Cause>) {
  @removed = chosen
  if @is_replaying { playback.start_over() } else { playback.show_whole_night() }
}
