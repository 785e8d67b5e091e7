// The fixes that have been chosen, and the nights as they'd have gone with them.
import ../rules/activities { Cause }
import ../rules/blame
import ../rules/cause_trials
import ../rules/fates { fates_of }
import ../rules/fixes { Fix, removal }
import ../rules/idle_waits { idle_waits_in }
import ../rules/shortlist { best_fixes }
import ./nights
import ./playback

// These stay chosen from one night to the next.
pub var chosen: List<Fix> = []

pub live is_replaying = not @chosen.is_empty()

pub live replayed_week = if @is_replaying {
  nights.week.map(it => it.with_fixes(@chosen))
} else {
  nights.recorded_week
}

pub live week_fates = List.filled_by(
  @replayed_week.size,
  day => fates_of(nights.recorded_week[day], @replayed_week[day]),
)

pub live replayed = @replayed_week[nights.day]
pub live fates = @week_fates[nights.day]
pub live holdups = blame.holdups(nights.night, @chosen)
pub live idle_waits = idle_waits_in(nights.night, @chosen)
pub live trials = cause_trials.try_each(nights.night, @chosen)
pub live shortlist = best_fixes(nights.week, @chosen)

pub fn is_removed(cause: Cause) -> Bool { @chosen.has(removal(cause)) }

pub fn toggle(cause: Cause) {
  if is_removed(cause) { put_back(removal(cause)) } else { choose(removal(cause)) }
}

pub fn choose(fix: Fix) { replay_with(fixes.choose(@chosen, fix)) }

pub fn put_back(fix: Fix) { replay_with(@chosen.filter(other => other != fix)) }

pub fn replay_with(take wanted: List<Fix>) {
  @chosen = wanted
  if @is_replaying { playback.start_over() } else { playback.show_whole_night() }
}
