// Plays a run again with some causes of loss fixed. What's left of each minute is done in the same
// order, as soon as it can be, but nothing that followed the pages can come before them.
import ./activities { Activity }
import ./fixes { Cuts, Fix, cuts_in, goes_as_far, is_fixed, left_of }
import ./minutes { divide, first_open, counted_notice, is_running, running_share, share }
import ./plant { Edition }
import ./records { Copies, Run }
import ./tally { Tally, activities_add_up, minute_ms }

part replay_rule
part replay_theorems
part proofs/replay

// One recorded minute, or what's left of it. Times here are milliseconds since the shift began.
pub data Stretch { from: Int, to: Int, spent: Tally, good: Copies }

// A run on the clock. It has a stretch for each recorded minute, even if nothing is left of that.
pub data Timeline {
  key edition: Edition,
  from: Int,
  pages_at: Int,
  to: Int,
  stretches: List<Stretch>,
}

pub fn as_recorded(run: Run) -> Timeline {
  claim is_record_of(result, run)
  claim (result.from, result.to) == (run.start * minute_ms, run.end() * minute_ms)
  claim result.pages_at == run.pages_in * minute_ms
  claim every i, stretch in result.stretches {
    stretch.to - stretch.from == minute_ms and every activity: Activity {
      stretch.spent.of(activity) == share(run, run.start + i, activity)
    }
  }

  var stretches = List<Stretch>()
  for minute in run.start..run.end() {
    (from, to) = (minute * minute_ms, (minute + 1) * minute_ms)
    stretches.push(Stretch { from, to, spent: divide(run, minute), good: run.reading(minute).good })
  }

  Timeline {
    edition: run.edition,
    from: run.start * minute_ms,
    pages_at: run.pages_in * minute_ms,
    to: run.end() * minute_ms,
    stretches,
  }
}

// `from` is when the press is free to begin.
pub fn replay(run: Run, from: Int, fixes: [Fix]) -> Timeline {
  require 0 <= from <= run.start * minute_ms
  claim is_replay_of(result, run, from, fixes)
  claim is_all_accounted_for(result, run, fixes) and keeps_running_shares(result, run, fixes)

  cuts = cuts_in(run, fixes)
  pages_at = pages_ms(run, cuts)
  var stretches = List<Stretch>(), clock = from
  for minute in run.start..run.end() {
    begins = if minute >= run.pages_in { max(clock, pages_at) } else { clock }
    proof remains_follow_the_rule(run, minute, fixes, cuts)
    spent = what_remains(run, minute, cuts)
    clock = begins + spent.total()
    stretches.push(Stretch { from: begins, to: clock, spent, good: run.reading(minute).good })
  }

  Timeline { edition: run.edition, from, pages_at, to: clock, stretches }
}

fn pages_ms(run: Run, cuts: Cuts) -> Int {
  (due, came) = (min(run.pages_due, run.pages_in) * minute_ms, run.pages_in * minute_ms)
  if cuts.removed.has(:late_pages) { return due }
  if cuts.halved.has(:late_pages) { (due + came) / 2 } else { came }
}

// The work that's still to be done in a minute. Fixing one stop, or the wait for pages, wins no
// more than the notices that were open behind it allow.
fn what_remains(run: Run, minute: Int, cuts: Cuts) -> Tally {
  require run.covers(minute)

  if minute < run.pages_in or counted_notice(run, minute) is not none {
    return what_remains_of_stop(run, minute, cuts)
  }

  divide(run, minute).with_cuts(cuts)
}

// What's left of a stop or a wait goes to the first of the open notices that keep the most.
fn what_remains_of_stop(run: Run, minute: Int, cuts: Cuts) -> Tally {
  standing = run.notices.filter(notice => not cuts.removed.has(notice.cause))
  unfixed = standing.filter(notice => not cuts.halved.has(notice.cause))
  if first_open(unfixed, minute) is some(index) {
    return Tally.only(unfixed[index].cause, minute_ms)
  }

  index = first_open(standing, minute) else return Tally()
  Tally.only(standing[index].cause, minute_ms / 2)
}
