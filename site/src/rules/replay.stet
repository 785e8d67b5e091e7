// Plays a run again with some causes of loss fixed. What's left of each minute is done in the same
// order, as soon as it can be, but nothing that followed the pages can come before them.
import ./activities { Activity }
import ./fixes { Cuts, Fix, cuts_in, goes_as_far, is_fixed, left_of }
import ./minutes { divide, first_open, holder, is_running, running_share, share }
import ./plant { Edition }
import ./records { Copies, Run }
import ./tally { Tally, activities_add_up, minute_ms }

part proofs/replay

// One recorded minute, or what's left of it. Times here are milliseconds since the shift began.
pub data Stretch { from: Int, to: Int, spent: Tally, good: Copies }

// A run on the clock. It has a stretch for each recorded minute, even if nothing is left of that.
pub data Timeline {
  key edition: Edition,
  from: Int,
  pages_at: Int,
  to: Int,
  stretches: List<Stretch>,
}

// Each recorded minute is in its own place on the clock, with its own good copies.
pub spec fn is_record_of(timeline: Timeline, run: Run) -> Bool {
  timeline.edition == run.edition
    and timeline.stretches.size == run.readings.size
    and every i, stretch in timeline.stretches {
      stretch.to == (run.start + i + 1) * minute_ms and stretch.good == run.readings[i].good
    }
}

// The rule itself, which settles every time in a replay. What's left of each minute begins as soon
// as the press is free, and if it followed the pages, as soon as they're in too.
pub spec fn is_replay_of(timeline: Timeline, run: Run, from: Int, fixes: [Fix]) -> Bool {
  timeline.edition == run.edition
    and timeline.from == from
    and timeline.pages_at == pages_come(run, fixes)
    and timeline.stretches.size == run.readings.size
    and timeline.to == free_after(timeline.stretches, run.readings.size, from)
    and every i, stretch in timeline.stretches {
      free_at = free_after(timeline.stretches, i, from)
      stretch.from
          == (if run.start + i < run.pages_in { free_at } else { max(free_at, timeline.pages_at) })
        and stretch.to - stretch.from == kept_ms(run, run.start + i, fixes)
        and stretch.good == run.readings[i].good
    }
}

// When the press has done its first few stretches.
spec fn free_after(stretches: [Stretch], count: Int, from: Int) -> Int {
  require 0 <= count <= stretches.size

  if count == 0 { from } else { stretches[count - 1].to }
}

// Pages that were late are late by what's left of their delay, and others come when they did.
spec fn pages_come(run: Run, fixes: [Fix]) -> Int {
  if run.pages_in <= run.pages_due { return run.pages_in * minute_ms }
  delay = (run.pages_in - run.pages_due) * minute_ms
  run.pages_due * minute_ms + left_of(delay, :late_pages, run, fixes)
}

// How much of a recorded minute is left. A running minute keeps what's left of each share. A wait
// or a stop keeps the most that any of its open notices keeps.
spec fn kept_ms(run: Run, minute: Int, fixes: [Fix]) -> Int {
  require run.covers(minute)

  if is_running(run, minute) {
    Activity.all.sum(it => kept_share(run, minute, it, fixes))
  } else {
    held_ms(run, minute, fixes)
  }
}

spec fn kept_share(run: Run, minute: Int, activity: Activity, fixes: [Fix]) -> Int {
  left_of(share(run, minute, activity), activity, run, fixes)
}

spec fn held_ms(run: Run, minute: Int, fixes: [Fix]) -> Int {
  if is_held_for(minute_ms, run, minute, fixes) { return minute_ms }
  if is_held_for(minute_ms / 2, run, minute, fixes) { minute_ms / 2 } else { 0 }
}

// Some notice that's open keeps this much of the minute.
spec fn is_held_for(ms: Int, run: Run, minute: Int, fixes: [Fix]) -> Bool {
  any notice in run.notices {
    notice.is_open(minute) and left_of(minute_ms, notice.cause, run, fixes) == ms
  }
}

// The same good copies are made, and none of them later than it really was.
pub spec fn keeps_up_with(timeline: Timeline, run: Run) -> Bool {
  timeline.edition == run.edition
    and timeline.stretches.size == run.readings.size
    and every i, stretch in timeline.stretches {
      stretch.good == run.readings[i].good and stretch.to <= (run.start + i + 1) * minute_ms
    }
}

// Every good copy comes just when it really did.
pub spec fn is_in_step_with(timeline: Timeline, run: Run) -> Bool {
  every i, stretch in timeline.stretches {
    stretch.good == 0 or stretch.to == (run.start + i + 1) * minute_ms
  }
}

pub fn as_recorded(run: Run) -> Timeline {
  claim is_record_of(result, run)
  claim (result.from, result.to) == (run.start * minute_ms, run.end() * minute_ms)
  claim result.pages_at == run.pages_in * minute_ms
  claim every i, stretch in result.stretches {
    stretch.to - stretch.from == minute_ms and every activity: Activity {
      stretch.spent.of(activity) == share(run, run.start + i, activity)
    }
  }

  var stretches = List<Stretch>()
  for minute in run.start..run.end() {
    (from, to) = (minute * minute_ms, (minute + 1) * minute_ms)
    stretches.push(Stretch { from, to, spent: divide(run, minute), good: run.reading(minute).good })
  }

  Timeline {
    edition: run.edition,
    from: run.start * minute_ms,
    pages_at: run.pages_in * minute_ms,
    to: run.end() * minute_ms,
    stretches,
  }
}

// `from` is when the press is free to begin.
pub fn replay(run: Run, from: Int, fixes: [Fix]) -> Timeline {
  require 0 <= from <= run.start * minute_ms
  claim is_replay_of(result, run, from, fixes)
  claim keeps_up_with(result, run) and from <= result.to <= run.end() * minute_ms

  // A stretch is spent on something for its whole length, and never on a removed cause.
  claim every stretch in result.stretches {
    stretch.spent.total() == stretch.to - stretch.from and every activity: Activity {
      if is_fixed(activity, :whole, run, fixes) { stretch.spent.of(activity) == 0 }
    }
  }

  // Once the pages are in, a minute in which any copy came off the press loses what's fixed of each
  // share and keeps the rest, under any notices.
  claim every i, reading in run.readings {
    if run.start + i >= run.pages_in and reading.good + reading.spoiled > 0 {
      every activity: Activity {
        result.stretches[i].spent.of(activity)
          == left_of(running_share(reading, run.press, activity), activity, run, fixes)
      }
    }
  }

  // No good copy is made before its pages are in, or faster than the press can go.
  claim every stretch in result.stretches { stretch.good == 0 or stretch.from >= result.pages_at }
  claim every stretch in result.stretches {
    stretch.to - stretch.from >= stretch.good * run.press.copy_ms
  }

  // The press does one thing at a time.
  claim every i, stretch in result.stretches {
    stretch.from >= if i == 0 { from } else { result.stretches[i - 1].to }
      and stretch.to <= result.to
  }

  // With nothing fixed, a replay matches the record.
  claim if fixes.is_empty() and from == run.start * minute_ms {
    result.to == run.end() * minute_ms and is_in_step_with(result, run)
  }

  cuts = cuts_in(run, fixes)
  pages_at = pages_ms(run, cuts)
  var stretches = List<Stretch>(), clock = from
  for minute in run.start..run.end() {
    invariant if fixes.is_empty() and from == run.start * minute_ms and minute > run.pages_in {
      clock == minute * minute_ms
    }

    begins = if minute >= run.pages_in { max(clock, pages_at) } else { clock }
    proof remains_follow_the_rule(run, minute, fixes, cuts)
    spent = what_remains(run, minute, cuts)
    clock = begins + spent.total()
    stretches.push(Stretch { from: begins, to: clock, spent, good: run.reading(minute).good })
  }

  Timeline { edition: run.edition, from, pages_at, to: clock, stretches }
}

fn pages_ms(run: Run, cuts: Cuts) -> Int {
  (due, came) = (min(run.pages_due, run.pages_in) * minute_ms, run.pages_in * minute_ms)
  if cuts.removed.has(:late_pages) { return due }
  if cuts.halved.has(:late_pages) { (due + came) / 2 } else { came }
}

// The work that's still to be done in a minute. Fixing one stop, or the wait for pages, wins no
// more than the notices that were open behind it allow.
fn what_remains(run: Run, minute: Int, cuts: Cuts) -> Tally {
  require run.covers(minute)

  if minute < run.pages_in or holder(run, minute) is not none {
    return what_holds_up(run, minute, cuts)
  }

  divide(run, minute).with_cuts(cuts)
}

// What's left of a stop or a wait goes to the first of the open notices that keep the most.
fn what_holds_up(run: Run, minute: Int, cuts: Cuts) -> Tally {
  standing = run.notices.filter(notice => not cuts.removed.has(notice.cause))
  unfixed = standing.filter(notice => not cuts.halved.has(notice.cause))
  if first_open(unfixed, minute) is some(index) {
    return Tally.only(unfixed[index].cause, minute_ms)
  }

  index = first_open(standing, minute) else return Tally()
  Tally.only(standing[index].cause, minute_ms / 2)
}

// Adding or enlarging fixes, on a press that's free no later, makes nothing in the run later.
pub proof fn fixing_more_delays_nothing(
  run: Run,
  fewer: [Fix],
  slower: Timeline,
  more: [Fix],
  faster: Timeline,
) {
  require goes_as_far(more, fewer)
  require is_replay_of(slower, run, slower.from, fewer),
    is_replay_of(faster, run, faster.from, more)
  require faster.from <= slower.from
  claim faster.to <= slower.to
  claim every i, stretch in faster.stretches { stretch.to <= slower.stretches[i].to }

  prove every count in 0..=run.readings.size {
    free_after(faster.stretches, count, faster.from)
      <= free_after(slower.stretches, count, slower.from)
  } by {
    if count > 0 { less_is_kept(run, run.start + count - 1, fewer, more) }
  }
}

// Fixes for other places leave a run's work as it was: its pages come at the same time, and each of
// its minutes takes as long.
pub proof fn fixes_elsewhere_change_no_work(
  run: Run,
  fixes: [Fix],
  timeline: Timeline,
  others: [Fix],
  other: Timeline,
) {
  require every fix in fixes { others.has(fix) or not fix.covers(run) }
  require every fix in others { fixes.has(fix) or not fix.covers(run) }
  require is_replay_of(timeline, run, timeline.from, fixes),
    is_replay_of(other, run, other.from, others)
  claim other.pages_at == timeline.pages_at
  claim every i, stretch in timeline.stretches {
    stretch.to - stretch.from == other.stretches[i].to - other.stretches[i].from
  } by {
    as_much_is_kept(run, run.start + i, fixes, others)
  }
}

// However many halves cover a run, they never win more than half of a minute that had its pages, or
// of the pages' delay.
pub proof fn halves_do_not_add_up(run: Run, fixes: [Fix], timeline: Timeline) {
  require every fix in fixes { fix.size == :half or not fix.covers(run) }
  require is_replay_of(timeline, run, timeline.from, fixes)
  claim 2 * timeline.pages_at >= (min(run.pages_due, run.pages_in) + run.pages_in) * minute_ms
  claim every i, stretch in timeline.stretches {
    run.start + i < run.pages_in or 2 * (stretch.to - stretch.from) >= minute_ms
  } by {
    if run.start + i >= run.pages_in { half_is_kept(run, run.start + i, fixes) }
  }
}

// What the fixes take of the waterfall's figures for one minute. Of a wait, that's the part after
// the fixed pages have come.
spec fn charged_ms(run: Run, minute: Int, fixes: [Fix]) -> Int {
  if minute < run.pages_in {
    return ((minute + 1) * minute_ms - pages_come(run, fixes)).clamp(0, minute_ms)
  }

  Activity.all.sum(it => share(run, minute, it) - kept_share(run, minute, it, fixes))
}

spec fn charged_until(run: Run, until: Int, fixes: [Fix]) -> Int {
  range_list(run.start, until).sum(minute => charged_ms(run, minute, fixes))
}

// Beyond any head start, a run never wins more time than was charged to what's been fixed.
pub proof fn wins_no_more_than_was_lost(run: Run, fixes: [Fix], timeline: Timeline) {
  require is_replay_of(timeline, run, timeline.from, fixes), timeline.from <= run.start * minute_ms

  spec head_start = run.start * minute_ms - timeline.from
  claim run.end() * minute_ms - timeline.to <= head_start + charged_until(run, run.end(), fixes)

  wins_so_far(run, fixes, timeline, run.readings.size)
}

// Fixing one cause takes no other's loss with it. Once the pages are in, a minute in which the
// counters moved keeps the time of its good copies, and of any spoilage or slow running that wasn't
// removed, whatever notices were open.
pub proof fn keeps_what_was_not_removed(run: Run, fixes: [Fix], timeline: Timeline, i: Int) {
  require is_replay_of(timeline, run, timeline.from, fixes)
  require 0 <= i < run.readings.size, run.start + i >= run.pages_in
  require run.readings[i].good + run.readings[i].spoiled > 0

  spec reading = run.readings[i]
  spec spoiled_ms = reading.spoiled * run.press.copy_ms
  spec given_up_ms = (run.press.top_speed - reading.speed) * run.press.copy_ms
  claim timeline.stretches[i].to - timeline.stretches[i].from
    >= reading.good * run.press.copy_ms
      + left_of(spoiled_ms, reading.spoiled_by, run, fixes)
      + left_of(given_up_ms, reading.slowed_by, run, fixes)

  spec minute = run.start + i
  prove every it: Activity { kept_share(run, minute, it, fixes) >= 0 }
  prove kept_share(run, minute, :good_copies, fixes) == reading.good * run.press.copy_ms
  prove share(run, minute, reading.spoiled_by) == spoiled_ms
  prove share(run, minute, reading.slowed_by) == given_up_ms
  prove kept_ms(run, minute, fixes)
    >= kept_share(run, minute, :good_copies, fixes)
      + kept_share(run, minute, reading.spoiled_by, fixes)
      + kept_share(run, minute, reading.slowed_by, fixes)
}
