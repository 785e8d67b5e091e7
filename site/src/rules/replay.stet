// Plays a run again without some causes of loss. What's left of each minute is done in the same
// order, as soon as it can be, but nothing that followed the pages can come before them.
import ./activities { Activity, Cause }
import ./minutes { divide, first_open, holder, is_running, running_share, share }
import ./plant { Edition }
import ./records { Copies, Run }
import ./tally { Tally, activities_add_up, minute_ms }

part proofs/replay

// One recorded minute, or what's left of it. Times here are milliseconds since the shift began.
pub data Stretch { from: Int, to: Int, spent: Tally, good: Copies }

// A run on the clock. It has a stretch for each recorded minute, even if nothing is left of that.
pub data Timeline {
  key edition: Edition,
  from: Int,
  pages_at: Int,
  to: Int,
  stretches: List<Stretch>,
}

// Each recorded minute is in its own place on the clock, with its own good copies.
pub spec fn is_record_of(timeline: Timeline, run: Run) -> Bool {
  timeline.edition == run.edition
    and timeline.stretches.size == run.readings.size
    and every i, stretch in timeline.stretches {
      stretch.to == (run.start + i + 1) * minute_ms and stretch.good == run.readings[i].good
    }
}

// The rule itself, which settles every time in a replay. What's left of each minute begins as soon
// as the press is free, and if it followed the pages, as soon as they're in too.
pub spec fn is_replay_of(timeline: Timeline, run: Run, from: Int, removed: [Cause]) -> Bool {
  timeline.edition == run.edition
    and timeline.from == from
    and timeline.pages_at == pages_come(run, removed) * minute_ms
    and timeline.stretches.size == run.readings.size
    and timeline.to == free_after(timeline.stretches, run.readings.size, from)
    and every i, stretch in timeline.stretches {
      free_at = free_after(timeline.stretches, i, from)
      stretch.from
          == (if run.start + i < run.pages_in { free_at } else { max(free_at, timeline.pages_at) })
        and stretch.to - stretch.from == kept_ms(run, run.start + i, removed)
        and stretch.good == run.readings[i].good
    }
}

// When the press has done its first few stretches.
spec fn free_after(stretches: [Stretch], count: Int, from: Int) -> Int {
  require 0 <= count <= stretches.size

  if count == 0 { from } else { stretches[count - 1].to }
}

// Pages come when they did. Without late pages they come when they were due, if that's sooner.
spec fn pages_come(run: Run, removed: [Cause]) -> Int {
  if removed.has(:late_pages) and run.pages_due < run.pages_in {
    run.pages_due
  } else {
    run.pages_in
  }
}

// How much of a recorded minute is left. A running minute loses just the removed causes' shares.
// A wait or a stop is left whole if a notice that wasn't removed is open, and otherwise it goes.
spec fn kept_ms(run: Run, minute: Int, removed: [Cause]) -> Int {
  require run.covers(minute)

  if is_running(run, minute) {
    return Activity.all.sum(it => kept_share(run, minute, it, removed))
  }

  is_held = any notice in run.notices { notice.is_open(minute) and not removed.has(notice.cause) }
  if is_held { minute_ms } else { 0 }
}

spec fn kept_share(run: Run, minute: Int, activity: Activity, removed: [Cause]) -> Int {
  if any cause in removed { cause == activity } { 0 } else { share(run, minute, activity) }
}

// The same good copies are made, and none of them later than it really was.
pub spec fn keeps_up_with(timeline: Timeline, run: Run) -> Bool {
  timeline.edition == run.edition
    and timeline.stretches.size == run.readings.size
    and every i, stretch in timeline.stretches {
      stretch.good == run.readings[i].good and stretch.to <= (run.start + i + 1) * minute_ms
    }
}

// Every good copy comes just when it really did.
pub spec fn is_in_step_with(timeline: Timeline, run: Run) -> Bool {
  every i, stretch in timeline.stretches {
    stretch.good == 0 or stretch.to == (run.start + i + 1) * minute_ms
  }
}

pub fn as_recorded(run: Run) -> Timeline {
  claim is_record_of(result, run)
  claim (result.from, result.to) == (run.start * minute_ms, run.end() * minute_ms)
  claim result.pages_at == run.pages_in * minute_ms
  claim every i, stretch in result.stretches {
    stretch.to - stretch.from == minute_ms and every activity: Activity {
      stretch.spent.of(activity) == share(run, run.start + i, activity)
    }
  }

  var stretches = List<Stretch>()
  for minute in run.start..run.end() {
    (from, to) = (minute * minute_ms, (minute + 1) * minute_ms)
    stretches.push(Stretch { from, to, spent: divide(run, minute), good: run.reading(minute).good })
  }

  Timeline {
    edition: run.edition,
    from: run.start * minute_ms,
    pages_at: run.pages_in * minute_ms,
    to: run.end() * minute_ms,
    stretches,
  }
}

// `from` is when the press is free to begin.
pub fn replay(run: Run, from: Int, removed: [Cause]) -> Timeline {
  require 0 <= from <= run.start * minute_ms
  claim is_replay_of(result, run, from, removed)
  claim keeps_up_with(result, run) and from <= result.to <= run.end() * minute_ms

  // A stretch is spent on something for its whole length, and never on a removed cause.
  claim every stretch in result.stretches {
    stretch.spent.total() == stretch.to - stretch.from
      and every cause in removed { stretch.spent.of(cause) == 0 }
  }

  // Once the pages are in, a minute in which any copy came off the press loses the removed causes'
  // shares and keeps every other, under any notices.
  claim every i, reading in run.readings {
    if run.start + i >= run.pages_in and reading.good + reading.spoiled > 0 {
      every activity: Activity {
        is_removed = removed.any(cause => cause == activity)
        result.stretches[i].spent.of(activity)
          == if is_removed { 0 } else { running_share(reading, run.press, activity) }
      }
    }
  }

  // No good copy is made before its pages are in, or faster than the press can go.
  claim every stretch in result.stretches { stretch.good == 0 or stretch.from >= result.pages_at }
  claim every stretch in result.stretches {
    stretch.to - stretch.from >= stretch.good * run.press.copy_ms
  }

  // The press does one thing at a time.
  claim every i, stretch in result.stretches {
    stretch.from >= if i == 0 { from } else { result.stretches[i - 1].to }
      and stretch.to <= result.to
  }

  // With nothing removed, a replay matches the record.
  claim if removed.is_empty() and from == run.start * minute_ms {
    result.to == run.end() * minute_ms and is_in_step_with(result, run)
  }

  pages_at = pages_minute(run, removed) * minute_ms
  var stretches = List<Stretch>(), clock = from
  for minute in run.start..run.end() {
    invariant if removed.is_empty() and from == run.start * minute_ms and minute > run.pages_in {
      clock == minute * minute_ms
    }

    begins = if minute >= run.pages_in { max(clock, pages_at) } else { clock }
    spent = what_remains(run, minute, removed)
    clock = begins + spent.total()
    stretches.push(Stretch { from: begins, to: clock, spent, good: run.reading(minute).good })
  }

  Timeline { edition: run.edition, from, pages_at, to: clock, stretches }
}

fn pages_minute(run: Run, removed: [Cause]) -> Int {
  if removed.has(:late_pages) { min(run.pages_due, run.pages_in) } else { run.pages_in }
}

// The work that's still to be done in a minute. Taking away one stop, or the wait for pages, wins
// nothing where another notice was open behind it.
fn what_remains(run: Run, minute: Int, removed: [Cause]) -> Tally {
  require run.covers(minute)
  claim result.total() == kept_ms(run, minute, removed)
  claim every cause in removed { result.of(cause) == 0 }
  claim result.total() <= minute_ms
  claim if removed.is_empty() and minute >= run.pages_in { result.total() == minute_ms }
  claim result.total() >= run.reading(minute).good * run.press.copy_ms
  claim if minute < run.pages_in or run.reading(minute).good + run.reading(minute).spoiled == 0 {
    every notice in run.notices {
      not notice.is_open(minute) or removed.has(notice.cause) or result.total() == minute_ms
    }
  }

  if minute >= run.pages_in and holder(run, minute) is none {
    kept = divide(run, minute).without(removed)
    proof activities_add_up(kept)
    return kept
  }

  standing = run.notices.filter(notice => not removed.has(notice.cause))
  index = first_open(standing, minute) else return Tally()
  Tally.only(standing[index].cause, minute_ms)
}

// Removing more causes, on a press that's free no later, makes nothing in the run later.
pub proof fn removing_more_delays_nothing(
  run: Run,
  fewer: [Cause],
  slower: Timeline,
  more: [Cause],
  faster: Timeline,
) {
  require every cause in fewer { more.has(cause) }
  require is_replay_of(slower, run, slower.from, fewer),
    is_replay_of(faster, run, faster.from, more)
  require faster.from <= slower.from
  claim faster.to <= slower.to
  claim every i, stretch in faster.stretches { stretch.to <= slower.stretches[i].to }

  prove every count in 0..=run.readings.size {
    free_after(faster.stretches, count, faster.from)
      <= free_after(slower.stretches, count, slower.from)
  } by {
    if count > 0 { less_is_kept(run, run.start + count - 1, fewer, more) }
  }
}

// What the waterfall charges to the removed causes in one minute.
spec fn charged_ms(run: Run, minute: Int, removed: [Cause]) -> Int {
  Activity.all.sum(it => share(run, minute, it) - kept_share(run, minute, it, removed))
}

spec fn charged_until(run: Run, until: Int, removed: [Cause]) -> Int {
  range_list(run.start, until).sum(minute => charged_ms(run, minute, removed))
}

// Beyond any head start, a run never wins more time than the removed causes were charged with.
pub proof fn wins_no_more_than_was_lost(run: Run, removed: [Cause], timeline: Timeline) {
  require is_replay_of(timeline, run, timeline.from, removed),
    timeline.from <= run.start * minute_ms

  spec head_start = run.start * minute_ms - timeline.from
  claim run.end() * minute_ms - timeline.to <= head_start + charged_until(run, run.end(), removed)

  wins_so_far(run, removed, timeline, run.readings.size)
}

// Removing one cause takes no other's loss with it. Once the pages are in, a minute in which the
// counters moved keeps the time of its good copies, and of any spoilage or slow running that wasn't
// removed, whatever notices were open.
pub proof fn keeps_what_was_not_removed(run: Run, removed: [Cause], timeline: Timeline, i: Int) {
  require is_replay_of(timeline, run, timeline.from, removed)
  require 0 <= i < run.readings.size, run.start + i >= run.pages_in
  require run.readings[i].good + run.readings[i].spoiled > 0

  spec reading = run.readings[i]
  spec spoiled = if removed.has(reading.spoiled_by) { 0 } else { reading.spoiled }
  spec given_up = if removed.has(reading.slowed_by) {
    0
  } else {
    run.press.top_speed - reading.speed
  }

  claim timeline.stretches[i].to - timeline.stretches[i].from
    >= (reading.good + spoiled + given_up) * run.press.copy_ms
}
