// Plays a run again without some causes of loss. What's left of each minute is done in the same
// order, as soon as it can be, but nothing that followed the pages can come before them.
import ./activities { Cause }
import ./minutes { divide, first_open, holder }
import ./plant { Edition }
import ./records { Copies, Run }
import ./tally { Tally, minute_ms }

// One recorded minute, or what's left of it. Times here are milliseconds since the shift began.
pub data Stretch { from: Int, to: Int, spent: Tally, good: Copies }

// A run on the clock. It has a stretch for each recorded minute, even if nothing is left of that.
pub data Timeline {
  key edition: Edition,
  from: Int,
  pages_at: Int,
  to: Int,
  stretches: List<Stretch>,
}

pub fn as_recorded(run: Run) -> Timeline {
  claim result.edition == run.edition and result.stretches.size == run.readings.size
  claim every i, stretch in result.stretches {
    stretch.to == (run.start + i + 1) * minute_ms and stretch.good == run.readings[i].good
  }

  var stretches = List<Stretch>()
  for minute in run.start..run.end() {
    (from, to) = (minute * minute_ms, (minute + 1) * minute_ms)
    stretches.push(Stretch { from, to, spent: divide(run, minute), good: run.reading(minute).good })
  }

  Timeline {
    edition: run.edition,
    from: run.start * minute_ms,
    pages_at: run.pages_in * minute_ms,
    to: run.end() * minute_ms,
    stretches,
  }
}

// `from` is when the press is free to begin.
pub fn replay(run: Run, from: Int, removed: [Cause]) -> Timeline {
  require 0 <= from <= run.start * minute_ms
  claim result.edition == run.edition and result.stretches.size == run.readings.size
  claim from <= result.to <= run.end() * minute_ms

  // The same good copies are made, and none of them later than it really was.
  claim every i, stretch in result.stretches {
    stretch.good == run.readings[i].good and stretch.to <= (run.start + i + 1) * minute_ms
  }

  // Pages come when they did. Without late pages they come when they were due, if that's sooner.
  claim result.pages_at
    == minute_ms
      * if removed.has(:late_pages) and run.pages_due < run.pages_in {
        run.pages_due
      } else {
        run.pages_in
      }

  // No good copy is made before its pages are in, or faster than the press can go.
  claim every stretch in result.stretches { stretch.good == 0 or stretch.from >= result.pages_at }
  claim every stretch in result.stretches {
    stretch.to - stretch.from >= stretch.good * run.press.copy_ms
  }

  // The press does one thing at a time.
  claim every i, stretch in result.stretches {
    stretch.from >= if i == 0 { from } else { result.stretches[i - 1].to }
      and stretch.to <= result.to
  }

  // With nothing removed, every good copy comes just when it did.
  claim if removed.is_empty() and from == run.start * minute_ms {
    result.to == run.end() * minute_ms and every i, stretch in result.stretches {
      stretch.good == 0 or stretch.to == (run.start + i + 1) * minute_ms
    }
  }

  pages_at = pages_minute(run, removed) * minute_ms
  var stretches = List<Stretch>(), clock = from
  for minute in run.start..run.end() {
    invariant if removed.is_empty() and from == run.start * minute_ms and minute > run.pages_in {
      clock == minute * minute_ms
    }

    begins = if minute >= run.pages_in { max(clock, pages_at) } else { clock }
    spent = what_remains(run, minute, removed)
    clock = begins + spent.total()
    stretches.push(Stretch { from: begins, to: clock, spent, good: run.reading(minute).good })
  }

  Timeline { edition: run.edition, from, pages_at, to: clock, stretches }
}

fn pages_minute(run: Run, removed: [Cause]) -> Int {
  if removed.has(:late_pages) { min(run.pages_due, run.pages_in) } else { run.pages_in }
}

// The work that's still to be done in a minute. Taking away one stop, or the wait for pages, wins
// nothing where another notice was open behind it.
fn what_remains(run: Run, minute: Int, removed: [Cause]) -> Tally {
  require run.covers(minute)
  claim result.total() <= minute_ms
  claim if removed.is_empty() and minute >= run.pages_in { result.total() == minute_ms }
  claim result.total() >= run.reading(minute).good * run.press.copy_ms
  claim if run.reading(minute).good == 0 {
    every notice in run.notices {
      not notice.is_open(minute) or removed.has(notice.cause) or result.total() == minute_ms
    }
  }

  if minute >= run.pages_in and holder(run, minute) is none {
    return divide(run, minute).without(removed)
  }

  standing = run.notices.filter(notice => not removed.has(notice.cause))
  index = first_open(standing, minute) else return Tally()
  Tally.only(standing[index].cause, minute_ms)
}
