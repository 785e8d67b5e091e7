// What replay.stet's code is proved to do. It's written apart from that code on purpose.
part of replay

// Each recorded minute is in its own place on the clock, with its own good copies.
pub spec fn is_record_of(timeline: Timeline, run: Run) -> Bool {
  timeline.edition == run.edition
    and timeline.stretches.size == run.readings.size
    and every i, stretch in timeline.stretches {
      stretch.to == (run.start + i + 1) * minute_ms and stretch.good == run.readings[i].good
    }
}

// The rule itself, which settles every time in a replay. What's left of each minute begins as soon
// as the press is free, and if it followed the pages, as soon as they're in too.
pub spec fn is_replay_of(timeline: Timeline, run: Run, from: Int, fixes: [Fix]) -> Bool {
  timeline.edition == run.edition
    and timeline.from == from
    and timeline.pages_at == pages_come(run, fixes)
    and timeline.stretches.size == run.readings.size
    and timeline.to == free_after(timeline.stretches, run.readings.size, from)
    and every i, stretch in timeline.stretches {
      free_at = free_after(timeline.stretches, i, from)
      stretch.from
          == (if run.start + i < run.pages_in { free_at } else { max(free_at, timeline.pages_at) })
        and stretch.to - stretch.from == kept_ms(run, run.start + i, fixes)
        and stretch.good == run.readings[i].good
    }
}

// When the press has done its first few stretches.
spec fn free_after(stretches: [Stretch], count: Int, from: Int) -> Int {
  require 0 <= count <= stretches.size

  if count == 0 { from } else { stretches[count - 1].to }
}

// Pages that were late are late by what's left of their delay, and others come when they did.
spec fn pages_come(run: Run, fixes: [Fix]) -> Int {
  if run.pages_in <= run.pages_due { return run.pages_in * minute_ms }
  delay = (run.pages_in - run.pages_due) * minute_ms
  run.pages_due * minute_ms + left_of(delay, :late_pages, run, fixes)
}

// How much of a recorded minute is left. A running minute keeps what's left of each share. A wait
// or a stop keeps the most that any of its open notices keeps.
spec fn kept_ms(run: Run, minute: Int, fixes: [Fix]) -> Int {
  require run.covers(minute)

  if is_running(run, minute) {
    Activity.all.sum(it => kept_share(run, minute, it, fixes))
  } else {
    kept_stop_ms(run, minute, fixes)
  }
}

spec fn kept_share(run: Run, minute: Int, activity: Activity, fixes: [Fix]) -> Int {
  left_of(share(run, minute, activity), activity, run, fixes)
}

spec fn kept_stop_ms(run: Run, minute: Int, fixes: [Fix]) -> Int {
  if some_notice_keeps(minute_ms, run, minute, fixes) { return minute_ms }
  if some_notice_keeps(minute_ms / 2, run, minute, fixes) { minute_ms / 2 } else { 0 }
}

// Some notice that's open keeps this much of the minute.
spec fn some_notice_keeps(ms: Int, run: Run, minute: Int, fixes: [Fix]) -> Bool {
  any notice in run.notices {
    notice.is_open(minute) and left_of(minute_ms, notice.cause, run, fixes) == ms
  }
}

// A stretch is spent on something for its whole length, and never on a removed cause.
spec fn is_all_accounted_for(timeline: Timeline, run: Run, fixes: [Fix]) -> Bool {
  every stretch in timeline.stretches {
    stretch.spent.total() == stretch.to - stretch.from and every activity: Activity {
      if is_fixed(activity, :all_of_it, run, fixes) { stretch.spent.of(activity) == 0 }
    }
  }
}

// Once the pages are in, a minute in which any copy came off the press loses what's fixed of each
// share and keeps the rest, under any notices.
spec fn keeps_running_shares(timeline: Timeline, run: Run, fixes: [Fix]) -> Bool {
  every i, reading in run.readings {
    if run.start + i >= run.pages_in and reading.good + reading.spoiled > 0 {
      every activity: Activity {
        timeline.stretches[i].spent.of(activity)
          == left_of(running_share(reading, run.press, activity), activity, run, fixes)
      }
    }
  }
}

// The same good copies are made, and none of them later than it really was.
pub spec fn keeps_up_with(timeline: Timeline, run: Run) -> Bool {
  timeline.edition == run.edition
    and timeline.stretches.size == run.readings.size
    and every i, stretch in timeline.stretches {
      stretch.good == run.readings[i].good and stretch.to <= (run.start + i + 1) * minute_ms
    }
}

// Every good copy comes just when it really did.
pub spec fn is_in_step_with(timeline: Timeline, run: Run) -> Bool {
  every i, stretch in timeline.stretches {
    stretch.good == 0 or stretch.to == (run.start + i + 1) * minute_ms
  }
}
