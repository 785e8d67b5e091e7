// A replay doesn't cheat. These hold for any timeline that follows the rule in replay_rule.stet.
part of replay

// No good copy is made before its pages are in, or faster than the press can go, and the press does
// one thing at a time.
pub proof fn asks_nothing_impossible(run: Run, fixes: [Fix], timeline: Timeline) {
  require is_replay_of(timeline, run, timeline.from, fixes)
  claim every stretch in timeline.stretches {
    stretch.good == 0 or stretch.from >= timeline.pages_at
  }

  claim every i, stretch in timeline.stretches {
    stretch.to - stretch.from >= stretch.good * run.press.copy_ms
  } by {
    kept_is_bounded(run, run.start + i, fixes)
  }

  claim every i, stretch in timeline.stretches {
    stretch.from >= if i == 0 { timeline.from } else { timeline.stretches[i - 1].to }
      and stretch.to <= timeline.to
  } by {
    ends_in_order(run, fixes, timeline, i + 1, run.readings.size)
  }
}

// On a press that's free in time, nothing is later than it really was.
pub proof fn never_falls_behind(run: Run, fixes: [Fix], timeline: Timeline) {
  require is_replay_of(timeline, run, timeline.from, fixes), timeline.from <= run.start * minute_ms
  claim keeps_up_with(timeline, run) and timeline.from <= timeline.to <= run.end() * minute_ms

  // With nothing fixed, a replay matches the record.
  claim if fixes.is_empty() and timeline.from == run.start * minute_ms {
    timeline.to == run.end() * minute_ms and is_in_step_with(timeline, run)
  }

  prove every count in 0..=run.readings.size {
    free_at = free_after(timeline.stretches, count, timeline.from)
    timeline.from <= free_at <= (run.start + count) * minute_ms
      and if fixes.is_empty()
          and timeline.from == run.start * minute_ms
          and count > 0
          and run.start + count > run.pages_in {
            free_at == (run.start + count) * minute_ms
          }
  } by {
    if count > 0 { kept_is_bounded(run, run.start + count - 1, fixes) }
  }
}

// A stop or a wait still lasts as long as any notice that was open would have made it.
pub proof fn keeps_hidden_stops(run: Run, fixes: [Fix], timeline: Timeline, i: Int) {
  require is_replay_of(timeline, run, timeline.from, fixes), 0 <= i < run.readings.size
  require run.start + i < run.pages_in or run.readings[i].good + run.readings[i].spoiled == 0

  spec stretch = timeline.stretches[i]
  claim every notice in run.notices {
    not notice.is_open(run.start + i)
      or stretch.to - stretch.from >= left_of(minute_ms, notice.cause, run, fixes)
  }
}

// Adding or enlarging fixes, on a press that's free no later, makes nothing in the run later.
pub proof fn fixing_more_delays_nothing(
  run: Run,
  fewer: [Fix],
  slower: Timeline,
  more: [Fix],
  faster: Timeline,
) {
  require goes_as_far(more, fewer)
  require is_replay_of(slower, run, slower.from, fewer),
    is_replay_of(faster, run, faster.from, more)
  require faster.from <= slower.from
  claim faster.to <= slower.to
  claim every i, stretch in faster.stretches { stretch.to <= slower.stretches[i].to }

  prove every count in 0..=run.readings.size {
    free_after(faster.stretches, count, faster.from)
      <= free_after(slower.stretches, count, slower.from)
  } by {
    if count > 0 { less_is_kept(run, run.start + count - 1, fewer, more) }
  }
}

// Fixes for other places leave a run's work as it was: its pages come at the same time, and each of
// its minutes takes as long.
pub proof fn fixes_elsewhere_change_no_work(
  run: Run,
  fixes: [Fix],
  timeline: Timeline,
  others: [Fix],
  other: Timeline,
) {
  require every fix in fixes { others.has(fix) or not fix.covers(run) }
  require every fix in others { fixes.has(fix) or not fix.covers(run) }
  require is_replay_of(timeline, run, timeline.from, fixes),
    is_replay_of(other, run, other.from, others)
  claim other.pages_at == timeline.pages_at
  claim every i, stretch in timeline.stretches {
    stretch.to - stretch.from == other.stretches[i].to - other.stretches[i].from
  } by {
    as_much_is_kept(run, run.start + i, fixes, others)
  }
}

// However many halves cover a run, they never win more than half of a minute that had its pages, or
// of the pages' delay.
pub proof fn halves_do_not_add_up(run: Run, fixes: [Fix], timeline: Timeline) {
  require every fix in fixes { fix.size == :half or not fix.covers(run) }
  require is_replay_of(timeline, run, timeline.from, fixes)
  claim 2 * timeline.pages_at >= (min(run.pages_due, run.pages_in) + run.pages_in) * minute_ms
  claim every i, stretch in timeline.stretches {
    run.start + i < run.pages_in or 2 * (stretch.to - stretch.from) >= minute_ms
  } by {
    if run.start + i >= run.pages_in { half_is_kept(run, run.start + i, fixes) }
  }
}

// What the fixes take of the waterfall's figures for one minute. Of a wait, that's the part after
// the fixed pages have come.
spec fn fixed_ms(run: Run, minute: Int, fixes: [Fix]) -> Int {
  if minute < run.pages_in {
    return ((minute + 1) * minute_ms - pages_come(run, fixes)).clamp(0, minute_ms)
  }

  Activity.all.sum(it => share(run, minute, it) - kept_share(run, minute, it, fixes))
}

spec fn fixed_until(run: Run, until: Int, fixes: [Fix]) -> Int {
  range_list(run.start, until).sum(minute => fixed_ms(run, minute, fixes))
}

// Beyond any head start, a run never wins more time than was lost to what's been fixed.
pub proof fn wins_no_more_than_was_lost(run: Run, fixes: [Fix], timeline: Timeline) {
  require is_replay_of(timeline, run, timeline.from, fixes), timeline.from <= run.start * minute_ms

  spec head_start = run.start * minute_ms - timeline.from
  claim run.end() * minute_ms - timeline.to <= head_start + fixed_until(run, run.end(), fixes)

  wins_so_far(run, fixes, timeline, run.readings.size)
}

// Fixing one cause takes no other's loss with it. Once the pages are in, a minute in which the
// counters moved keeps the time of its good copies, and of any spoilage or slow running that wasn't
// fixed, whatever notices were open.
pub proof fn keeps_what_was_not_fixed(run: Run, fixes: [Fix], timeline: Timeline, i: Int) {
  require is_replay_of(timeline, run, timeline.from, fixes)
  require 0 <= i < run.readings.size, run.start + i >= run.pages_in
  require run.readings[i].good + run.readings[i].spoiled > 0

  spec reading = run.readings[i]
  spec spoiled_ms = reading.spoiled * run.press.copy_ms
  spec given_up_ms = (run.press.top_speed - reading.speed) * run.press.copy_ms
  claim timeline.stretches[i].to - timeline.stretches[i].from
    >= reading.good * run.press.copy_ms
      + left_of(spoiled_ms, reading.spoiled_by, run, fixes)
      + left_of(given_up_ms, reading.slowed_by, run, fixes)

  spec minute = run.start + i
  prove every it: Activity { kept_share(run, minute, it, fixes) >= 0 }
  prove kept_share(run, minute, :good_copies, fixes) == reading.good * run.press.copy_ms
  prove share(run, minute, reading.spoiled_by) == spoiled_ms
  prove share(run, minute, reading.slowed_by) == given_up_ms
  prove kept_ms(run, minute, fixes)
    >= kept_share(run, minute, :good_copies, fixes)
      + kept_share(run, minute, reading.spoiled_by, fixes)
      + kept_share(run, minute, reading.slowed_by, fixes)
}
