// The steps behind the claims in replay.stet and replay_theorems.stet.
part of replay

// The code works from a run's cuts, and the rule from the fixes that they were made from.
proof fn remains_follow_the_rule(run: Run, minute: Int, fixes: [Fix], cuts: Cuts) {
  require run.covers(minute), cuts.are_for(run, fixes)

  spec kept = what_remains(run, minute, cuts)
  claim kept.total() == kept_ms(run, minute, fixes)
  claim every activity: Activity {
    if is_fixed(activity, :all_of_it, run, fixes) { kept.of(activity) == 0 }
  }

  claim if is_running(run, minute) {
    every activity: Activity {
      kept.of(activity) == kept_share(run, minute, activity, fixes)
    }
  }

  if is_running(run, minute) {
    prove every it: Activity { kept.of(it) == kept_share(run, minute, it, fixes) }
    activities_add_up(kept)
  } else {
    stop_follows_the_rule(run, minute, fixes, cuts)
  }
}

proof fn stop_follows_the_rule(run: Run, minute: Int, fixes: [Fix], cuts: Cuts) {
  require cuts.are_for(run, fixes)

  spec kept = what_remains_of_stop(run, minute, cuts)
  claim kept.total() == kept_stop_ms(run, minute, fixes)
  claim every activity: Activity {
    if is_fixed(activity, :all_of_it, run, fixes) { kept.of(activity) == 0 }
  }
}

proof fn kept_is_bounded(run: Run, minute: Int, fixes: [Fix]) {
  require run.covers(minute)

  spec kept = kept_ms(run, minute, fixes)
  claim run.reading(minute).good * run.press.copy_ms <= kept <= minute_ms
  claim if fixes.is_empty() and minute >= run.pages_in { kept == minute_ms }

  spec divided = divide(run, minute)
  activities_add_up(divided)
  prove Activity.all.sum(it => share(run, minute, it)) == minute_ms
  prove every it: Activity {
    0 <= kept_share(run, minute, it, fixes) <= share(run, minute, it)
  }
}

proof fn ends_in_order(run: Run, fixes: [Fix], timeline: Timeline, first: Int, last: Int) {
  require is_replay_of(timeline, run, timeline.from, fixes), 0 <= first <= last <= run.readings.size
  claim free_after(timeline.stretches, first, timeline.from)
    <= free_after(timeline.stretches, last, timeline.from)

  if first < last {
    ends_in_order(run, fixes, timeline, first, last - 1)
    kept_is_bounded(run, run.start + last - 1, fixes)
  }
}

proof fn less_is_kept(run: Run, minute: Int, fewer: [Fix], more: [Fix]) {
  require run.covers(minute), goes_as_far(more, fewer)
  claim kept_ms(run, minute, more) <= kept_ms(run, minute, fewer)

  prove every it: Activity { share(run, minute, it) >= 0 }
}

proof fn as_much_is_kept(run: Run, minute: Int, fixes: [Fix], others: [Fix]) {
  require run.covers(minute)
  require every fix in fixes { others.has(fix) or not fix.covers(run) }
  require every fix in others { fixes.has(fix) or not fix.covers(run) }
  claim kept_ms(run, minute, fixes) == kept_ms(run, minute, others)

  prove every it: Activity {
    is_fixed(it, :all_of_it, run, fixes) == is_fixed(it, :all_of_it, run, others)
      and is_fixed(it, :half, run, fixes) == is_fixed(it, :half, run, others)
  }

  prove every it: Activity {
    kept_share(run, minute, it, fixes) == kept_share(run, minute, it, others)
  }
}

proof fn half_is_kept(run: Run, minute: Int, fixes: [Fix]) {
  require run.covers(minute), minute >= run.pages_in
  require every fix in fixes { fix.size == :half or not fix.covers(run) }
  claim 2 * kept_ms(run, minute, fixes) >= minute_ms

  if is_running(run, minute) {
    spec divided = divide(run, minute)
    activities_add_up(divided)
    prove Activity.all.sum(it => share(run, minute, it)) == minute_ms

    prove every count in 0..=Activity.all.size {
      first = Activity.all[..count]
      2 * first.sum(it => kept_share(run, minute, it, fixes))
        >= first.sum(it => share(run, minute, it))
    }
  }
}

// By induction on the minutes. A wait wins nothing by itself, until the pages come sooner.
proof fn wins_so_far(run: Run, fixes: [Fix], timeline: Timeline, count: Int) {
  require is_replay_of(timeline, run, timeline.from, fixes), timeline.from <= run.start * minute_ms
  require 0 <= count <= run.readings.size

  spec until = run.start + count
  spec free_at = free_after(timeline.stretches, count, timeline.from)
  spec fixed = fixed_until(run, until, fixes)
  claim free_at >= timeline.from and fixed >= 0
  claim if until <= run.pages_in {
    fixed >= until * minute_ms - max(run.start * minute_ms, pages_come(run, fixes))
  }

  claim if until > run.pages_in { timeline.from + count * minute_ms - free_at <= fixed }

  if count > 0 {
    wins_so_far(run, fixes, timeline, count - 1)
    kept_or_fixed(run, until - 1, fixes)
  }
}

// Once the pages are in, whatever a minute loses belonged to a fixed cause.
proof fn kept_or_fixed(run: Run, minute: Int, fixes: [Fix]) {
  require run.covers(minute)

  spec fixed = fixed_ms(run, minute, fixes)
  claim fixed >= 0 and kept_ms(run, minute, fixes) >= 0
  claim if minute >= run.pages_in { kept_ms(run, minute, fixes) + fixed >= minute_ms }

  prove every it: Activity { share(run, minute, it) >= 0 }
  spec divided = divide(run, minute)
  activities_add_up(divided)
  prove Activity.all.sum(it => share(run, minute, it)) == minute_ms
  if is_running(run, minute) {
    prove every count in 0..=Activity.all.size {
      first = Activity.all[..count]
      first.sum(it => share(run, minute, it) - kept_share(run, minute, it, fixes))
        == first.sum(it => share(run, minute, it))
          - first.sum(it => kept_share(run, minute, it, fixes))
    }
  } else if minute >= run.pages_in and counted_notice(run, minute) is some(index) {
    cause = run.notices[index].cause
    prove share(run, minute, cause) == minute_ms
    prove fixed >= minute_ms - left_of(minute_ms, cause, run, fixes)
  }
}
