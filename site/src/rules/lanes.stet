// A press's shift on the clock, as recorded or in a replay, with one run after another.
import ./activities { Cause, causes }
import ./fixes { Fix, goes_as_far }
import ./plant { Edition, Press }
import ./records { Shift }
import ./replay { Timeline, is_in_step_with, is_record_of, is_replay_of, keeps_up_with }
import ./tally { minute_ms }

part proofs/lanes

pub data Lane { key press: Press, timelines: List<Timeline> }

// A press that's `losing` has the cause that's costing it most.
pub type Doing = waiting | losing(Cause) | printing

// What the press is doing at the start of a minute. It's none once the press has finished.
pub fn Lane.doing_at(self, minute: Int) -> Doing? {
  now = minute * minute_ms
  timeline = try @timelines.first_where(it => now < it.to)
  if now < timeline.pages_at { return some(:waiting) }
  stretch = try timeline.stretches.first_where(it => now < it.to)
  worst = try causes.max_by(cause => stretch.spent.of(cause))
  if stretch.spent.of(worst) > 0 { some(:losing(worst)) } else { some(:printing) }
}

spec fn Lane.records(self, shift: Shift) -> Bool {
  @press == shift.press
    and @timelines.size == shift.runs.size
    and every i, run in shift.runs { is_record_of(@timelines[i], run) }
}

pub fn record_shift(shift: Shift) -> Lane {
  claim result.records(shift)

  Lane { press: shift.press, timelines: shift.runs.map(replay.as_recorded) }
}

pub spec fn are_replays_of(lanes: [Lane], shifts: [Shift], fixes: [Fix]) -> Bool {
  lanes.size == shifts.size and every i, shift in shifts { lanes[i].replays(shift, fixes) }
}

// A press's first run is replayed from the start of the shift, and each other from when the replay
// of the one before it ends.
spec fn Lane.replays(self, shift: Shift, fixes: [Fix]) -> Bool {
  @press == shift.press and @timelines.size == shift.runs.size and every i, run in shift.runs {
    is_replay_of(@timelines[i], run, if i == 0 { 0 } else { @timelines[i - 1].to }, fixes)
  }
}

pub spec fn Lane.keeps_up_with(self, shift: Shift) -> Bool {
  @timelines.size == shift.runs.size
    and every i, run in shift.runs { keeps_up_with(@timelines[i], run) }
}

pub spec fn Lane.is_in_step_with(self, shift: Shift) -> Bool {
  @timelines.size == shift.runs.size
    and every i, run in shift.runs { is_in_step_with(@timelines[i], run) }
}

pub spec fn Lane.begins_with(self, shift: Shift) -> Bool {
  @timelines.size == shift.runs.size
    and every i, run in shift.runs { @timelines[i].from == run.start * minute_ms }
}

// Time that's won on one edition lets the next one on that press begin sooner.
pub fn replay_shift(shift: Shift, fixes: [Fix]) -> Lane {
  claim result.replays(shift, fixes) and result.keeps_up_with(shift)
  claim if fixes.is_empty() { result.is_in_step_with(shift) and result.begins_with(shift) }

  var timelines = List<Timeline>()
  for at, run in shift.runs {
    invariant if fixes.is_empty() {
      every i in 0..at {
        timelines[i].to == shift.runs[i].end() * minute_ms
          and is_in_step_with(timelines[i], shift.runs[i])
      }
    }

    free_at = timelines.last()?.to else 0
    timeline = replay.replay(run, free_at, fixes)
    proof replay.never_falls_behind(run, fixes, timeline)
    timelines.push(timeline)
  }

  Lane { press: shift.press, timelines }
}

// The good copies of an edition whose stretches have ended when a minute begins.
pub spec fn on_lanes(lanes: [Lane], edition: Edition, minute: Int) -> Int {
  lanes.sum(lane => lane.timelines.sum(timeline => on_timeline(timeline, edition, minute)))
}

pub spec fn on_timeline(timeline: Timeline, edition: Edition, minute: Int) -> Int {
  if timeline.edition != edition { return 0 }
  timeline.stretches.sum(it => if it.to <= minute * minute_ms { it.good } else { 0 })
}
