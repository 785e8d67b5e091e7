// The steps behind the claims in night.stet. Each compares copies for one run, and then adds up the
// runs of a press, and the presses of a night.
part of night

proof fn compare_trucks(night: Night, outcome: Outcome, is_in_step: Bool) {
  require outcome.loads_truly(night.trucks), outcome.lanes.size == night.shifts.size
  require every i, shift in night.shifts {
    outcome.lanes[i].keeps_up_with(shift)
      and (not is_in_step or outcome.lanes[i].is_in_step_with(shift))
  }

  claim every index in 0..night.trucks.size {
    every minute in 0..=last_minute {
      if night.counters_fill(index, minute) {
        outcome.is_ready_by(index, minute)
      } else {
        not (is_in_step and outcome.is_ready_by(index, minute))
      }
    }
  } by {
    compare_truck(night, outcome, index, minute)
  }

  claim every index in 0..night.trucks.size {
    outcome.ready[index] is none or night.counters_fill(index, last_minute)
  } by {
    compare_truck(night, outcome, index, last_minute)
  }
}

proof fn compare_truck(night: Night, outcome: Outcome, index: Int, minute: Int) {
  require 0 <= index < night.trucks.size, 0 <= minute <= last_minute
  require are_made_on(outcome.outputs, outcome.lanes), outcome.lanes.size == night.shifts.size
  require every i, shift in night.shifts { outcome.lanes[i].keeps_up_with(shift) }

  spec is_full = has_whole_load(outcome.outputs, night.trucks, index, minute)
  claim if night.counters_fill(index, minute) { is_full }
  claim if is_full { night.counters_fill(index, last_minute) }
  claim if every i, shift in night.shifts { outcome.lanes[i].is_in_step_with(shift) } {
    is_full == night.counters_fill(index, minute)
  }

  prove every edition: Edition {
    made = existing(outcome.outputs, edition, minute)
    counted = on_counters(night.shifts, edition, minute)
    counted <= made <= on_counters(night.shifts, edition, last_minute)
      and if every i, shift in night.shifts { outcome.lanes[i].is_in_step_with(shift) } {
        made == counted
      }
  } by {
    compare_with_counters(night.shifts, outcome.lanes, edition, minute)
  }
}

proof fn compare_with_counters(shifts: [Shift], lanes: [Lane], edition: Edition, minute: Int) {
  require lanes.size == shifts.size, every i, shift in shifts { lanes[i].keeps_up_with(shift) }

  spec made = on_lanes(lanes, edition, minute)
  claim on_counters(shifts, edition, minute) <= made <= on_counters(shifts, edition, last_minute)
  claim if every i, shift in shifts { lanes[i].is_in_step_with(shift) } {
    made == on_counters(shifts, edition, minute)
  }

  if shifts.size > 0 {
    last = shifts.size - 1
    compare_with_counters(shifts[..last], lanes[..last], edition, minute)
    compare_runs(shifts[last].runs, lanes[last].timelines, edition, minute)
  }
}

proof fn compare_runs(runs: [Run], timelines: [Timeline], edition: Edition, minute: Int) {
  require timelines.size == runs.size, every i, run in runs { keeps_up_with(timelines[i], run) }

  spec made = timelines.sum(it => on_timeline(it, edition, minute))
  spec counted = runs.sum(run => on_counter(run, edition, minute))
  claim counted <= made <= runs.sum(run => on_counter(run, edition, last_minute))
  claim if every i, run in runs { is_in_step_with(timelines[i], run) } { made == counted }

  if runs.size > 0 {
    last = runs.size - 1
    compare_runs(runs[..last], timelines[..last], edition, minute)
    compare_run(runs[last], timelines[last], edition, minute)
  }
}

proof fn compare_run(run: Run, timeline: Timeline, edition: Edition, minute: Int) {
  require keeps_up_with(timeline, run)

  spec made = on_timeline(timeline, edition, minute)
  claim on_counter(run, edition, minute) <= made <= on_counter(run, edition, last_minute)
  claim if is_in_step_with(timeline, run) { made == on_counter(run, edition, minute) }

  prove every count in 0..=run.readings.size {
    so_far =
      timeline.stretches[..count].sum(it => if it.to <= minute * minute_ms { it.good } else { 0 })
    counted = run.readings[..max(0, min(minute - run.start, count))].sum(reading => reading.good)
    counted <= so_far <= run.readings[..count].sum(reading => reading.good)
      and (so_far == counted or not is_in_step_with(timeline, run))
  }
}

proof fn shifts_add_up(shifts: [Shift]) {
  claim shifts.flat_map(shift => shift.runs).sum(run => run.readings.size)
    == shifts.sum(shift => shift.end())

  if shifts.size > 0 {
    shifts_add_up(shifts[..shifts.size - 1])
    runs = shifts[shifts.size - 1].runs
    prove every count in 1..=runs.size {
      runs[..count].sum(run => run.readings.size) == runs[count - 1].end()
    }
  }
}
