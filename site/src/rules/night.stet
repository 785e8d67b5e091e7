// A whole night: its shifts and its trucks, and how it turns out as recorded or with fixes.
import time
import ./fixes { Fix, goes_as_far }
import ./lanes {
  Lane, are_replays_of, compare_replays, on_lanes, on_timeline, record_shift, replay_shift,
}
import ./ledger { Account }
import ./loading { Outcome, are_made_on, outcome_of }
import ./plant { Edition }
import ./records { Run, Shift, last_minute }
import ./replay { Timeline, is_in_step_with, keeps_up_with }
import ./tally { minute_ms }
import ./trucks { Truck, carried, existing, has_whole_load }

part proofs/night

// `date` is that of the evening on which the shift began.
pub type Night {
  pub readonly date: time.Date,
  pub readonly shifts: List<Shift>,
  pub readonly trucks: List<Truck>,
} where have_own_presses(shifts)
  // Trucks are loaded as they're listed here, so none is loaded ahead of one that's due sooner.
  claim every later in 0..@trucks.size {
    every earlier in 0..later { @trucks[earlier].due <= @trucks[later].due }
  }

// If a press had two shifts, its minutes would be counted twice.
fn have_own_presses(shifts: [Shift]) -> Bool {
  shifts.all(shift => shifts.count(other => other.press == shift.press) == 1)
}

// Trucks that are due in the same minute keep the order that they have in `fleet`.
pub fn Night.new(date: time.Date, take shifts: List<Shift>, fleet: [Truck]) -> Night {
  claim result.date == date and result.shifts == shifts
  claim is_permutation(result.trucks, fleet)

  Night { date, shifts, trucks: fleet.sorted_by(truck => truck.due) }
}

pub fn Night.runs(self) -> List<Run> { @shifts.flat_map(shift => shift.runs) }

pub fn Night.accounts(self) -> List<Account> {
  // Every run has its own account.
  spec runs = @shifts.flat_map(shift => shift.runs)
  claim result.size == runs.size and every i, run in runs { result[i].is_for(run) }

  // Between them they cover each press from the start of the shift until its last run ends.
  claim result.sum(account => account.scheduled) == @shifts.sum(shift => shift.end())

  accounts = @runs().map(run => Account(run))
  prove accounts.sum(account => account.scheduled) == runs.sum(run => run.readings.size)
  proof shifts_add_up(@shifts)
  accounts
}

// The good copies of an edition that the counters show when a minute begins.
spec fn on_counters(shifts: [Shift], edition: Edition, minute: Int) -> Int {
  shifts.sum(shift => shift.runs.sum(run => on_counter(run, edition, minute)))
}

spec fn on_counter(run: Run, edition: Edition, minute: Int) -> Int {
  if run.edition != edition { return 0 }
  run.readings[..max(0, min(minute, run.end()) - run.start)].sum(reading => reading.good)
}

// By this minute, the counters show good copies enough for a truck and all those ahead of it.
spec fn Night.counters_fill(self, index: Int, minute: Int) -> Bool {
  require 0 <= index < @trucks.size

  every load in @trucks[index].loads {
    load.copies == 0
      or on_counters(@shifts, load.edition, minute)
        >= @trucks[..index + 1].sum(it => carried(it, load.edition))
  }
}

pub fn Night.as_recorded(self) -> Outcome {
  claim result.loads_truly(@trucks)

  // A truck is ready at the first minute when the counters show good copies for its whole load.
  claim every index in 0..@trucks.size {
    every minute in 0..=last_minute {
      result.is_ready_by(index, minute) == @counters_fill(index, minute)
    }
  }

  outcome = outcome_of(@shifts.map(record_shift), @trucks)
  proof compare_trucks(self, outcome, true)
  outcome
}

pub fn Night.with_fixes(self, fixes: [Fix]) -> Outcome {
  claim are_replays_of(result.lanes, @shifts, fixes) and result.loads_truly(@trucks)

  // No truck is ready later than it really was.
  claim every index in 0..@trucks.size {
    every minute in 0..=last_minute {
      if @counters_fill(index, minute) { result.is_ready_by(index, minute) }
    }
  }

  // With nothing fixed, none is ready sooner either.
  claim if fixes.is_empty() {
    every index in 0..@trucks.size {
      every minute in 0..=last_minute {
        result.is_ready_by(index, minute) == @counters_fill(index, minute)
      }
    }
  }

  // Nor does any run begin sooner.
  claim if fixes.is_empty() {
    every at, shift in @shifts { result.lanes[at].begins_with(shift) }
  }

  // No replay fills a truck whose copies were never printed.
  claim every index in 0..@trucks.size {
    result.ready[index] is none or @counters_fill(index, last_minute)
  }

  outcome = outcome_of(@shifts.map(shift => replay_shift(shift, fixes)), @trucks)
  proof compare_trucks(self, outcome, fixes.is_empty())
  outcome
}

// Adding or enlarging fixes never makes a truck later.
pub proof fn fixing_more_delays_no_truck(night: Night, fewer: [Fix], more: [Fix]) {
  require goes_as_far(more, fewer)

  spec slower = night.with_fixes(fewer)
  spec faster = night.with_fixes(more)
  claim every index, ready in slower.ready {
    if ready is some(minute) { faster.is_ready_by(index, minute) }
  }

  prove every edition: Edition {
    every minute in 0..=last_minute {
      on_lanes(slower.lanes, edition, minute) <= on_lanes(faster.lanes, edition, minute)
    }
  } by {
    compare_replays(night.shifts, fewer, slower.lanes, more, faster.lanes, edition, minute)
  }

  prove every index in 0..night.trucks.size {
    every minute in 0..=last_minute {
      not has_whole_load(slower.outputs, night.trucks, index, minute)
        or has_whole_load(faster.outputs, night.trucks, index, minute)
    }
  }
}
