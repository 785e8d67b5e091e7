// A whole night: every press's runs, and how its trucks fare as recorded or in a replay.
import time
import ./activities { Cause, causes }
import ./fixes { Fix, goes_as_far }
import ./ledger { Account }
import ./plant { Edition, Press }
import ./records { Minute, Run, last_minute }
import ./replay { Timeline, is_in_step_with, is_record_of, is_replay_of, keeps_up_with }
import ./tally { minute_ms }
import ./trucks {
  Batch, Output, Truck, Verdict, carried, existing, has_whole_load, is_verdict_on, printed,
}

part proofs/night

// A press is scheduled from the start of the shift until its last copy, with no gap between runs.
pub data Shift { press: Press, runs: List<Run> }
  where runs.all(run => run.press == press) and are_back_to_back(runs)

fn are_back_to_back(runs: [Run]) -> Bool {
  claim result == every i, run in runs {
    run.start == if i == 0 { 0 } else { runs[i - 1].end() }
  }

  var free_at = 0
  for run in runs {
    if run.start != free_at { return false }
    free_at = run.end()
  }

  true
}

// `date` is that of the evening on which the shift began.
pub type Night {
  pub readonly date: time.Date,
  pub readonly shifts: List<Shift>,
  pub readonly trucks: List<Truck>,
} where have_own_presses(shifts)
  // Trucks are loaded as they're listed here, so none is loaded ahead of one that's due sooner.
  claim every later in 0..@trucks.size {
    every earlier in 0..later { @trucks[earlier].due <= @trucks[later].due }
  }

// If a press had two shifts, its minutes would be counted twice.
fn have_own_presses(shifts: [Shift]) -> Bool {
  shifts.all(shift => shifts.count(other => other.press == shift.press) == 1)
}

// Trucks that are due in the same minute keep the order that they have in `fleet`.
pub fn Night.new(date: time.Date, take shifts: List<Shift>, fleet: [Truck]) -> Night {
  claim result.date == date and result.shifts == shifts
  claim is_permutation(result.trucks, fleet)

  Night { date, shifts, trucks: fleet.sorted_by(truck => truck.due) }
}

pub fn Night.runs(self) -> List<Run> { @shifts.flat_map(shift => shift.runs) }

pub fn Night.accounts(self) -> List<Account> {
  // Every run has its own account.
  spec runs = @shifts.flat_map(shift => shift.runs)
  claim result.size == runs.size and every i, run in runs { result[i].is_for(run) }

  // Between them they cover each press from the start of the shift until its last run ends.
  claim result.sum(account => account.scheduled) == @shifts.sum(shift => shift.end())

  accounts = @runs().map(run => Account(run))
  prove accounts.sum(account => account.scheduled) == runs.sum(run => run.readings.size)
  proof shifts_add_up(@shifts)
  accounts
}

spec fn Shift.end(self) -> Int {
  if @runs.is_empty() { 0 } else { @runs[@runs.size - 1].end() }
}

pub data Lane { key press: Press, timelines: List<Timeline> }

// A press that's `losing` has the cause that's costing it most.
pub type Doing = waiting | losing(Cause) | printing

// What the press is doing at the start of a minute. It's none once the press has finished.
pub fn Lane.doing_at(self, minute: Int) -> Doing? {
  now = minute * minute_ms
  timeline = try @timelines.first_where(it => now < it.to)
  if now < timeline.pages_at { return some(:waiting) }
  stretch = try timeline.stretches.first_where(it => now < it.to)
  worst = try causes.max_by(cause => stretch.spent.of(cause))
  if stretch.spent.of(worst) > 0 { some(:losing(worst)) } else { some(:printing) }
}

// `ready` and `verdicts` have an item for each of the night's trucks.
pub data Outcome {
  lanes: List<Lane>,
  outputs: List<Output>,
  ready: List<Minute?>,
  verdicts: List<Verdict>,
}

pub fn Outcome.late_count(self) -> Int {
  claim result == @verdicts.count(verdict => verdict is :late(_) | :never_filled)

  @verdicts.count(verdict => verdict is not :on_time(_))
}

// The trucks' minutes of lateness, added up. One that's never filled adds none, in any replay.
pub fn Outcome.lateness(self) -> Int { @verdicts.sum(verdict => verdict.minutes_late()) }

spec fn Outcome.is_ready_by(self, index: Int, minute: Int) -> Bool {
  @ready.get(index) is some(some(first)) and first <= minute
}

// The good copies of an edition that the counters show when a minute begins.
spec fn on_counters(shifts: [Shift], edition: Edition, minute: Int) -> Int {
  shifts.sum(shift => shift.runs.sum(run => on_counter(run, edition, minute)))
}

spec fn on_counter(run: Run, edition: Edition, minute: Int) -> Int {
  if run.edition != edition { return 0 }
  run.readings[..max(0, min(minute, run.end()) - run.start)].sum(reading => reading.good)
}

// By this minute, the counters show good copies enough for a truck and all those ahead of it.
spec fn Night.counters_fill(self, index: Int, minute: Int) -> Bool {
  require 0 <= index < @trucks.size

  every load in @trucks[index].loads {
    load.copies == 0
      or on_counters(@shifts, load.edition, minute)
        >= @trucks[..index + 1].sum(it => carried(it, load.edition))
  }
}

// The good copies of an edition whose stretches have ended when a minute begins.
pub spec fn on_lanes(lanes: [Lane], edition: Edition, minute: Int) -> Int {
  lanes.sum(lane => lane.timelines.sum(timeline => on_timeline(timeline, edition, minute)))
}

pub spec fn on_timeline(timeline: Timeline, edition: Edition, minute: Int) -> Int {
  if timeline.edition != edition { return 0 }
  timeline.stretches.sum(it => if it.to <= minute * minute_ms { it.good } else { 0 })
}

spec fn are_made_on(outputs: [Output], lanes: [Lane]) -> Bool {
  every edition: Edition {
    every minute in 0..=last_minute {
      existing(outputs, edition, minute) == on_lanes(lanes, edition, minute)
    }
  }
}

// The trucks are loaded with just the good copies on the lanes, and each is ready, and judged, at
// the first minute when it has its whole load.
pub spec fn Outcome.loads_truly(self, fleet: [Truck]) -> Bool {
  @ready.size == fleet.size
    and @verdicts.size == fleet.size
    and are_made_on(@outputs, @lanes)
    and every index, truck in fleet {
      is_verdict_on(@verdicts[index], truck, @ready[index]) and every minute in 0..=last_minute {
        @is_ready_by(index, minute) == has_whole_load(@outputs, fleet, index, minute)
      }
    }
}

pub fn Night.as_recorded(self) -> Outcome {
  claim result.loads_truly(@trucks)

  // A truck is ready at the first minute when the counters show good copies for its whole load.
  claim every index in 0..@trucks.size {
    every minute in 0..=last_minute {
      result.is_ready_by(index, minute) == @counters_fill(index, minute)
    }
  }

  outcome = outcome_of(@shifts.map(record_shift), @trucks)
  proof compare_trucks(self, outcome, true)
  outcome
}

spec fn Lane.records(self, shift: Shift) -> Bool {
  @press == shift.press
    and @timelines.size == shift.runs.size
    and every i, run in shift.runs { is_record_of(@timelines[i], run) }
}

fn record_shift(shift: Shift) -> Lane {
  claim result.records(shift)

  Lane { press: shift.press, timelines: shift.runs.map(replay.as_recorded) }
}

pub fn Night.with_fixes(self, fixes: [Fix]) -> Outcome {
  claim are_replays_of(result.lanes, @shifts, fixes) and result.loads_truly(@trucks)

  // No truck is ready later than it really was.
  claim every index in 0..@trucks.size {
    every minute in 0..=last_minute {
      if @counters_fill(index, minute) { result.is_ready_by(index, minute) }
    }
  }

  // With nothing fixed, none is ready sooner either.
  claim if fixes.is_empty() {
    every index in 0..@trucks.size {
      every minute in 0..=last_minute {
        result.is_ready_by(index, minute) == @counters_fill(index, minute)
      }
    }
  }

  // Nor does any run begin sooner.
  claim if fixes.is_empty() {
    every at, shift in @shifts { result.lanes[at].begins_with(shift) }
  }

  // No replay fills a truck whose copies were never printed.
  claim every index in 0..@trucks.size {
    result.ready[index] is none or @counters_fill(index, last_minute)
  }

  outcome = outcome_of(@shifts.map(shift => replay_shift(shift, fixes)), @trucks)
  proof compare_trucks(self, outcome, fixes.is_empty())
  outcome
}

spec fn are_replays_of(lanes: [Lane], shifts: [Shift], fixes: [Fix]) -> Bool {
  lanes.size == shifts.size and every i, shift in shifts { lanes[i].replays(shift, fixes) }
}

// A press's first run is replayed from the start of the shift, and each other from when the replay
// of the one before it ends.
spec fn Lane.replays(self, shift: Shift, fixes: [Fix]) -> Bool {
  @press == shift.press and @timelines.size == shift.runs.size and every i, run in shift.runs {
    is_replay_of(@timelines[i], run, if i == 0 { 0 } else { @timelines[i - 1].to }, fixes)
  }
}

spec fn Lane.keeps_up_with(self, shift: Shift) -> Bool {
  @timelines.size == shift.runs.size
    and every i, run in shift.runs { keeps_up_with(@timelines[i], run) }
}

spec fn Lane.is_in_step_with(self, shift: Shift) -> Bool {
  @timelines.size == shift.runs.size
    and every i, run in shift.runs { is_in_step_with(@timelines[i], run) }
}

spec fn Lane.begins_with(self, shift: Shift) -> Bool {
  @timelines.size == shift.runs.size
    and every i, run in shift.runs { @timelines[i].from == run.start * minute_ms }
}

// Time that's won on one edition lets the next one on that press begin sooner.
fn replay_shift(shift: Shift, fixes: [Fix]) -> Lane {
  claim result.replays(shift, fixes) and result.keeps_up_with(shift)
  claim if fixes.is_empty() { result.is_in_step_with(shift) and result.begins_with(shift) }

  var timelines = List<Timeline>()
  for at, run in shift.runs {
    invariant if fixes.is_empty() {
      every i in 0..at {
        timelines[i].to == shift.runs[i].end() * minute_ms
          and is_in_step_with(timelines[i], shift.runs[i])
      }
    }

    free_at = timelines.last()?.to else 0
    timelines.push(replay.replay(run, free_at, fixes))
  }

  Lane { press: shift.press, timelines }
}

fn outcome_of(take lanes: List<Lane>, fleet: [Truck]) -> Outcome {
  claim result.lanes == lanes and result.loads_truly(fleet)

  outputs = outputs_of(lanes)
  ready = List.filled_by(fleet.size, index => trucks.ready_at(outputs, fleet, index))
  verdicts = List.filled_by(fleet.size, index => fleet[index].verdict(ready[index]))
  Outcome { lanes, outputs, ready, verdicts }
}

fn outputs_of(lanes: [Lane]) -> List<Output> {
  claim are_made_on(result, lanes)

  var outputs = List<Output>()
  for at, lane in lanes {
    invariant are_made_on(outputs, lanes[..at])

    for done, timeline in lane.timelines {
      invariant every edition: Edition {
        every minute in 0..=last_minute {
          existing(outputs, edition, minute)
            == on_lanes(lanes[..at], edition, minute)
              + lane.timelines[..done].sum(it => on_timeline(it, edition, minute))
        }
      }

      outputs.push(output_of(timeline))
    }
  }

  outputs
}

// Only good copies go to the dock, and they're counted there at the next whole minute.
fn output_of(timeline: Timeline) -> Output {
  claim result.edition == timeline.edition and result.batches.size == timeline.stretches.size
  claim every i, batch in result.batches {
    batch.copies == timeline.stretches[i].good
      and 0 <= batch.minute * minute_ms - timeline.stretches[i].to < minute_ms
  }

  claim every edition: Edition {
    every minute in 0..=last_minute {
      existing([result], edition, minute) == on_timeline(timeline, edition, minute)
    }
  }

  batches = timeline.stretches.map(stretch => {
    Batch { minute: stretch.to.ceil_div(minute_ms), copies: stretch.good }
  })

  Output { edition: timeline.edition, batches }
}

// Adding or enlarging fixes never makes a truck later.
pub proof fn fixing_more_delays_no_truck(night: Night, fewer: [Fix], more: [Fix]) {
  require goes_as_far(more, fewer)

  spec slower = night.with_fixes(fewer)
  spec faster = night.with_fixes(more)
  claim every index, ready in slower.ready {
    if ready is some(minute) { faster.is_ready_by(index, minute) }
  }

  prove every edition: Edition {
    every minute in 0..=last_minute {
      on_lanes(slower.lanes, edition, minute) <= on_lanes(faster.lanes, edition, minute)
    }
  } by {
    compare_replays(night.shifts, fewer, slower.lanes, more, faster.lanes, edition, minute)
  }

  prove every index in 0..night.trucks.size {
    every minute in 0..=last_minute {
      not has_whole_load(slower.outputs, night.trucks, index, minute)
        or has_whole_load(faster.outputs, night.trucks, index, minute)
    }
  }
}

// How a truck fares in a replay, compared with the real night.
pub type Fate = on_time | saved | late

pub fn fates(recorded: Outcome, replayed: Outcome) -> List<Fate> {
  require replayed.verdicts.size == recorded.verdicts.size
  claim result.size == recorded.verdicts.size

  // A truck is only saved if it was late, and is late just if the replay has it late.
  claim every i, its_fate in result {
    (was_on_time, is_on_time) =
      (recorded.verdicts[i] is :on_time(_), replayed.verdicts[i] is :on_time(_))
    (its_fate == :saved) == (is_on_time and not was_on_time)
      and (its_fate == :late) == not is_on_time
  }

  List.filled_by(
    recorded.verdicts.size,
    index => fate(recorded.verdicts[index], replayed.verdicts[index]),
  )
}

table fate(recorded: Verdict, replayed: Verdict) -> Fate {
  :on_time(_) | :on_time(_) => :on_time
  _           | :on_time(_) => :saved
  _           | _           => :late
}

pub fn Night.routes_with(self, all_fates: [Fate], wanted: Fate) -> List<Text> {
  var routes = List<Text>()
  for index, truck in @trucks {
    if all_fates[index] == wanted { routes.push(truck.route) }
  }

  routes
}
