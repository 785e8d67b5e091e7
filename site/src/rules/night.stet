// A whole night: every press's runs, and how its trucks fare as recorded or in a replay.
import time
import ./activities { Cause, causes }
import ./ledger { Account }
import ./plant { Press }
import ./records { Minute, Run }
import ./replay { Timeline }
import ./tally { minute_ms }
import ./trucks { Batch, Output, Truck, Verdict }

// A press is scheduled from the start of the shift until its last copy, with no gap between runs.
pub data Shift { press: Press, runs: List<Run> }
  where runs.all(run => run.press == press) and are_back_to_back(runs)

fn are_back_to_back(runs: [Run]) -> Bool {
  var free_at = 0
  for run in runs {
    if run.start != free_at { return false }
    free_at = run.end()
  }

  true
}

// `date` is that of the evening on which the shift began.
pub type Night {
  pub readonly date: time.Date,
  pub readonly shifts: List<Shift>,
  pub readonly trucks: List<Truck>,
}
  // Trucks are loaded as they're listed here, so none is loaded ahead of one that's due sooner.
  claim every later in 0..@trucks.size {
    every earlier in 0..later { @trucks[earlier].due <= @trucks[later].due }
  }

// Trucks that are due in the same minute keep the order that they have in `fleet`.
pub fn Night.new(date: time.Date, take shifts: List<Shift>, fleet: [Truck]) -> Night {
  claim result.date == date and result.shifts == shifts
  claim is_permutation(result.trucks, fleet)

  Night { date, shifts, trucks: fleet.sorted_by(truck => truck.due) }
}

pub fn Night.runs(self) -> List<Run> { @shifts.flat_map(shift => shift.runs) }

pub fn Night.accounts(self) -> List<Account> { @runs().map(run => Account(run)) }

pub data Lane { key press: Press, timelines: List<Timeline> }

// A press that's `losing` has the cause that's costing it most.
pub type Doing = waiting | losing(Cause) | printing

// What the press is doing at the start of a minute. It's none once the press has finished.
pub fn Lane.doing_at(self, minute: Int) -> Doing? {
  now = minute * minute_ms
  timeline = try @timelines.first_where(it => now < it.to)
  if now < timeline.pages_at { return some(:waiting) }
  stretch = try timeline.stretches.first_where(it => now < it.to)
  worst = try causes.max_by(cause => stretch.spent.of(cause))
  if stretch.spent.of(worst) > 0 { some(:losing(worst)) } else { some(:printing) }
}

// `ready` and `verdicts` have an item for each of the night's trucks.
pub data Outcome {
  lanes: List<Lane>,
  outputs: List<Output>,
  ready: List<Minute?>,
  verdicts: List<Verdict>,
}

pub fn Outcome.late_count(self) -> Int { @verdicts.count(verdict => verdict is not :on_time(_)) }

pub fn Night.as_recorded(self) -> Outcome {
  lanes =
    @shifts.map(shift => Lane { press: shift.press, timelines: shift.runs.map(replay.as_recorded) })
  outcome_of(lanes, @trucks)
}

pub fn Night.without(self, removed: [Cause]) -> Outcome {
  outcome_of(@shifts.map(shift => replay_shift(shift, removed)), @trucks)
}

// Time that's won on one edition lets the next one on that press begin sooner.
fn replay_shift(shift: Shift, removed: [Cause]) -> Lane {
  var timelines = List<Timeline>()
  for run in shift.runs {
    free_at = timelines.last()?.to else 0
    timelines.push(replay.replay(run, free_at, removed))
  }

  Lane { press: shift.press, timelines }
}

fn outcome_of(take lanes: List<Lane>, fleet: [Truck]) -> Outcome {
  outputs = lanes.flat_map(lane => lane.timelines.map(output_of))
  ready = List.filled_by(fleet.size, index => trucks.ready_at(outputs, fleet, index))
  verdicts = List.filled_by(fleet.size, index => fleet[index].verdict(ready[index]))
  Outcome { lanes, outputs, ready, verdicts }
}

// Only good copies go to the dock, and they're counted there at the next whole minute.
fn output_of(timeline: Timeline) -> Output {
  claim result.edition == timeline.edition and result.batches.size == timeline.stretches.size
  claim every i, batch in result.batches {
    batch.copies == timeline.stretches[i].good
      and 0 <= batch.minute * minute_ms - timeline.stretches[i].to < minute_ms
  }

  batches = timeline.stretches.map(stretch => {
    Batch { minute: stretch.to.ceil_div(minute_ms), copies: stretch.good }
  })

  Output { edition: timeline.edition, batches }
}

// How a truck fares in a replay, compared with the real night.
pub type Fate = on_time | saved | late

pub fn fates(recorded: Outcome, replayed: Outcome) -> List<Fate> {
  List.filled_by(
    recorded.verdicts.size,
    index => fate(recorded.verdicts[index], replayed.verdicts[index]),
  )
}

table fate(recorded: Verdict, replayed: Verdict) -> Fate {
  :on_time(_) | :on_time(_) => :on_time
  _           | :on_time(_) => :saved
  _           | _           => :late
}

pub fn Night.routes_with(self, all_fates: [Fate], wanted: Fate) -> List<Text> {
  var routes = List<Text>()
  for index, truck in @trucks {
    if all_fates[index] == wanted { routes.push(truck.route) }
  }

  routes
}
