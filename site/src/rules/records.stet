// What the plant writes down during a night. Nothing here has been turned into lost time yet.
import ./activities { Activity }
import ./plant { Crew, Edition, Press, Supplier }

// Whole minutes since the shift began, at 22:00.
pub type Minute = Int where 0 <= it <= last_minute

pub const last_minute = 24 * 60

pub type Copies = Int where 0 <= it <= 1_000_000

// Late pages aren't among these, since only the time that the pages came in says they were late.
pub type StopCause = Activity where it.step is :setup | :stops
pub type SlowCause = Activity where it.step == :slow
pub type WasteCause = Activity where it.step == :spoilage

// One minute of the speed record and of the copy counters. `speed` is what the press was set to, in
// copies a minute. The counters fall short of that when it halts too briefly for anyone to log.
pub data Reading {
  speed: Copies = 0,
  good: Copies = 0,
  spoiled: Copies = 0,
  slowed_by: SlowCause = :run_up,
  spoiled_by: WasteCause = :startup_waste,
} where good + spoiled <= speed

// Whether any copy came off the press, good or spoiled.
pub fn Reading.has_copies(self) -> Bool { @good > 0 or @spoiled > 0 }

pub table Reporter | label: Str {
  sensor           | "Press sensor"
  crew             | "Crew"
  mailroom         | "Mailroom"
}

// Someone's word that a press was standing, from the start of `from` to the start of `to`. Several
// people may report one stop, and one stop may run into another, so notices overlap.
pub data Notice { cause: StopCause, from: Minute, to: Minute, reporter: Reporter = :crew }
  where from < to

pub fn Notice.is_open(self, minute: Int) -> Bool {
  // The claims about stops all call this, so it's held to the notice's logged length.
  claim result == (0 <= minute - @from < @to - @from)

  @from <= minute < @to
}

// One edition's turn on a press. There's a reading for each minute, beginning at `start`.
pub data Run {
  press: Press,
  edition: Edition,
  crew: Crew,
  supplier: Supplier,
  start: Minute,
  pages_due: Minute,
  pages_in: Minute,
  readings: List<Reading>,
  notices: List<Notice>,
}
  where max(start, pages_in) < start + readings.size <= last_minute
    and readings.all(reading => reading.speed <= press.top_speed)
    and readings[..max(0, pages_in - start)].all(reading => reading.good == 0)

pub fn Run.end(self) -> Minute { @start + @readings.size }

pub fn Run.covers(self, minute: Int) -> Bool { @start <= minute < @end() }

pub fn Run.reading(self, minute: Int) -> Reading {
  require @covers(minute)

  @readings[minute - @start]
}

// A press is scheduled from the start of the shift until its last copy, with no gap between runs.
pub data Shift { press: Press, runs: List<Run> }
  where runs.all(run => run.press == press) and are_back_to_back(runs)

fn are_back_to_back(runs: [Run]) -> Bool {
  claim result == every i, run in runs {
    run.start == if i == 0 { 0 } else { runs[i - 1].end() }
  }

  var free_at = 0
  for run in runs {
    if run.start != free_at { return false }
    free_at = run.end()
  }

  true
}

pub spec fn Shift.end(self) -> Int {
  if @runs.is_empty() { 0 } else { @runs[@runs.size - 1].end() }
}
