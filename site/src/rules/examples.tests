// Small runs, trucks and nights for the tests. A run is on Comet, where a copy takes 60 ms, unless
// it's given another press.
import time
import ./activities { Cause }
import ./fixes { Fix, Place, removal }
import ./night { Night }
import ./plant { Edition, Press }
import ./records { Copies, Minute, Notice, Reading, Run, Shift, SlowCause, StopCause, WasteCause }
import ./trucks { Load, Truck }

pub fn standing(minutes: Size) -> List<Reading> { List.filled(minutes, Reading {}) }

pub fn flat_out(minutes: Size) -> List<Reading> {
  List.filled(minutes, Reading { speed: 1000, good: 1000 })
}

pub fn notice(cause: StopCause, from: Minute, to: Minute) -> Notice { Notice { cause, from, to } }

pub fn removing(removed: [Cause]) -> List<Fix> { removed.map(removal) }

pub fn all_of(cause: Cause, place: Place = :plant) -> Fix { Fix { cause, place, size: :all_of_it } }

pub fn half_of(cause: Cause, place: Place = :plant) -> Fix { Fix { cause, place, size: :half } }

pub fn run_of(
  readings: List<Reading>,
  notices: List<Notice> = [],
  start: Minute = 0,
  pages_due: Minute = 0,
  pages_in: Minute = 0,
  edition: Edition = :city,
  press: Press = :comet,
) -> Run {
  Run {
    press,
    edition,
    crew: :marsh,
    supplier: :kestrel,
    start,
    pages_due,
    pages_in,
    readings,
    notices,
  }
}

// A folder jam's notice is open throughout. The press spoils copies before its late pages are in,
// stands for a minute, runs up for a minute, and then prints.
pub fn jam_left_open() -> Run {
  readings = [
    Reading { speed: 250, spoiled: 250 },
    Reading { speed: 500 },
    Reading { speed: 500, spoiled: 400 },
    Reading { speed: 1000, good: 1000 },
  ]
  run_of(readings, notices: [notice(:folder_jam, 0, 4)], pages_in: 1)
}

pub fn truck_of(route: Str, due: Minute, loads: [(Edition, Copies)]) -> Truck {
  Truck { route, due, loads: loads.map(((edition, copies)) => Load { edition, copies }) }
}

// The presses are in the order of their first runs, and each does its own runs as they're listed.
pub fn night_of(runs: [Run], fleet: [Truck]) -> Night {
  presses = Set.of(runs.map(run => run.press)).keys()
  shifts = presses.map(press => Shift { press, runs: runs.filter(run => run.press == press) })
  Night(time.Date { year: 2027, month: 1, day: 8 }, shifts, fleet)
}

// For ten minutes, Atlas makes 1,200 City copies a minute and Comet 1,000 Sport copies.
pub fn north_and_south(sport_copies: Copies) -> Night {
  city = run_of(List.filled(10, Reading { speed: 1200, good: 1200 }), press: :atlas)
  north = truck_of("North", 2, [(:city, 6000)])
  south = truck_of("South", 4, [(:sport, sport_copies), (:city, 3600)])
  night_of([run_of(flat_out(10), edition: :sport), city], [north, south])
}

type Few = Int where 0 <= it <= 12
type Share = Int where 0 <= it <= 300

type MinuteSketch =
  | idle
  | busy(good: Share, spoiled: Share, missed: Share, slowed_by: SlowCause, spoiled_by: WasteCause)

// What a generated run is built from. Its times are close together, so that things overlap.
pub data Sketch {
  minutes: List<MinuteSketch>,
  notices: List<(StopCause, Few, Few)>,
  pages_due: Few,
  pages_in: Few,
}

pub fn Sketch.run(self, start: Minute = 0) -> Run {
  var readings = standing(@pages_in)
  for minute in @minutes[..min(@minutes.size, 40)] {
    readings.push(match minute {
      :idle => Reading {}
      :busy(good, spoiled, missed, slowed_by, spoiled_by) => Reading {
        speed: good + spoiled + missed,
        good,
        spoiled,
        slowed_by,
        spoiled_by,
      }
    })
  }

  run_of(
    readings + flat_out(1),
    notices: @notices.map(
      ((cause, from, more)) => notice(cause, start + from, start + from + more + 1)
    ),
    start: start,
    pages_due: start + @pages_due,
    pages_in: start + @pages_in,
  )
}
