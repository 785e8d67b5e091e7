// A made-up week at the plant. A seed always gives the same night.
import random
import time
import ../rules/night { Night }
import ../rules/plant { Crew, Press, Supplier }
import ../rules/records { Run, Shift }
import ./plan
import ./pressroom { Booking }

// These were picked to give a week of good and bad nights, ending with three late trucks.
const seeds = [103, 207, 303, 407, 505, 610, 2484]

pub fn make_up_week() -> List<Night> {
  List.filled_by(seeds.size, day => make_up_night(day, seeds[day]))
}

pub fn make_up_night(day: Int, seed: Int) -> Night {
  date = time.Date { year: 2027, month: 1, day: 2 + day }
  Night(date, Press.all.map(press => make_up_shift(press, day, seed)), plan.fleet)
}

// The crews move round from night to night, and each run's paper is whatever came to hand.
fn make_up_shift(press: Press, day: Int, seed: Int) -> Shift {
  crew = Crew.all[(day + Int(press)) % Crew.all.size]
  var runs = List<Run>()
  for job in plan.jobs.filter(it => it.press == press) {
    var rng = random.stream(seed, Int(job.edition))
    supplier = Supplier.all[rng.below(Supplier.all.size)]
    start = runs.last()?.end() else 0
    runs.push(pressroom.make_up_run(Booking { job, crew, supplier, start }, rng))
  }

  Shift { press, runs }
}
