// Works figures out from the raw records in a plain way, sharing no code with the rules, so that
// the page tests have something to hold the page to.
import ./rules/activities { Step }
import ./rules/records { Run }
import ./sample/week { make_up_week }

pub fn friday_runs() -> List<Run> { make_up_week()[6].runs() }

pub fn minutes(runs: [Run], step: Step) -> F64 {
  var sum = 0.0
  for run in runs {
    for i in 0..run.readings.size { sum += share_of_minute(run, i, step) }
  }

  sum
}

fn share_of_minute(run: Run, i: Int, step: Step) -> F64 {
  (now, reading) = (run.start + i, run.readings[i])
  if now < run.pages_in { return F64(Int(step == :waiting)) }
  open = run.notices.filter(notice => notice.from <= now < notice.to)
  if reading.good == 0 and open.min_by(notice => notice.from) is some(first) {
    return F64(Int(first.cause.step == step))
  }

  if reading.speed == 0 { return F64(Int(step == :stops)) }

  copies = match step {
    :good => reading.good
    :spoilage => reading.spoiled
    :slow => run.press.top_speed - reading.speed
    :stops => reading.speed - reading.good - reading.spoiled
    else => 0
  }

  F64(copies) / F64(run.press.top_speed)
}

// The page rounds each run's step to a whole minute, so it may be out by less than that for each.
pub fn agrees(shown: Str, runs: [Run], step: Step) -> Bool {
  (F64(number(shown)) - minutes(runs, step)).abs() < F64(max(runs.size, 1))
}

pub fn number(shown: Str) -> Int {
  shown.replace(",", "").to_int() else panic("That isn't a number.")
}
