// Works figures out from the raw records in a plain way, sharing no code with the rules, so that
// the page tests have something to hold the page to.
import ./rules/activities { Cause, Step }
import ./rules/fixes { Fix }
import ./rules/night { Night }
import ./rules/plant { Edition, Press }
import ./rules/records { Run }

pub fn minutes(runs: [Run], step: Step) -> F64 {
  var sum = 0.0
  for run in runs {
    for i in 0..run.readings.size { sum += share_of_minute(run, i, step) }
  }

  sum
}

fn share_of_minute(run: Run, i: Int, step: Step) -> F64 {
  (now, reading) = (run.start + i, run.readings[i])
  if now < run.pages_in { return F64(Int(step == :waiting)) }
  open = run.notices.filter(notice => notice.from <= now < notice.to)
  if reading.good + reading.spoiled == 0 and open.min_by(notice => notice.from) is some(first) {
    return F64(Int(first.cause.step == step))
  }

  if reading.speed == 0 { return F64(Int(step == :stops)) }

  copies = match step {
    :good => reading.good
    :spoilage => reading.spoiled
    :slow => run.press.top_speed - reading.speed
    :stops => reading.speed - reading.good - reading.spoiled
    else => 0
  }

  F64(copies) / F64(run.press.top_speed)
}

// Some good copies, and the millisecond at which they're finished.
data Bundle { press: Press, edition: Edition, copies: Int, done_at: Int }

// What the fixes leave of a cause's milliseconds in a run.
fn left(ms: Int, cause: Cause, run: Run, fixes: [Fix]) -> Int {
  names = ["Whole plant", run.press.label, run.edition.label, run.crew.label, run.supplier.label]
  var least = ms
  for fix in fixes {
    if fix.cause != cause or not names.has(fix.place.label()) { continue }
    least = min(least, if fix.size == :half { ms.ceil_div(2) } else { 0 })
  }

  least
}

fn pages_come(run: Run, fixes: [Fix]) -> Int {
  delay = max(0, run.pages_in - run.pages_due) * 60_000
  run.pages_in * 60_000 - delay + left(delay, :late_pages, run, fixes)
}

// Runs each press again, with a stopwatch.
fn bundles_with(night: Night, fixes: [Fix]) -> List<Bundle> {
  var bundles = List<Bundle>()
  for shift in night.shifts {
    var clock = 0
    for run in shift.runs {
      pages = pages_come(run, fixes)
      for i, reading in run.readings {
        if run.start + i >= run.pages_in { clock = max(clock, pages) }
        clock += ms_left(run, i, fixes)
        bundles.push(Bundle {
          press: run.press,
          edition: run.edition,
          copies: reading.good,
          done_at: clock,
        })
      }
    }
  }

  bundles.sorted_by(bundle => bundle.done_at)
}

// What's left of a minute.
fn ms_left(run: Run, i: Int, fixes: [Fix]) -> Int {
  (now, reading, top) = (run.start + i, run.readings[i], run.press.top_speed)
  open = run.notices.filter(notice => notice.from <= now < notice.to)
  is_stopped = reading.good + reading.spoiled == 0 and not open.is_empty()
  if now < run.pages_in or is_stopped {
    return open.map(notice => left(60_000, notice.cause, run, fixes)).max() else 0
  }

  if reading.speed == 0 { return left(60_000, :unlogged, run, fixes) }

  copy_ms = 60_000 / top
  reading.good * copy_ms
    + left((top - reading.speed) * copy_ms, reading.slowed_by, run, fixes)
    + left(reading.spoiled * copy_ms, reading.spoiled_by, run, fixes)
    + left((reading.speed - reading.good - reading.spoiled) * copy_ms, :unlogged, run, fixes)
}

// The copies of an edition that came after a truck was due, and when and from where the last came.
pub data Missing { edition: Edition, copies: Int, minute: Int, press: Press }

// `delay` is negative if the truck is early.
pub data Loaded { route: Text, delay: Int, missing: List<Missing> }

// Hands the bundles to the trucks, one truck after another.
pub fn loaded(night: Night, fixes: [Fix]) -> List<Loaded> {
  var stack = bundles_with(night, fixes), found = List<Loaded>()
  for truck in night.trucks.sorted_by(it => it.due) {
    var full_at = 0, missing = Map<Edition, Missing>()
    for load in truck.loads {
      var room: Int = load.copies
      for edit bundle in stack {
        taken = if bundle.edition == load.edition { min(room, bundle.copies) } else { 0 }
        if taken == 0 { continue }
        minute = bundle.done_at.ceil_div(60_000)
        full_at = max(full_at, minute)
        if minute > truck.due {
          copies = taken + (missing.get(load.edition)?.copies else 0)
          missing[load.edition] = Missing {
            edition: load.edition,
            copies,
            minute,
            press: bundle.press,
          }
        }

        bundle.copies -= taken
        room -= taken
      }

      expect room == 0
    }

    in_bar_order = Edition.all.filter_map(edition => missing.get(edition))
    found.push(Loaded {
      route: truck.route,
      delay: full_at - truck.due,
      missing: in_bar_order.sorted_by(it => -it.minute),
    })
  }

  found
}

// The routes of the trucks that are late.
pub fn late_routes(trucks: [Loaded]) -> List<Text> {
  trucks.filter(truck => truck.delay > 0).map(truck => truck.route)
}

// The minutes by which one truck is late, which are negative if it's early.
pub fn delay_of(route: Str, trucks: [Loaded]) -> Int {
  trucks.first_where(truck => truck.route == route)?.delay else panic("There's no such truck.")
}

// The press that held up a truck, and how many of its minutes go to that press and to late pages.
pub data Blamed { press: Press?, press_minutes: Int, pages_minutes: Int }

pub fn blamed(night: Night, fixes: [Fix]) -> List<Blamed> {
  really = loaded(night, fixes)
  pages_on_time =
    loaded(night, fixes + [Fix { cause: :late_pages, place: :plant, size: :all_of_it }])
  List.filled_by(really.size, i => {
    still_late = max(0, pages_on_time[i].delay)
    Blamed {
      press: pages_on_time[i].missing.first()?.press,
      press_minutes: still_late,
      pages_minutes: max(0, really[i].delay) - still_late,
    }
  })
}

// Each press that waits for pages which it really had from the start, with a wash-up still to do.
pub fn idle_waits(night: Night, fixes: [Fix]) -> List<(Press, Edition)> {
  bundles = bundles_with(night, fixes)
  var idle = List<(Press, Edition)>()
  for edition in Edition.all {
    for run in night.runs().filter(it => it.edition == edition and it.pages_in <= it.start) {
      // A press has a bundle for each recorded minute.
      earlier = bundles.filter(it => it.press == run.press)[..run.start]
      waits = (earlier.last()?.done_at else 0) < pages_come(run, fixes)
      if waits and left(60_000, :wash_up, run, fixes) > 0 { idle.push((run.press, edition)) }
    }
  }

  idle
}

// The page rounds each run's step to a whole minute, so it may be out by less than that for each.
pub fn agrees(shown: Str, runs: [Run], step: Step) -> Bool {
  (F64(number(shown)) - minutes(runs, step)).abs() < F64(max(runs.size, 1))
}

pub fn number(shown: Str) -> Int {
  shown.replace(",", "").to_int() else panic("That isn't a number.")
}
