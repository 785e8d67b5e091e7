import ./activities { Activity, Step }
import ./fixes { Cuts }

// Time is divided in milliseconds, since a copy takes a whole number of them on every press.
pub const minute_ms = 60_000

const activity_count = 16

// An amount of time for each activity. It's in milliseconds until `in_minutes` rounds it.
pub type Tally { amounts: List<Size> } where amounts.size == activity_count

pub fn Tally.new() -> Tally {
  claim result.total() == 0
  claim every activity: Activity { result.of(activity) == 0 }

  Tally { amounts: List.filled(activity_count, 0) }
}

// A tally in which all the time went to one activity.
pub fn Tally.only(activity: Activity, amount: Size) -> Tally {
  claim result.total() == amount
  claim every other: Activity {
    result.of(other) == if other == activity { amount } else { 0 }
  }

  var tally = Tally()
  tally.add(activity, amount)
  tally
}

pub fn Tally.of(self, activity: Activity) -> Size { @amounts[Int(activity)] }

pub fn Tally.of_step(self, step: Step) -> Int {
  Activity.all.sum(activity => if activity.step == step { @of(activity) } else { 0 })
}

// The whole wait for pages, whether or not they were late.
pub fn Tally.waiting(self) -> Int { @of(:pages_not_due) + @of(:late_pages) }

pub fn Tally.total(self) -> Int { @amounts.sum() }

pub fn Tally.add(edit self, activity: Activity, amount: Size) {
  claim @total() == old @total() + amount
  claim every other: Activity {
    @of(other) == old @of(other) + if other == activity { amount } else { 0 }
  }

  @amounts[Int(activity)] += amount
}

pub fn Tally.plus(self, other: Tally) -> Tally {
  claim result.total() == @total() + other.total()
  claim every activity: Activity { result.of(activity) == @of(activity) + other.of(activity) }

  Tally { amounts: List.filled_by(activity_count, i => @amounts[i] + other.amounts[i]) }
}

// The same tally with no time for the removed causes, and half, rounded up, for the halved ones.
pub fn Tally.with_cuts(self, cuts: Cuts) -> Tally {
  claim every activity: Activity {
    result.of(activity)
      == if cuts.removed.any(cause => cause == activity) {
        0
      } else if cuts.halved.any(cause => cause == activity) {
        (@of(activity) + 1) / 2
      } else {
        @of(activity)
      }
  }

  claim result.total() <= @total()
  claim if cuts.removed.is_empty() and cuts.halved.is_empty() { result.total() == @total() }

  var kept = self
  for cause in cuts.halved { kept.amounts[Int(cause)] = (@of(cause) + 1) / 2 }
  for cause in cuts.removed { kept.amounts[Int(cause)] = 0 }
  kept
}

// Rounds milliseconds to minutes. What one activity gains or loses by rounding is carried on to the
// next, so the rounded figures still add up.
pub fn Tally.in_minutes(self) -> Tally {
  claim result.total() == (@total() + minute_ms / 2) / minute_ms
  claim every activity: Activity {
    (result.of(activity) * minute_ms - @of(activity)).abs() < minute_ms
  }

  claim every step: Step {
    (result.of_step(step) * minute_ms - @of_step(step)).abs() < minute_ms
  }

  var minutes = List<Size>(), carried = minute_ms / 2
  for index, amount in @amounts {
    // Less than a minute is ever carried, which is why no figure moves by a whole one.
    invariant 0 <= carried < minute_ms
    invariant minutes.sum() * minute_ms + carried == @amounts[..index].sum() + minute_ms / 2
    invariant every count in 0..=index {
      0 <= @amounts[..count].sum() + minute_ms / 2 - minutes[..count].sum() * minute_ms < minute_ms
    }

    minutes.push((amount + carried) / minute_ms)
    carried = (amount + carried) % minute_ms
  }

  rounded = Tally { amounts: minutes }
  prove every step: Step {
    (rounded.of_step(step) * minute_ms - @of_step(step)).abs() < minute_ms
  } by {
    step_is_together(self, step)
    step_is_together(rounded, step)
  }

  rounded
}

// How many activities come before the step with this number.
spec fn before_step(number: Int) -> Int {
  claim 0 <= result <= activity_count

  Activity.all.count(activity => Int(activity.step) < number)
}

// A step's activities are next to each other, so only what's carried in and out can move it.
proof fn step_is_together(tally: Tally, step: Step) {
  claim tally.of_step(step)
    == tally.amounts[..before_step(Int(step) + 1)].sum()
      - tally.amounts[..before_step(Int(step))].sum()
}

// A tally has no time that isn't some activity's.
pub proof fn activities_add_up(tally: Tally) {
  claim Activity.all.sum(activity => tally.of(activity)) == tally.total()

  prove every count in 0..=activity_count {
    tally.amounts[..count].sum() == Activity.all[..count].sum(activity => tally.of(activity))
  }
}

// Every activity is in just one step, so the steps hold the whole tally.
pub proof fn steps_add_up(tally: Tally) {
  claim Step.all.sum(step => tally.of_step(step)) == tally.total()

  activities_add_up(tally)
  sum_by_rows_or_columns(
    Step.all,
    Activity.all,
    (step, activity) => if activity.step == step { tally.of(activity) } else { 0 },
    step => tally.of_step(step),
    activity => tally.of(activity),
  )
}
