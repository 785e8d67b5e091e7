test "a tally has room for every activity" { expect Activity.all.size == activity_count }

test "a step is the sum of its activities" {
  var tally = Tally.only(:web_break, 7)
  tally.add(:folder_jam, 5)
  tally.add(:late_pages, 30)
  expect Step.all.map(step => tally.of_step(step)) == [30, 0, 12, 0, 0, 0]
  expect tally.with_cuts(Cuts { removed: [:web_break], halved: [] }).total() == 35
}

test "three thirds of a minute round to one minute, and not to none" {
  var tally = Tally()
  for activity in [Activity.run_up, Activity.creases, Activity.good_copies] {
    tally.add(activity, 20_000)
  }

  expect tally.in_minutes() == Tally.only(:creases, 1)
}

test "rounding moves no step by a whole minute" (parts: List<(Activity, u16)>) {
  var tally = Tally()
  for (activity, ms) in parts { tally.add(activity, ms) }
  for step in Step.all {
    expect (tally.in_minutes().of_step(step) * minute_ms - tally.of_step(step)).abs() < minute_ms
  }
}
