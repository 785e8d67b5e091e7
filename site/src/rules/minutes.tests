import ./examples { flat_out, jam_left_open, notice, run_of, standing }

// The activity that has all of each minute.
fn owners(run: Run) -> List<Activity> {
  List.filled_by(run.readings.size, i => run.start + i).filter_map(minute => {
    Activity.all.first_where(activity => divide(run, minute).of(activity) == minute_ms)
  })
}

test "a running minute is divided by what its copies would take at top speed" {
  reading = Reading {
    speed: 800,
    good: 700,
    spoiled: 60,
    slowed_by: :weak_paper,
    spoiled_by: :creases,
  }

  tally = divide(run_of([reading]), 0)
  expect tally.of(:good_copies) == 42_000
  expect tally.of(:creases) == 3600
  expect tally.of(:weak_paper) == 12_000
  expect tally.of(:unlogged) == 2400
}

test "where notices overlap, the one that opened first has the minute" {
  notices = [notice(:folder_jam, 1, 4), notice(:web_break, 0, 2), notice(:mailroom_jam, 1, 3)]
  run = run_of(standing(5), notices: notices)
  expect owners(run) == [:web_break, :web_break, :folder_jam, :folder_jam, :unlogged]
}

test "of two notices that opened together, the one that's listed first has the minute" {
  notices = [notice(:mailroom_jam, 0, 1), notice(:web_break, 0, 2)]
  expect owners(run_of(standing(2), notices: notices)) == [:mailroom_jam, :web_break]
}

test "a fault that's logged while the pages are late isn't charged until they're in" {
  run = run_of(standing(4), notices: [notice(:folder_jam, 10, 14)], start: 10, pages_in: 12)
  expect owners(run) == [:late_pages, :late_pages, :folder_jam, :folder_jam]
}

test "a notice that's left open doesn't count once good copies are coming" {
  run = run_of(standing(1) + flat_out(2), notices: [notice(:web_break, 0, 3)])
  expect owners(run) == [:web_break, :good_copies, :good_copies]
}

// The milliseconds of each activity that has some of a minute.
fn parts(run: Run, minute: Int) -> List<(Activity, Int)> {
  tally = divide(run, minute)
  Activity.all.filter(it => tally.of(it) > 0).map(it => (it, Int(tally.of(it))))
}

test "once the pages are in, an open notice has only the minutes with no copies at all" {
  run = jam_left_open()
  expect parts(run, 0) == [(:late_pages, 60_000)]
  expect parts(run, 1) == [(:folder_jam, 60_000)]
  expect parts(run, 2) == [(:unlogged, 6000), (:run_up, 30_000), (:startup_waste, 24_000)]
  expect parts(run, 3) == [(:good_copies, 60_000)]
}

test "a single spoiled copy ends a setup, even if its notice is still open" {
  run = run_of([Reading { speed: 200, spoiled: 1 }], notices: [notice(:plate_change, 0, 1)])
  expect parts(run, 0) == [(:unlogged, 11_940), (:run_up, 48_000), (:startup_waste, 60)]
}

test "a wait is only for late pages once their deadline has passed" {
  expect owners(run_of(standing(3) + flat_out(1), pages_due: 1, pages_in: 3))
    == [:pages_not_due, :late_pages, :late_pages, :good_copies]
  expect owners(run_of(standing(2) + flat_out(1), pages_due: 2, pages_in: 2))
    == [:pages_not_due, :pages_not_due, :good_copies]
}
