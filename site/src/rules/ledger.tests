import ./examples { Sketch, flat_out, notice, run_of, standing }
import ./records { Reading }
import ./waterfall

// Three minutes of waiting, four of setup, three of stops under two notices, and ten of running.
fn busy_run() -> Run {
  slow = Reading {
    speed: 700,
    good: 600,
    spoiled: 100,
    slowed_by: :weak_paper,
    spoiled_by: :creases,
  }

  run_of(
    standing(10) + List.filled(10, slow),
    notices: [notice(:wash_up, 0, 7), notice(:web_break, 7, 9), notice(:folder_jam, 8, 10)],
    pages_in: 3,
  )
}

test "a run's waterfall steps down from its scheduled minutes to its good copies" {
  minutes = Account(busy_run()).minutes
  expect waterfall.bars(minutes).map(bar => (bar.base, bar.minutes))
    == [(17, 3), (13, 4), (10, 3), (7, 3), (6, 1), (0, 6)]
  expect (waterfall.press_time(minutes), waterfall.press_losses(minutes)) == (17, 11)
}

test "good minutes are the good copies at top speed, to within a minute" (sketch: Sketch) {
  run = sketch.run(start: 5)
  exact_ms = run.readings.sum(reading => reading.good * 60)
  expect (Account(run).minutes.of(:good_copies) * minute_ms - exact_ms).abs() < minute_ms
}

test "reporting every stop twice changes nothing" (sketch: Sketch) {
  run = sketch.run()
  expect Account(Run { ..run, notices: run.notices + run.notices }) == Account(run)
}

test "a chart heeds the choices in other dimensions, and not the one in its own" {
  accounts = [
    Account(run_of(flat_out(5), edition: :city, press: :comet)),
    Account(run_of(flat_out(7), edition: :coast, press: :comet)),
    Account(run_of(flat_out(11), edition: :city, press: :atlas)),
  ]
  rows = break_down(accounts, :press, [:press(:atlas), :edition(:city)])
  expect rows.map(row => row.minutes.total()) == [11, 0, 5]
}

test "each dimension's groups add up to the whole" (runs: List<(Sketch, Edition, Crew, Supplier)>) {
  accounts = runs[..min(runs.size, 6)].map(((sketch, edition, crew, supplier)) => {
    Account(Run { ..sketch.run(), edition, crew, supplier })
  })

  for dimension in Dimension.all {
    var sum = Tally()
    for row in break_down(accounts, dimension, []) { sum = sum.plus(row.minutes) }
    expect sum == add_up(accounts)
  }
}

test "pages that beat their deadline cost waiting time, but aren't late" {
  run = run_of(standing(4) + flat_out(2), start: 10, pages_due: 20, pages_in: 14)
  minutes = Account(run).minutes
  expect (minutes.of_step(:waiting), minutes.of(:late_pages)) == (4, 0)
  expect (waterfall.press_time(minutes), waterfall.press_losses(minutes)) == (2, 0)
}
