import ./activities { causes }
import ./examples { Sketch, flat_out, jam_left_open, notice, run_of, standing }
import ./records { Reading }

fn seconds_taken(run: Run, removed: [Cause]) -> Int { replay(run, 0, removed).to / 1000 }

test "removing a stop wins only the minutes that no other notice covers" {
  notices = [notice(:web_break, 0, 6), notice(:folder_jam, 4, 8)]
  run = run_of(standing(8) + flat_out(2), notices: notices)
  expect seconds_taken(run, []) == 10 * 60
  expect seconds_taken(run, [:web_break]) == 6 * 60
  expect seconds_taken(run, [:folder_jam]) == 8 * 60
  expect seconds_taken(run, [:web_break, :folder_jam]) == 2 * 60
}

test "removing a stop leaves the run-up after it, even if its notice was closed late" {
  run_up = Reading { speed: 250, spoiled: 250 }
  run = run_of(standing(5) + [run_up] + flat_out(2), notices: [notice(:web_break, 0, 7)])
  expect seconds_taken(run, [:web_break]) == 3 * 60
  expect seconds_taken(run, [:web_break, :run_up]) == 15 + 2 * 60
  expect seconds_taken(run, [:web_break, :run_up, :startup_waste]) == 2 * 60
  expect seconds_taken(run, [:run_up, :startup_waste]) == 7 * 60
}

test "a run-up under an open notice goes with its own causes, and not with the notice's" {
  run = jam_left_open()
  expect seconds_taken(run, [:run_up]) == 3 * 60 + 30
  expect seconds_taken(run, [:late_pages, :folder_jam]) == 2 * 60
}

test "a press that stood for a notice wins the whole minute, whatever speed it was set to" {
  run = run_of([Reading { speed: 250 }] + flat_out(1), notices: [notice(:web_break, 0, 1)])
  expect seconds_taken(run, [:web_break]) == 60
}

test "a quicker wash-up wins nothing if the press then waits for pages" {
  run = run_of(
    standing(9) + flat_out(1),
    notices: [notice(:wash_up, 0, 5)],
    pages_due: 2,
    pages_in: 9,
  )
  expect seconds_taken(run, [:wash_up]) == 10 * 60
  expect seconds_taken(run, [:late_pages]) == 6 * 60
  expect seconds_taken(run, [:late_pages, :wash_up]) == 3 * 60
}

test "a press that's free early still waits for its pages" {
  run = run_of(flat_out(2), start: 30, pages_due: 10, pages_in: 20)
  expect seconds_taken(run, []) == 22 * 60
  expect seconds_taken(run, [:late_pages]) == 12 * 60
}

test "removing slow running or spoilage shortens each minute by its share" {
  reading = Reading {
    speed: 750,
    good: 700,
    spoiled: 50,
    slowed_by: :weak_paper,
    spoiled_by: :creases,
  }

  run = run_of(List.filled(4, reading))
  expect seconds_taken(run, [:weak_paper]) == 4 * 45
  expect seconds_taken(run, [:creases]) == 4 * 57
  expect seconds_taken(run, [:hot_bearing]) == 4 * 60
}

test "removing one more cause never makes a copy later" (
  sketch: Sketch,
  removed: List<Cause>,
  more: Cause,
) {
  run = sketch.run()
  fewer = replay(run, 0, removed)
  for i, stretch in replay(run, 0, removed + [more]).stretches {
    expect stretch.to <= fewer.stretches[i].to
  }
}

test "with every cause removed, the press runs flat out once its pages are due" (sketch: Sketch) {
  run = sketch.run()
  printing_ms = run.readings.sum(reading => reading.good * 60)
  expect replay(run, 0, causes).to == min(run.pages_due, run.pages_in) * minute_ms + printing_ms
}
