import ./activities { Cause, causes }
import ./examples {
  Sketch, all_of, flat_out, half_of, jam_left_open, notice, removing, run_of, standing,
}
import ./fixes { choose }
import ./records { Reading }

fn ms_taken(run: Run, fixes: [Fix]) -> Int { replay(run, 0, fixes).to }

fn seconds_taken(run: Run, removed: [Cause]) -> Int { ms_taken(run, removing(removed)) / 1000 }

test "removing a stop wins only the minutes that no other notice covers" {
  notices = [notice(:web_break, 0, 6), notice(:folder_jam, 4, 8)]
  run = run_of(standing(8) + flat_out(2), notices: notices)
  expect seconds_taken(run, []) == 10 * 60
  expect seconds_taken(run, [:web_break]) == 6 * 60
  expect seconds_taken(run, [:folder_jam]) == 8 * 60
  expect seconds_taken(run, [:web_break, :folder_jam]) == 2 * 60
}

test "removing a stop leaves the run-up after it, even if its notice was closed late" {
  run_up = Reading { speed: 250, spoiled: 250 }
  run = run_of(standing(5) + [run_up] + flat_out(2), notices: [notice(:web_break, 0, 7)])
  expect seconds_taken(run, [:web_break]) == 3 * 60
  expect seconds_taken(run, [:web_break, :run_up]) == 15 + 2 * 60
  expect seconds_taken(run, [:web_break, :run_up, :startup_waste]) == 2 * 60
  expect seconds_taken(run, [:run_up, :startup_waste]) == 7 * 60
}

test "a run-up under an open notice goes with its own causes, and not with the notice's" {
  run = jam_left_open()
  expect seconds_taken(run, [:run_up]) == 3 * 60 + 30
  expect seconds_taken(run, [:late_pages, :folder_jam]) == 2 * 60
}

test "a press that stood for a notice wins the whole minute, whatever speed it was set to" {
  run = run_of([Reading { speed: 250 }] + flat_out(1), notices: [notice(:web_break, 0, 1)])
  expect seconds_taken(run, [:web_break]) == 60
}

test "a quicker wash-up wins nothing if the press then waits for pages" {
  run = run_of(
    standing(9) + flat_out(1),
    notices: [notice(:wash_up, 0, 5)],
    pages_due: 2,
    pages_in: 9,
  )
  expect seconds_taken(run, [:wash_up]) == 10 * 60
  expect seconds_taken(run, [:late_pages]) == 6 * 60
  expect seconds_taken(run, [:late_pages, :wash_up]) == 3 * 60
}

test "a press that's free early still waits for its pages" {
  run = run_of(flat_out(2), start: 30, pages_due: 10, pages_in: 20)
  expect seconds_taken(run, []) == 22 * 60
  expect seconds_taken(run, [:late_pages]) == 12 * 60
}

test "removing slow running or spoilage shortens each minute by its share" {
  reading = Reading {
    speed: 750,
    good: 700,
    spoiled: 50,
    slowed_by: :weak_paper,
    spoiled_by: :creases,
  }

  run = run_of(List.filled(4, reading))
  expect seconds_taken(run, [:weak_paper]) == 4 * 45
  expect seconds_taken(run, [:creases]) == 4 * 57
  expect seconds_taken(run, [:hot_bearing]) == 4 * 60
}

test "a stop keeps the most that any of its notices keeps, and a running minute half of a share" {
  slow = Reading { speed: 600, good: 600, slowed_by: :weak_paper }
  notices = [notice(:web_break, 0, 6), notice(:folder_jam, 4, 10)]
  run = Run { ..run_of(standing(10) + [slow], notices: notices), supplier: :northwood }
  expect ms_taken(run, [half_of(:web_break)]) == 9 * minute_ms
  expect ms_taken(run, [half_of(:web_break), half_of(:folder_jam)]) == 6 * minute_ms
  expect ms_taken(run, [all_of(:web_break), half_of(:folder_jam)]) == 4 * minute_ms
  expect ms_taken(run, [half_of(:weak_paper, place: :group(:supplier(:northwood)))]) == 648_000
  expect ms_taken(run, [all_of(:weak_paper, place: :group(:supplier(:kestrel)))]) == 11 * minute_ms
}

test "of the fixes that cover a run, only the largest counts" {
  run = run_of(standing(8) + flat_out(1), notices: [notice(:web_break, 0, 8)])
  halves: List<Fix> = [half_of(:web_break), half_of(:web_break, place: :group(:crew(:marsh)))]
  expect ms_taken(run, halves) == 5 * minute_ms
  expect ms_taken(run, halves + [all_of(:web_break, place: :group(:press(:comet)))]) == minute_ms
  expect ms_taken(run, halves + [all_of(:web_break, place: :group(:press(:atlas)))])
    == 5 * minute_ms
}

test "half a millisecond goes against the fix" {
  // One copy takes 75 ms on Bertha.
  run = run_of(
    [Reading { speed: 800, good: 799, spoiled: 1, spoiled_by: :creases }],
    press: :bertha,
  )
  expect ms_taken(run, [half_of(:creases)]) == minute_ms - 37
}

test "halved late pages come halfway from their deadline, and early ones when they did" {
  late = run_of(standing(53) + flat_out(1), pages_in: 53)
  expect replay(late, 0, [half_of(:late_pages)]).pages_at == 26 * minute_ms + 30_000

  // The delay that's halved began before the press was free.
  behind = run_of(standing(4) + flat_out(1), start: 30, pages_due: 10, pages_in: 34)
  expect ms_taken(behind, [half_of(:late_pages)]) == 23 * minute_ms

  early = run_of(standing(4) + flat_out(1), pages_due: 9, pages_in: 4)
  expect ms_taken(early, [half_of(:late_pages)]) == 5 * minute_ms
}

test "a halved wash-up takes half as long during a wait too" {
  run = run_of(standing(9) + flat_out(1), notices: [notice(:wash_up, 0, 5)], pages_in: 9)
  expect ms_taken(run, [all_of(:late_pages), half_of(:wash_up)]) == 3 * minute_ms + 30_000
}

test "adding or enlarging a fix never makes a copy later" (
  sketch: Sketch,
  fixes: List<Fix>,
  more: Fix,
) {
  run = sketch.run()
  fewer = replay(run, 0, fixes)
  for larger in [fixes + [more], choose(fixes, Fix { ..more, size: :all_of_it })] {
    for i, stretch in replay(run, 0, larger).stretches {
      expect stretch.to <= fewer.stretches[i].to
    }
  }
}

test "with every cause removed, the press runs flat out once its pages are due" (sketch: Sketch) {
  run = sketch.run()
  printing_ms = run.readings.sum(reading => reading.good * 60)
  expect replay(run, 0, removing(causes)).to
    == min(run.pages_due, run.pages_in) * minute_ms + printing_ms
}
