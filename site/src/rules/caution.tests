import time
import ../by_hand
import ../sample/week { make_up_week }
import ./examples { all_of, flat_out, half_of, notice, run_of, standing }
import ./records { Minute }

// A press is jammed for four minutes and prints for two. At minute 6 it begins to wash up for
// `edition`, whose pages were due at minute 0.
fn shift_of(press: Press, edition: Edition, pages_in: Minute) -> Shift {
  jammed = run_of(standing(4) + flat_out(2), notices: [notice(:folder_jam, 0, 4)], press: press)
  next = run_of(
    standing(3) + flat_out(1),
    notices: [notice(:wash_up, 6, 9)],
    start: 6,
    pages_in: pages_in,
    edition: edition,
    press: press,
  )
  Shift { press, runs: [jammed, next] }
}

fn named(shifts: List<Shift>, fixes: [Fix]) -> List<(Press, Edition)> {
  night = Night(time.Date { year: 2027, month: 1, day: 8 }, shifts, [])
  idle_waits(night, fixes).map(it => (it.press, it.edition))
}

// Without its jam, the press is free at minute 2.
test "a press is named if its pages come after it's free, and no later than the run really began" {
  pages_in = each(0..=8)
  shifts: List<Shift> = [shift_of(:comet, :sport, Minute(pages_in))]
  expect named(shifts, []).is_empty()
  expect named(shifts, [all_of(:folder_jam)])
    == if 2 < pages_in <= 6 { [(:comet, :sport)] } else { [] }
}

test "a wait of half a minute counts, and pages that come in time end it" {
  shifts: List<Shift> = [shift_of(:comet, :sport, 5)]
  expect named(shifts, [all_of(:folder_jam), half_of(:late_pages)]) == [(:comet, :sport)]
  expect named(shifts, [all_of(:folder_jam), all_of(:late_pages)]).is_empty()
}

test "only a fix that takes all of that run's wash-ups takes it off the list" {
  shifts: List<Shift> = [shift_of(:comet, :sport, 5)]
  for fix in [all_of(:wash_up), all_of(:wash_up, :group(:supplier(:kestrel)))] {
    expect named(shifts, [all_of(:folder_jam), fix]).is_empty()
  }

  for fix in [half_of(:wash_up), all_of(:wash_up, :group(:edition(:city)))] {
    expect named(shifts, [all_of(:folder_jam), fix]) == [(:comet, :sport)]
  }
}

test "they're in the order of the editions, whatever the order of the presses" {
  shifts: List<Shift> = [shift_of(:atlas, :sport, 5), shift_of(:comet, :coast, 5)]
  expect named(shifts, [all_of(:folder_jam)]) == [(:comet, :coast), (:atlas, :sport)]
}

test "on every night, they're the presses that stand idle in a replay by hand" (fixes: List<Fix>) {
  set_time_limit(120s)
  for night in make_up_week() {
    expect idle_waits(night, fixes).map(it => (it.press, it.edition))
      == by_hand.idle_presses(night, fixes)
  }
}
