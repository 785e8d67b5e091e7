import ../by_hand
import ../sample/week { make_up_week }
import ./examples { all_of, flat_out, half_of, night_of, notice, run_of, standing }
import ./records { Minute, Run }

// A press is jammed for four minutes and prints for two. At minute 6 it begins to wash up for
// `edition`, whose pages were due at minute 0.
fn after_a_jam(press: Press, edition: Edition, pages_in: Minute) -> List<Run> {
  jammed = run_of(standing(4) + flat_out(2), notices: [notice(:folder_jam, 0, 4)], press: press)
  next = run_of(
    standing(3) + flat_out(1),
    notices: [notice(:wash_up, 6, 9)],
    start: 6,
    pages_in: pages_in,
    edition: edition,
    press: press,
  )
  [jammed, next]
}

const comet_for_sport = IdleWait { press: :comet, edition: :sport }

// Without its jam, the press is free at minute 2.
test "a press is named if its pages come after it's free, and no later than the run really began" {
  pages_in = each(0..=8)
  night = night_of(after_a_jam(:comet, :sport, Minute(pages_in)), [])
  expect idle_waits_in(night, []).is_empty()
  expect idle_waits_in(night, [all_of(:folder_jam)])
    == if 2 < pages_in <= 6 { [comet_for_sport] } else { [] }
}

test "a wait of half a minute counts, and pages that come in time end it" {
  night = night_of(after_a_jam(:comet, :sport, 5), [])
  expect idle_waits_in(night, [all_of(:folder_jam), half_of(:late_pages)]) == [comet_for_sport]
  expect idle_waits_in(night, [all_of(:folder_jam), all_of(:late_pages)]).is_empty()
}

test "only a fix that takes all of that run's wash-ups takes it off the list" {
  night = night_of(after_a_jam(:comet, :sport, 5), [])
  for fix in [all_of(:wash_up), all_of(:wash_up, :group(:supplier(:kestrel)))] {
    expect idle_waits_in(night, [all_of(:folder_jam), fix]).is_empty()
  }

  for fix in [half_of(:wash_up), all_of(:wash_up, :group(:edition(:city)))] {
    expect idle_waits_in(night, [all_of(:folder_jam), fix]) == [comet_for_sport]
  }
}

test "they're in the order of the editions, whatever the order of the presses" {
  night = night_of(after_a_jam(:atlas, :sport, 5) + after_a_jam(:comet, :coast, 5), [])
  expect idle_waits_in(night, [all_of(:folder_jam)])
    == [IdleWait { press: :comet, edition: :coast }, IdleWait { press: :atlas, edition: :sport }]
}

test "on every night, they're the presses that stand idle in a replay by hand" (fixes: List<Fix>) {
  set_time_limit(120s)
  for night in make_up_week() {
    expect idle_waits_in(night, fixes).map(it => (it.press, it.edition))
      == by_hand.idle_waits(night, fixes)
  }
}
