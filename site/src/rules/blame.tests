import ./examples {
  all_of, flat_out, half_of, north_and_south, run_of, side_by_side, standing, truck_of,
}

// Each truck's press, that press's minutes and the late pages' minutes.
fn divided(night: Night, fixes: [Fix]) -> List<(Press?, Int, Int)> {
  holdups(night, fixes).map(it => (it.press, it.press_minutes, it.pages_minutes))
}

test "a truck is held up by the press of its first shortage" {
  expect divided(north_and_south(9000), []) == [(some(:atlas), 3, 0), (some(:comet), 5, 0)]
  expect divided(north_and_south(8000), []) == [(some(:atlas), 3, 0), (some(:atlas), 4, 0)]
}

// Comet's pages are six minutes late. The trucks are full at minutes 8, 10 and 11.
fn late_pages_night() -> Night {
  fleet = [
    truck_of("Blameless", 2, [(:city, 2000)]),
    truck_of("Late anyway", 3, [(:city, 2000)]),
    truck_of("On time", 11, [(:city, 1000)]),
  ]
  side_by_side([run_of(standing(6) + flat_out(5), pages_in: 6)], fleet)
}

test "a press answers only for the lateness that's left with its pages on time" {
  night = late_pages_night()
  expect divided(night, []) == [(none, 0, 6), (some(:comet), 1, 6), (none, 0, 0)]
  expect divided(night, [half_of(:late_pages)])
    == [(none, 0, 3), (some(:comet), 1, 3), (none, 0, 0)]
  expect divided(night, [all_of(:late_pages)]) == [(none, 0, 0), (some(:comet), 1, 0), (none, 0, 0)]
}

test "a press that came last only because of its pages isn't charged with another's minutes" {
  sport = run_of(standing(6) + flat_out(2), pages_in: 6, edition: :sport)
  city = run_of(flat_out(5), press: :atlas)
  night = side_by_side([sport, city], [truck_of("Any", 3, [(:sport, 2000), (:city, 5000)])])
  expect divided(night, []) == [(some(:atlas), 2, 3)]
}

test "a truck that's never filled is charged no minutes" {
  fleet = [truck_of("Short", 1, [(:city, 9000)]), truck_of("Unprinted", 1, [(:sport, 1)])]
  night = side_by_side([run_of(standing(6) + flat_out(2), pages_in: 6)], fleet)
  expect divided(night, []) == [(some(:comet), 0, 0), (none, 0, 0)]
}

test "the most minutes come first, whatever the trucks, and ties are in the charts' order" {
  presses: List<(Press, Int)> = [(:comet, 9), (:atlas, 4), (:bertha, 9), (:atlas, 4)]
  all = presses.map(((press, press_minutes)) => Holdup { press, press_minutes, pages_minutes: 20 })
  expect sum_up(all).charges.map(it => (it.press, it.trucks, it.minutes))
    == [(:bertha, 1, 9), (:comet, 1, 9), (:atlas, 2, 8)]
}
