import ../by_hand
import ../sample/week { make_up_week }
import ./examples {
  Sketch, all_of, flat_out, half_of, night_of, north_and_south, run_of, standing, truck_of,
}
import ./records { Copies, Minute, Run }

// Each truck's press, that press's minutes and the late pages' minutes.
fn divided(night: Night, fixes: [Fix]) -> List<(Press?, Int, Int)> {
  holdups(night, fixes).map(it => (it.press, it.press_minutes, it.pages_minutes))
}

test "a truck is held up by the press of its first shortage" {
  expect divided(north_and_south(9000), []) == [(some(:atlas), 3, 0), (some(:comet), 5, 0)]
  expect divided(north_and_south(8000), []) == [(some(:atlas), 3, 0), (some(:atlas), 4, 0)]
}

// Comet's pages are six minutes late. The trucks are full at minutes 8, 10 and 11.
fn late_pages_night() -> Night {
  fleet = [
    truck_of("Blameless", 2, [(:city, 2000)]),
    truck_of("Late anyway", 3, [(:city, 2000)]),
    truck_of("On time", 11, [(:city, 1000)]),
  ]
  night_of([run_of(standing(6) + flat_out(5), pages_in: 6)], fleet)
}

test "a press answers only for the lateness that's left with its pages on time" {
  night = late_pages_night()
  expect divided(night, []) == [(none, 0, 6), (some(:comet), 1, 6), (none, 0, 0)]
  expect divided(night, [half_of(:late_pages)])
    == [(none, 0, 3), (some(:comet), 1, 3), (none, 0, 0)]
  expect divided(night, [all_of(:late_pages)]) == [(none, 0, 0), (some(:comet), 1, 0), (none, 0, 0)]
}

test "a press that came last only because of its pages isn't charged with another's minutes" {
  sport = run_of(standing(6) + flat_out(2), pages_in: 6, edition: :sport)
  city = run_of(flat_out(5), press: :atlas)
  night = night_of([sport, city], [truck_of("Any", 3, [(:sport, 2000), (:city, 5000)])])
  expect divided(night, []) == [(some(:atlas), 2, 3)]
}

test "a truck that's never filled is charged no minutes" {
  fleet = [truck_of("Short", 1, [(:city, 9000)]), truck_of("Unprinted", 1, [(:sport, 1)])]
  night = night_of([run_of(standing(6) + flat_out(2), pages_in: 6)], fleet)
  expect divided(night, []) == [(some(:comet), 0, 0), (none, 0, 0)]
}

fn check_by_hand(night: Night, fixes: [Fix]) {
  expect divided(night, fixes) == by_hand.blamed(night, fixes)
  replayed = night.with_fixes(fixes)
  for index, truck in by_hand.loaded(night, fixes) {
    expect shortages_of(replayed, night.trucks, index)
        .map(it => (it.edition, it.copies, it.got_at, it.press))
      == truck.missing.map(it => (it.edition, it.copies, some(Minute(it.minute)), some(it.press)))
  }
}

test "the week's shortages and holdups agree with loading by hand, whatever is fixed" (
  fixes: List<Fix>,
) {
  for night in make_up_week() { check_by_hand(night, fixes) }
}

type Due = Int where 0 <= it <= 20
type Part = Int where 0 <= it <= 4

// Atlas prints Sport and then Country, and Comet prints City. Up to four trucks each carry up to a
// quarter of every edition, so that they're all filled.
test "a generated night's shortages and holdups agree with loading by hand" (
  sketches: (Sketch, Sketch, Sketch),
  orders: List<(Due, Part, Part, Part)>,
  fixes: List<Fix>,
) {
  sport = Run { ..sketches.0.run(), press: :atlas, edition: :sport }
  country = Run { ..sketches.1.run(start: sport.end()), press: :atlas, edition: :country }
  city = sketches.2.run()
  fleet = List.filled_by(min(orders.size, 4), i => {
    (due, of_sport, of_country, of_city) = orders[i]
    loads = [(sport, of_sport), (country, of_country), (city, of_city)].map(
      ((run, sixteenths)) => (
        run.edition,
        Copies(run.readings.sum(it => it.good) * sixteenths / 16),
      )
    )
    truck_of("Route {i}", due, loads)
  })

  check_by_hand(night_of([sport, country, city], fleet), fixes)
}

test "the most minutes come first, whatever the trucks, and ties are in the charts' order" {
  presses: List<(Press, Int)> = [(:comet, 9), (:atlas, 4), (:bertha, 9), (:atlas, 4)]
  all = presses.map(((press, press_minutes)) => Holdup { press, press_minutes, pages_minutes: 20 })
  expect sum_up(all).charges.map(it => (it.press, it.trucks, it.minutes))
    == [(:bertha, 1, 9), (:comet, 1, 9), (:atlas, 2, 8)]
}
