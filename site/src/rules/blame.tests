import ../by_hand
import ../sample/week { make_up_week }
import ./examples {
  Sketch, all_of, flat_out, half_of, night_of, north_and_south, run_of, standing, truck_of,
}
import ./records { Copies, Minute, Run }

fn held_by(press: Press?, press_minutes: Int = 0, pages_minutes: Int = 0) -> Holdup {
  Holdup { press, press_minutes, pages_minutes }
}

test "a truck is held up by the press of its first shortage" {
  expect holdups(north_and_south(9000), [])
    == [held_by(Press.atlas, press_minutes: 3), held_by(Press.comet, press_minutes: 5)]
  expect holdups(north_and_south(8000), [])
    == [held_by(Press.atlas, press_minutes: 3), held_by(Press.atlas, press_minutes: 4)]
}

// Comet's pages are six minutes late. The trucks are full at minutes 8, 10 and 11.
fn late_pages_night() -> Night {
  fleet = [
    truck_of("Blameless", 2, [(:city, 2000)]),
    truck_of("Late anyway", 3, [(:city, 2000)]),
    truck_of("On time", 11, [(:city, 1000)]),
  ]
  night_of([run_of(standing(6) + flat_out(5), pages_in: 6)], fleet)
}

test "a press answers only for the lateness that's left with its pages on time" {
  night = late_pages_night()
  expect holdups(night, []) == [
    held_by(none, pages_minutes: 6),
    held_by(Press.comet, press_minutes: 1, pages_minutes: 6),
    held_by(none),
  ]
  expect holdups(night, [half_of(:late_pages)]) == [
    held_by(none, pages_minutes: 3),
    held_by(Press.comet, press_minutes: 1, pages_minutes: 3),
    held_by(none),
  ]
  expect holdups(night, [all_of(:late_pages)])
    == [held_by(none), held_by(Press.comet, press_minutes: 1), held_by(none)]
}

test "a press that came last only because of its pages isn't charged with another's minutes" {
  sport = run_of(standing(6) + flat_out(2), pages_in: 6, edition: :sport)
  city = run_of(flat_out(5), press: :atlas)
  night = night_of([sport, city], [truck_of("Any", 3, [(:sport, 2000), (:city, 5000)])])
  expect holdups(night, []) == [held_by(Press.atlas, press_minutes: 2, pages_minutes: 3)]
}

test "a truck that's never filled is charged no minutes" {
  fleet = [truck_of("Short", 1, [(:city, 9000)]), truck_of("Unprinted", 1, [(:sport, 1)])]
  night = night_of([run_of(standing(6) + flat_out(2), pages_in: 6)], fleet)
  expect holdups(night, []) == [held_by(Press.comet), held_by(none)]
}

fn check_by_hand(night: Night, fixes: [Fix]) {
  expect holdups(night, fixes) == by_hand.blamed(night, fixes).map(it => {
    Holdup { press: it.press, press_minutes: it.press_minutes, pages_minutes: it.pages_minutes }
  })

  replayed = night.with_fixes(fixes)
  for index, truck in by_hand.loaded(night, fixes) {
    expect shortages_of(replayed, night.trucks, index)
        .map(it => (it.edition, it.copies, it.got_at, it.press))
      == truck.missing.map(it => (it.edition, it.copies, some(Minute(it.minute)), some(it.press)))
  }
}

test "the week's shortages and holdups agree with loading by hand, whatever is fixed" (
  fixes: List<Fix>,
) {
  for night in make_up_week() { check_by_hand(night, fixes) }
}

type Due = Int where 0 <= it <= 20
type Part = Int where 0 <= it <= 4

// Atlas prints Sport and then Country, and Comet prints City. Up to four trucks each carry up to a
// quarter of every edition, so that they're all filled.
test "a generated night's shortages and holdups agree with loading by hand" (
  sport_sketch: Sketch,
  country_sketch: Sketch,
  city_sketch: Sketch,
  orders: List<(Due, Part, Part, Part)>,
  fixes: List<Fix>,
) {
  sport = Run { ..sport_sketch.run(), press: :atlas, edition: :sport }
  country = Run { ..country_sketch.run(start: sport.end()), press: :atlas, edition: :country }
  city = city_sketch.run()
  fleet = List.filled_by(min(orders.size, 4), i => {
    (due, of_sport, of_country, of_city) = orders[i]
    loads = [(sport, of_sport), (country, of_country), (city, of_city)].map(
      ((run, sixteenths)) => (
        run.edition,
        Copies(run.readings.sum(it => it.good) * sixteenths / 16),
      )
    )
    truck_of("Route {i}", due, loads)
  })

  check_by_hand(night_of([sport, country, city], fleet), fixes)
}

test "the most minutes come first, whatever the trucks, and ties are in the charts' order" {
  presses: List<(Press, Int)> = [(:comet, 9), (:atlas, 4), (:bertha, 9), (:atlas, 4)]
  all = presses.map(((press, press_minutes)) => Holdup { press, press_minutes, pages_minutes: 20 })
  expect sum_up(all).charges.map(it => (it.press, it.trucks, it.minutes))
    == [(:bertha, 1, 9), (:comet, 1, 9), (:atlas, 2, 8)]
}
