import ./examples { flat_out, night_of, north_and_south, run_of, standing, truck_of }
import ./night { Night }

fn short_of(night: Night, route: Str) -> List<Shortage> {
  index = night.trucks.find_where(it => it.route == route) else panic("There's no such truck.")
  shortages_of(night.as_recorded(), night.trucks, index)
}

test "a truck is short of its own copies alone, and the edition that it got last comes first" {
  night = north_and_south(9000)
  expect short_of(night, "North")
    == [Shortage { edition: :city, copies: 3600, got_at: some(5), press: some(:atlas) }]
  expect short_of(night, "South") == [
    Shortage { edition: :sport, copies: 5000, got_at: some(9), press: some(:comet) },
    Shortage { edition: :city, copies: 3600, got_at: some(8), press: some(:atlas) },
  ]
}

test "editions that a truck got in the same minute are in the order of the charts' bars" {
  expect short_of(north_and_south(8000), "South") == [
    Shortage { edition: :city, copies: 3600, got_at: some(8), press: some(:atlas) },
    Shortage { edition: :sport, copies: 4000, got_at: some(8), press: some(:comet) },
  ]
}

test "a truck that's just in time is short of nothing, and one more copy makes it short of one" {
  fleet = [truck_of("First", 3, [(:city, 3000)]), truck_of("Second", 5, [(:city, 2001)])]
  night = night_of([run_of(flat_out(9))], fleet)
  expect short_of(night, "First") == []
  expect short_of(night, "Second")
    == [Shortage { edition: :city, copies: 1, got_at: some(6), press: some(:comet) }]
}

test "an edition that's listed twice is one shortage, and an empty load is none" {
  fleet = [
    truck_of("First", 1, [(:sport, 500)]),
    truck_of("Second", 1, [(:city, 900), (:sport, 0), (:city, 800)]),
  ]
  expect short_of(night_of([run_of(flat_out(9))], fleet), "Second")
    == [Shortage { edition: :city, copies: 700, got_at: some(2), press: some(:comet) }]
}

test "editions that a truck never gets come first, with no press for one that wasn't printed" {
  runs = [run_of(flat_out(9)), run_of(flat_out(2), edition: :sport, press: :atlas)]
  fleet = [truck_of("Any", 1, [(:city, 9000), (:sport, 2500), (:valley, 40)])]
  expect short_of(night_of(runs, fleet), "Any") == [
    Shortage { edition: :valley, copies: 40, got_at: none, press: none },
    Shortage { edition: :sport, copies: 1500, got_at: none, press: some(:atlas) },
    Shortage { edition: :city, copies: 8000, got_at: some(9), press: some(:comet) },
  ]
}

// Atlas prints in the first and third minutes, and Comet in the second and third.
test "of two presses that print an edition, the one that finished the truck's load is named" {
  runs = [
    run_of(standing(1) + flat_out(2)),
    run_of(flat_out(1) + standing(1) + flat_out(1), press: :atlas),
  ]
  fleet = ["First", "Second", "Third"].map(route => truck_of(route, 0, [(:city, 1000)]))
  expect fleet.map(truck => short_of(night_of(runs, fleet), truck.route).first()?.press)
    == [some(:atlas), some(:comet), some(:atlas)]
}
