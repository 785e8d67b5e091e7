import ./examples { flat_out, night_of, north_and_south, run_of, standing, truck_of }
import ./night { Night }

fn short_of(night: Night, index: Int) -> List<(Edition, Int, Press?)> {
  shortages_of(night.as_recorded(), night.trucks, index)
    .map(it => (it.edition, it.copies, it.press))
}

test "a truck is short of its own copies alone, and the edition that it got last comes first" {
  night = north_and_south(9000)
  expect short_of(night, 0) == [(:city, 3600, some(:atlas))]
  expect short_of(night, 1) == [(:sport, 5000, some(:comet)), (:city, 3600, some(:atlas))]
}

test "editions that a truck got in the same minute are in the order of the charts' bars" {
  expect short_of(north_and_south(8000), 1)
    == [(:city, 3600, some(:atlas)), (:sport, 4000, some(:comet))]
}

test "a truck that's just in time is short of nothing, and one more copy makes it short of one" {
  fleet = [truck_of("First", 3, [(:city, 3000)]), truck_of("Second", 5, [(:city, 2001)])]
  night = night_of([run_of(flat_out(9))], fleet)
  expect short_of(night, 0) == []
  expect short_of(night, 1) == [(:city, 1, some(:comet))]
}

test "an edition that's listed twice is one shortage, and an empty load is none" {
  fleet = [
    truck_of("First", 1, [(:sport, 500)]),
    truck_of("Second", 1, [(:city, 900), (:sport, 0), (:city, 800)]),
  ]
  expect short_of(night_of([run_of(flat_out(9))], fleet), 1) == [(:city, 700, some(:comet))]
}

test "editions that a truck never gets come first, with no press for one that wasn't printed" {
  runs = [run_of(flat_out(9)), run_of(flat_out(2), edition: :sport, press: :atlas)]
  fleet = [truck_of("Any", 1, [(:city, 9000), (:sport, 2500), (:valley, 40)])]
  expect short_of(night_of(runs, fleet), 0)
    == [(:valley, 40, none), (:sport, 1500, some(:atlas)), (:city, 8000, some(:comet))]
}

// Atlas prints in the first and third minutes, and Comet in the second and third.
test "of two presses that print an edition, the one that finished the truck's load is named" {
  runs = [
    run_of(standing(1) + flat_out(2)),
    run_of(flat_out(1) + standing(1) + flat_out(1), press: :atlas),
  ]
  fleet = ["First", "Second", "Third"].map(route => truck_of(route, 0, [(:city, 1000)]))
  expect [0, 1, 2].map(index => short_of(night_of(runs, fleet), index)[0].2)
    == [some(:atlas), some(:comet), some(:atlas)]
}
