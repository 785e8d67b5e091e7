import ./examples { truck_of }

// A hundred copies of an edition each minute, with the first hundred at `first`.
fn steady(edition: Edition, first: Int, minutes: Size) -> Output {
  Output {
    edition,
    batches: List.filled_by(minutes, i => Batch { minute: first + i, copies: 100 }),
  }
}

test "a truck that's one copy short waits for the next batch" {
  outputs = [steady(:city, 1, 20)]
  expect ready_at(outputs, [truck_of("Any", 10, [(:city, 300)])], 0) == some(3)
  expect ready_at(outputs, [truck_of("Any", 10, [(:city, 301)])], 0) == some(4)
}

test "a mixed load waits for its last edition, however many there are of the other" {
  outputs = [steady(:city, 1, 50), steady(:sport, 30, 5)]
  trucks = [truck_of("Any", 10, [(:city, 300), (:sport, 200)])]
  expect ready_at(outputs, trucks, 0) == some(31)
  expect [2, 29, 30, 40].map(minute => aboard(outputs, trucks, 0, minute)) == [200, 300, 400, 500]
}

test "copies that went on an earlier truck aren't there for a later one" {
  outputs = [steady(:city, 1, 9)]
  trucks = [
    truck_of("Any", 10, [(:city, 500)]),
    truck_of("Any", 10, [(:city, 300)]),
    truck_of("Any", 10, [(:city, 200)]),
  ]
  expect [0, 1, 2].map(index => ready_at(outputs, trucks, index)) == [some(5), some(8), none]
  expect [0, 1, 2].map(index => aboard(outputs, trucks, index, 6)) == [500, 100, 0]
}

test "a truck doesn't wait for an edition that it carries none of" {
  outputs = [steady(:city, 1, 9), steady(:sport, 30, 5)]
  trucks = [truck_of("Any", 10, [(:sport, 500)]), truck_of("Any", 10, [(:city, 200), (:sport, 0)])]
  expect percent_full(outputs, trucks, 1, 2) == 100.0
  expect ready_at(outputs, trucks, 1) == some(2)
}

test "a truck that's ready in the minute that it's due is on time" {
  due_at_ten = truck_of("Any", 10, [(:city, 1)])
  expect due_at_ten.result_if_ready(some(10)) == :on_time(0)
  expect due_at_ten.result_if_ready(some(11)) == :late(1)
  expect due_at_ten.result_if_ready(none) == :never_filled
}

type Small = Int where 0 <= it <= 20

// Hands out copies one minute at a time, as a loader would, and notes when each truck is full.
fn load_by_hand(made: [(Bool, Small, Small)], wanted: [(Small, Small)]) -> List<Minute?> {
  var room = wanted.map(((city, sport)) => [Int(city), Int(sport)])
  var full_at: List<Minute?> = List.filled(wanted.size, none)
  for minute in 0..=20 {
    for (is_sport, at, copies) in made {
      if at != minute { continue }
      var left: Int = copies
      for edit space in room {
        taken = min(left, space[Int(is_sport)])
        space[Int(is_sport)] -= taken
        left -= taken
      }
    }

    for index, space in room {
      if full_at[index] is none and space == [0, 0] { full_at[index] = some(minute) }
    }
  }

  full_at
}

test "trucks are ready just when a loader would have filled them" (
  made: List<(Bool, Small, Small)>,
  wanted: List<(Small, Small)>,
) {
  outputs = made.map(((is_sport, minute, copies)) => {
    Output { edition: if is_sport { :sport } else { :city }, batches: [Batch { minute, copies }] }
  })

  trucks = wanted.map(((city, sport)) => truck_of("Any", 10, [(:city, city), (:sport, sport)]))
  found = List.filled_by(trucks.size, index => ready_at(outputs, trucks, index))
  expect found == load_by_hand(made, wanted)
}
