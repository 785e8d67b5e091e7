import ./activities { Cause }
import ./examples { Sketch, flat_out, night_of, notice, removing, run_of, standing, truck_of }
import ./records { Reading }
import ./shortlist

// City loses six minutes to a web break, so Sport begins at minute 10. Its pages came at minute 7.
fn two_editions() -> Night {
  city = run_of(standing(6) + flat_out(4), notices: [notice(:web_break, 0, 6)])
  sport = run_of(flat_out(5), start: 10, pages_due: 2, pages_in: 7, edition: :sport)
  fleet = [truck_of("First", 5, [(:city, 4000)]), truck_of("Second", 10, [(:sport, 5000)])]
  night_of([city, sport], fleet)
}

test "time won on one edition carries on to the next, as far as its pages allow" {
  night = two_editions()
  expect night.as_recorded().results == [:late(5), :late(5)]
  expect night.with_fixes(removing([:web_break])).results == [:on_time(1), :late(2)]
  expect night.with_fixes(removing([:late_pages])).results == [:late(5), :late(5)]
  expect night.with_fixes(removing([:web_break, :late_pages])).results == [:on_time(1), :on_time(1)]
}

test "the best fix depends on what's been chosen already" {
  night = two_editions()
  choices: List<List<Cause>> = [[], [:web_break], [:web_break, :late_pages]]
  expect choices.map(it => shortlist.best_fixes([night], removing(it)).first()?.fix.cause)
    == [some(:web_break), some(:late_pages), none]
}

test "the truck that's due first is loaded first, wherever it's listed" {
  fleet = [truck_of("Later", 9, [(:city, 6000)]), truck_of("Sooner", 3, [(:city, 3000)])]
  night = night_of([run_of(flat_out(9))], fleet)
  expect night.trucks.map(truck => truck.due) == [3, 9]
  expect night.as_recorded().results == [:on_time(0), :on_time(0)]
}

test "trucks that are due together are loaded as they're listed" {
  fleet = [5000, 1000, 3000].map(copies => truck_of("Any", 8, [(:city, copies)]))
  night = night_of([run_of(flat_out(9))], fleet)
  expect night.as_recorded().ready == [some(5), some(6), some(9)]
}

test "a press has one shift" {
  (atlas, comet) = (Shift { press: :atlas, runs: [] }, Shift { press: :comet, runs: [] })
  expect have_own_presses([atlas, comet]) and not have_own_presses([atlas, comet, atlas])
}

test "spoiled copies fill no truck" {
  half_spoiled = Reading { speed: 1000, good: 500, spoiled: 500, spoiled_by: :creases }
  fleet = [truck_of("First", 4, [(:city, 2500)]), truck_of("Second", 9, [(:city, 1000)])]
  night = night_of([run_of(List.filled(6, half_spoiled))], fleet)
  expect night.as_recorded().results == [:late(1), :never_filled]
  expect night.as_recorded().late_count() == 2

  // The last of the first truck's copies comes at two and a half minutes, which counts as three.
  expect night.with_fixes(removing([:creases])).ready == [some(3), none]
}

test "a replay matches the record if nothing is fixed, and otherwise delays no truck" (
  first: Sketch,
  second: Sketch,
  fixes: List<Fix>,
) {
  city = first.run()
  sport = Run { ..second.run(start: city.end()), edition: :sport }
  fleet = [
    truck_of("First", 9, [(:city, 600)]),
    truck_of("Second", 20, [(:sport, 300)]),
    truck_of("Third", 30, [(:sport, 700)]),
  ]
  night = night_of([city, sport], fleet)
  recorded = night.as_recorded()
  expect night.with_fixes([]).ready == recorded.ready
  for index, ready in night.with_fixes(fixes).ready {
    expect ready is some(minute) and recorded.ready[index] is some(was) and minute <= was
  }
}
