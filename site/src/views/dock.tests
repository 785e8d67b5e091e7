import ../rules/examples { Sketch, flat_out, night_of, north_and_south, run_of, standing, truck_of }
import ../rules/fixes { Fix }
import ../rules/night { Night }

test "a truck whose copies were never all printed ends the night with just those that were" {
  fleet = ["First", "Second"].map(route => truck_of(route, 9, [(:city, 4000)]))
  short = night_of([run_of(flat_out(5))], fleet)
  expect [0, 1].map(index => cargo_percent(short.as_recorded(), short.trucks, index, none))
    == [100.0, 25.0]
}

type SmallLoad = Int where 0 <= it <= 1500
type EarlyMinute = Int where 0 <= it <= 60

test "a truck is drawn full just when it's ready, at any minute or with the whole night showing" (
  sketch: Sketch,
  loads: List<SmallLoad>,
  fixes: List<Fix>,
  minute: EarlyMinute?,
) {
  drawn = night_of([sketch.run()], loads.map(load => truck_of("Any", 9, [(:city, load)])))
  outcome = drawn.with_fixes(fixes)
  for index, ready in outcome.ready {
    is_ready = ready is some(first) and first <= (minute else first)
    expect (cargo_percent(outcome, drawn.trucks, index, minute.map(it => Int(it))) == 100.0)
      == is_ready
  }
}

fn line_for(night: Night) -> List<Text> {
  summary_sentences(blame.sum_up(blame.holdups(night, [])))
}

test "the line gives each press that made a truck late, with the most minutes first" {
  expect line_for(north_and_south(9000))
    == ["Comet made one truck late, by 5 minutes.", "Atlas made one truck late, by 3 minutes."]
  expect line_for(north_and_south(8000)) == ["Atlas made two trucks late, by 7 minutes in all."]
}

test "late pages are in the line even if they made no truck late by themselves" {
  run = run_of(standing(1) + flat_out(10), pages_in: 1)
  expect line_for(night_of([run], [truck_of("Any", 9, [(:city, 10_000)])])) == [
    "Comet made one truck late, by 1 minute.",
    "Late pages added 1 minute, which no press is charged with.",
    "A press's minutes are those that would be left with every edition's pages on time, so fixing the press alone may not win them back.",
  ]
}
