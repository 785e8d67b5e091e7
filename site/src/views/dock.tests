import time
import ../rules/examples { Sketch, flat_out, run_of }
import ../rules/fixes { Fix }
import ../rules/night { Night, Shift }
import ../rules/records { Copies, Run }
import ../rules/trucks { Load }

// A night of one run, whose trucks each want this many of its copies.
fn night_of(run: Run, loads: [Copies]) -> Night {
  fleet =
    loads.map(copies => Truck { route: "Any", due: 9, loads: [Load { edition: :city, copies }] })
  Night(time.Date { year: 2027, month: 1, day: 8 }, [Shift { press: :comet, runs: [run] }], fleet)
}

test "a truck whose copies were never all printed ends the night with just those that were" {
  short = night_of(run_of(flat_out(5)), [4000, 4000])
  expect [0, 1].map(index => cargo_percent(short.as_recorded(), short.trucks, index, none))
    == [100.0, 25.0]
}

type SmallLoad = Int where 0 <= it <= 1500
type EarlyMinute = Int where 0 <= it <= 60

test "a truck is drawn full just when it's ready, at any minute or with the whole night showing" (
  sketch: Sketch,
  loads: List<SmallLoad>,
  fixes: List<Fix>,
  minute: EarlyMinute?,
) {
  drawn = night_of(sketch.run(), loads.map(load => Copies(load)))
  outcome = drawn.with_fixes(fixes)
  for index, ready in outcome.ready {
    is_ready = ready is some(first) and first <= (minute else first)
    expect (cargo_percent(outcome, drawn.trucks, index, minute.map(it => Int(it))) == 100.0)
      == is_ready
  }
}
