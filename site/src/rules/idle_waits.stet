// Where a replay may promise too little. It keeps a run's work in its recorded order, so a crew
// that never had to wait for its pages stands idle if it's free before they come, and washes up
// after.
import ./fixes { Fix, cuts_in, is_fixed }
import ./lanes { Lane }
import ./night { Night }
import ./plant { Edition, Press }
import ./records { Shift }

// A press that stands idle in a replay, and the edition whose pages it's waiting for.
pub data IdleWait { press: Press, edition: Edition }

// The rule itself: the press is free before the replay's pages come, though they were in when the
// run really began, and no fix takes all of that run's wash-ups.
spec fn IdleWait.is_in(self, shifts: [Shift], lanes: [Lane], fixes: [Fix]) -> Bool {
  any at, shift in shifts {
    any i, run in shift.runs {
      (run.press, run.edition) == (@press, @edition)
        and lanes[at].timelines[i].from < lanes[at].timelines[i].pages_at
        and run.pages_in <= run.start
        and not is_fixed(:wash_up, :all_of_it, run, fixes)
    }
  }
}

spec fn IdleWait.rank(self) -> (Int, Int) { (Int(@edition), Int(@press)) }

spec fn are_in_order(waits: [IdleWait]) -> Bool {
  every i in 1..waits.size { waits[i - 1].rank() < waits[i].rank() }
}

pub fn idle_waits_in(night: Night, fixes: [Fix]) -> List<IdleWait> {
  // Each is listed once, in the order of the edition chart's bars.
  spec replayed = night.with_fixes(fixes)
  claim every wait: IdleWait {
    result.has(wait) == wait.is_in(night.shifts, replayed.lanes, fixes)
  }

  claim are_in_order(result)

  // The night as it happened has none.
  claim if fixes.is_empty() { result.is_empty() }

  lanes = night.with_fixes(fixes).lanes
  var found = List<IdleWait>()
  for row, edition in Edition.all {
    // Those found so far are for earlier editions, so adding this one's keeps the order.
    invariant are_in_order(found) and every it in found { Int(it.edition) < row }

    for column, press in Press.all {
      invariant every it: IdleWait {
        found.has(it) == (it.rank() < (row, column) and it.is_in(night.shifts, lanes, fixes))
      }

      wait = IdleWait { press, edition }
      if wait.happens(night.shifts, lanes, fixes) { found.push(wait) }
    }
  }

  found
}

fn IdleWait.happens(self, shifts: [Shift], lanes: [Lane], fixes: [Fix]) -> Bool {
  proved require lanes.size == shifts.size
    and every at, shift in shifts { lanes[at].timelines.size == shift.runs.size }
  claim result == @is_in(shifts, lanes, fixes)

  for at, shift in shifts {
    for i, run in shift.runs {
      if run.press != @press or run.edition != @edition or run.pages_in > run.start { continue }
      timeline = lanes[at].timelines[i]
      if timeline.from < timeline.pages_at and not cuts_in(run, fixes).removed.has(:wash_up) {
        return true
      }
    }
  }

  false
}
