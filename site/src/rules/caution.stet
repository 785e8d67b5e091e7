// Where a replay may promise too little. It keeps a run's work in its recorded order, so a crew
// that never had to wait for its pages stands idle if it's free before they come, and washes up
// after.
import ./fixes { Fix, cuts_in }
import ./night { Night }
import ./plant { Edition, Press }
import ./records { Run }
import ./replay { Timeline }

// A press that stands idle in a replay, and the edition whose pages it's waiting for.
pub data IdleWait { press: Press, edition: Edition }

pub fn idle_waits(night: Night, fixes: [Fix]) -> List<IdleWait> {
  lanes = night.with_fixes(fixes).lanes
  var found = List<IdleWait>()
  for at, shift in night.shifts {
    for i, run in shift.runs {
      wait = IdleWait { press: run.press, edition: run.edition }
      if stands_idle(run, lanes[at].timelines[i], fixes) and not found.has(wait) {
        found.push(wait)
      }
    }
  }

  found.sorted_by(it => (Int(it.edition), Int(it.press)))
}

fn stands_idle(run: Run, replayed: Timeline, fixes: [Fix]) -> Bool {
  run.pages_in <= run.start
    and replayed.from < replayed.pages_at
    and not cuts_in(run, fixes).removed.has(:wash_up)
}
