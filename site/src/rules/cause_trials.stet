// Tries removing each cause from the whole plant, for the figures beside the causes' boxes and the
// rows of a truck's story. The fixes that the page suggests come from shortlist.stet.
import ./activities { Cause, causes }
import ./fixes { Fix, choose, removal }
import ./loading { Outcome }
import ./night { Night }
import ./records { Minute }

// How the trucks would fare if one more cause were removed.
pub data Trial { key cause: Cause, late_count: Int, ready: List<Minute?> }

// A trial of each cause, removed from the whole plant on top of the chosen fixes.
pub fn try_each(night: Night, chosen: [Fix]) -> List<Trial> {
  causes.map(cause => {
    outcome = night.with_fixes(choose(chosen, removal(cause)))
    Trial { cause, late_count: outcome.late_count(), ready: outcome.ready }
  })
}

// How many minutes sooner one truck is ready without a cause, and when that is.
pub data Gain { key cause: Cause, minutes: Int, ready: Minute }

// The trials that have a truck ready sooner than `current` does, with the largest gain first.
pub fn gains(trials: [Trial], current: Outcome, truck_index: Int) -> List<Gain> {
  now_ready = current.ready[truck_index] else return []
  all_gains = trials.filter_map(trial => {
    ready = try trial.ready[truck_index]
    some(Gain { cause: trial.cause, minutes: now_ready - ready, ready })
  })

  all_gains.filter(gain => gain.minutes > 0).sorted_by(gain => -gain.minutes)
}
