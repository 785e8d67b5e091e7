// Tries out replays, to find which causes are worth removing.
import ./activities { Cause, causes }
import ./night { Night }
import ./records { Minute }

// How the trucks would fare if one more cause were removed.
pub data Trial { key cause: Cause, late_count: Int, ready: List<Minute?> }

// A trial of each cause, on top of those that are removed already.
pub fn try_each(night: Night, removed: [Cause]) -> List<Trial> {
  causes.map(cause => {
    outcome = night.without(removed + [cause])
    Trial { cause, late_count: outcome.late_count(), ready: outcome.ready }
  })
}

// The causes whose removal leaves the fewest trucks late. There are none if no trial beats
// `late_count`, which is how many are late without it.
pub fn best_causes(trials: [Trial], late_count: Int) -> List<Cause> {
  fewest = trials.map(trial => trial.late_count).min() else return []
  trials
    .filter(trial => trial.late_count == fewest and fewest < late_count)
    .map(trial => trial.cause)
}
