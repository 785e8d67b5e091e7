// Tries out replays, to find which causes are worth removing.
import ./activities { Cause, causes }
import ./night { Night }
import ./records { Minute }

// How the trucks would fare if one more cause were removed.
pub data Trial { key cause: Cause, late_count: Int, ready: List<Minute?> }

// A trial of each cause, on top of those that are removed already.
pub fn try_each(night: Night, removed: [Cause]) -> List<Trial> {
  causes.map(cause => {
    outcome = night.without(removed + [cause])
    Trial { cause, late_count: outcome.late_count(), ready: outcome.ready }
  })
}

// The trial that leaves the fewest trucks late, if it beats `late_count`, which is how many are
// late without it. A tie goes to the cause that's listed first.
pub fn best_trial(trials: [Trial], late_count: Int) -> Trial? {
  trials.filter(trial => trial.late_count < late_count).min_by(trial => trial.late_count)
}
