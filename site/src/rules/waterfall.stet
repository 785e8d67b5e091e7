// Lays out a tally as a waterfall, which steps down from the scheduled time to the good copies.
import ./activities { Activity, Step }
import ./tally { Tally, steps_add_up }

// A bar reaches from `base` up to `base + minutes`.
pub data Bar { key step: Step, base: Int, minutes: Int }

pub fn bars(tally: Tally) -> List<Bar> {
  claim result.size == Step.all.size
  claim every i, bar in result {
    bar.step == Step.all[i] and bar.minutes == tally.of_step(bar.step)
  }

  // The bars leave no gap and never overlap, from the scheduled time at the top down to zero.
  claim result[0].base + result[0].minutes == tally.total()
  claim every i in 1..result.size { result[i].base + result[i].minutes == result[i - 1].base }
  claim result[result.size - 1].base == 0

  proof steps_add_up(tally)
  var laid_out = List<Bar>(), left = tally.total()
  for step in Step.all {
    left -= tally.of_step(step)
    laid_out.push(Bar { step, base: left, minutes: tally.of_step(step) })
  }

  laid_out
}

// The time that a press answers for, which is all the time that it had its pages.
pub fn press_time(tally: Tally) -> Int { tally.total() - tally.waiting() }

pub fn press_losses(tally: Tally) -> Int {
  claim result == press_time(tally) - tally.of(:good_copies)

  proof steps_add_up(tally)
  Step.all.sum(step => if step.is_press_loss() { tally.of_step(step) } else { 0 })
}

// The figures that a press is judged by don't depend on the minutes that were counted as waiting.
pub proof fn waiting_is_not_blamed(prompt: Tally, kept_waiting: Tally) {
  require every activity: Activity {
    activity.step == :waiting or prompt.of(activity) == kept_waiting.of(activity)
  }

  claim press_losses(kept_waiting) == press_losses(prompt)
  claim press_time(kept_waiting) == press_time(prompt)
}
