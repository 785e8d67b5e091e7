// The part of the waterfall that the other charts are about.
import ./activities { Activity, Loss, Step, all_losses }
import ./tally { Tally, activities_add_up }
import ./waterfall

pub type Focus = everything | press_losses | step(Step) | cause(Loss)

pub fn Focus.includes(self, activity: Activity) -> Bool {
  match self {
    :everything => true
    :press_losses => activity.step.is_press_loss()
    :step(step) => activity.step == step
    :cause(cause) => activity == cause
  }
}

pub fn Focus.includes_waiting(self) -> Bool { @includes(:pages_not_due) or @includes(:late_pages) }

// Waiting only comes into focus when it's asked for by name, or as part of all the scheduled time.
claim every focus: Focus {
  focus.includes_waiting()
    == (focus is :everything | :step(:waiting) | :cause(:pages_not_due) | :cause(:late_pages))
}

// The press's losses are all the rest, apart from good copies.
claim every activity: Activity {
  Focus.press_losses.includes(activity) == (activity.step != :waiting and activity != :good_copies)
}

// A step or a cause is about itself alone, and the scheduled time leaves nothing out.
claim every activity: Activity {
  Focus.everything.includes(activity)
    and every step: Step {
      Focus.step(step).includes(activity) == (activity.step == step)
    }
    and every loss: Loss { Focus.cause(loss).includes(activity) == (activity == loss) }
}

// A cause's whole step. Any other focus stays as it is.
pub fn Focus.widened(self) -> Focus {
  if self is :cause(cause) { :step(cause.step) } else { self }
}

// The length of a chart's bar, and what its percentage is for.
spec fn Focus.part(self, tally: Tally) -> Int {
  Activity.all.sum(it => if @includes(it) { tally.of(it) } else { 0 })
}

// The minutes that are in focus, and no others.
pub fn Focus.narrow(self, tally: Tally) -> Tally {
  claim result.total() == @part(tally)
  claim every activity: Activity {
    result.of(activity) == if @includes(activity) { tally.of(activity) } else { 0 }
  }

  var kept = Tally()
  for activity in Activity.all {
    if @includes(activity) { kept.add(activity, tally.of(activity)) }
  }

  kept
}

// What a percentage is taken of. Waiting is left out unless it's in focus, so that a press is only
// measured on the time when it had its pages.
pub fn Focus.whole(self, tally: Tally) -> Int {
  claim result == Activity.all.sum(it => if it.step != :waiting or @includes_waiting() {
    tally.of(it)
  } else {
    0
  })

  proof activities_add_up(tally)
  if @includes_waiting() { tally.total() } else { waterfall.press_time(tally) }
}

// A percentage's part is never more than its whole.
pub proof fn part_is_within_whole(focus: Focus, tally: Tally) {
  claim 0 <= focus.part(tally) <= focus.whole(tally)
}

// Unless waiting is in focus, its minutes are in neither a chart's bar nor its percentage.
pub proof fn waiting_moves_no_chart(focus: Focus, prompt: Tally, kept_waiting: Tally) {
  require not focus.includes_waiting()
  require every activity: Activity {
    activity.step == :waiting or prompt.of(activity) == kept_waiting.of(activity)
  }

  claim focus.part(kept_waiting) == focus.part(prompt)
  claim focus.whole(kept_waiting) == focus.whole(prompt)
}

// The causes in focus that lost any time, with the worst first.
pub fn Focus.ranked_causes(self, tally: Tally) -> List<Loss> {
  claim every loss: Loss { result.has(loss) == (@includes(loss) and tally.of(loss) > 0) }
  claim every i in 1..result.size { tally.of(result[i - 1]) >= tally.of(result[i]) }

  all_losses
    .filter(cause => @includes(cause) and tally.of(cause) > 0)
    .sorted_by(cause => -tally.of(cause))
}

test "a focus keeps its own minutes, and measures them against the right whole" {
  var tally = Tally.only(:late_pages, 20)
  tally.add(:web_break, 5)
  tally.add(:folder_jam, 9)
  tally.add(:creases, 6)
  tally.add(:good_copies, 60)
  focuses: List<Focus> = [
    :everything, :press_losses, :step(:waiting), :step(:stops), :cause(:web_break),
  ]
  expect focuses.map(focus => focus.narrow(tally).total()) == [100, 20, 20, 14, 5]
  expect focuses.map(focus => focus.whole(tally)) == [100, 80, 100, 80, 80]
  expect Focus.press_losses.ranked_causes(tally) == [:folder_jam, :creases, :web_break]
}

test "a wait for pages that aren't due yet is listed as waiting, and isn't held against the press" {
  var tally = Tally.only(:pages_not_due, 30)
  tally.add(:late_pages, 20)
  tally.add(:web_break, 5)
  tally.add(:good_copies, 45)
  expect Focus.step(:waiting).ranked_causes(tally) == [:pages_not_due, :late_pages]
  expect (Focus.press_losses.narrow(tally).total(), Focus.press_losses.whole(tally)) == (5, 50)
  expect Focus.cause(:pages_not_due).whole(tally) == 100
}
