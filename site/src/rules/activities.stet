// Everything that a press's time can go to.

// The steps of the waterfall, in the order in which they're taken off the scheduled time.
pub table Step | label: Str {
  waiting      | "Waiting for pages"
  setup        | "Setup"
  stops        | "Stops"
  slow         | "Slow running"
  spoilage     | "Spoilage"
  good         | "Good copies"
}

// Whether this step is a loss that counts against a press, its crew and its paper.
pub fn Step.is_press_loss(self) -> Bool { self is :setup | :stops | :slow | :spoilage }

// A step's activities are kept together, so that rounding them in order rounds the step well too.
pub table Activity | step: Step | label: Str {
  pages_not_due    | :waiting   | "Pages not yet due"
  late_pages       | :waiting   | "Late pages"
  wash_up          | :setup     | "Wash-ups"
  plate_change     | :setup     | "Plate changes"
  web_break        | :stops     | "Web breaks"
  folder_jam       | :stops     | "Folder jams"
  missed_splice    | :stops     | "Missed splices"
  mailroom_jam     | :stops     | "Mailroom jams"
  unlogged         | :stops     | "Unlogged stops"
  run_up           | :slow      | "Slow run-ups"
  weak_paper       | :slow      | "Weak paper"
  hot_bearing      | :slow      | "Hot bearings"
  startup_waste    | :spoilage  | "Start-up waste"
  color_drift      | :spoilage  | "Color drift"
  creases          | :spoilage  | "Creases"
  good_copies      | :good      | "Good copies"
}

// Something that loses time.
pub type Loss = Activity where it != :good_copies

pub const all_losses: List<Loss> = Activity.all.filter_map(activity => Loss.of(activity))

// A loss that a replay can remove. Nobody is at fault for pages that aren't due yet, so that wait
// stays.
pub type Cause = Activity where it != :good_copies and it != :pages_not_due

pub const causes: List<Cause> = Activity.all.filter_map(activity => Cause.of(activity))

// The waiting step holds the waits for pages and nothing else, and isn't the press's loss.
claim every activity: Activity {
  (activity.step == :waiting) == (activity is :pages_not_due | :late_pages)
}

claim not Step.waiting.is_press_loss()
