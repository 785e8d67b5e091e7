// The night played again, without the causes that are ticked.
import icons { Icon }
import ../rules/activities { Cause }
import ../rules/advice { Trial }
import ../rules/ledger
import ../state/nights
import ../state/what_if
import ../words
import ./dock { Dock }
import ./timeline { NightTimeline }

pub view ReplayPanel() {
  live minutes = ledger.add_up(nights.accounts)

  <section class="part" id="replay" tabindex="-1" aria-labelledby="replay-title">
    <header>
      <hgroup>
        <h2 id="replay-title" tabindex="-1">"Replay {words.weekday(nights.night.date)} night"</h2>
        <p>
          "Remove a cause, and see which trucks would have had their copies on time. Click a truck for its story."
        </p>
      </hgroup>
      <button disabled={not what_if.is_replaying} on.click={put_everything_back()}>
        <Icon name={icons.undo_2}/>
        "Put everything back"
      </button>
    </header>
    <div class="bench">
      <fieldset class="switches">
        <legend>"Remove"</legend>
        for trial in what_if.trials {
          <Switch trial={trial} minutes={@minutes.of(trial.cause)}/>
        }
      </fieldset>
      <div class="stage">
        <Verdict/>
        <Dock/>
        <NightTimeline/>
      </div>
    </div>
  </section>
}

// That disables the button, so the heading beside it takes the focus, and Tab goes on to the first
// cause. Focusing the whole section would scroll the page.
fn put_everything_back() {
  what_if.replay_with([])
  Window.focus("replay-title")
}

view Switch(trial: Trial, minutes: Int) {
  live saves = what_if.replayed.late_count() - trial.late_count

  <label class="switch step-{trial.cause.step.name}" class.unseen={minutes == 0}>
    <input
      type="checkbox"
      aria-label="Remove {trial.cause.label.lower_ascii()}"
      checked={what_if.is_removed(trial.cause)}
      on.change={what_if.toggle(trial.cause)}
    />
    <span class="cause">{trial.cause.label}</span>
    if @saves > 0 {
      <b class="saves">
        "saves {@saves}"
        if what_if.is_replaying { " more" } if @saves == 1 { " truck" } else { " trucks" }
      </b>
    }
    <small>{words.minutes(minutes)}</small>
  </label>
}

view Verdict() {
  live saved = nights.night.routes_with(what_if.fates, :saved)
  live late = nights.night.routes_with(what_if.fates, :late)
  live without = "Without {names(what_if.chosen.map(fix => fix.cause))}, "

  <div class="verdict" role="status">
    <p class="tonight">
      if @saved.is_empty() and @late.is_empty() {
        "Every truck had its copies on time, so there are none to save."
      } else if not what_if.is_replaying {
        "As it happened, " <b class="late">{words.listed(@late)}</b> " left late."
      } else if @saved.is_empty() {
        {@without} <b class="late">{words.listed(@late)}</b> " would still have been late."
      } else {
        {@without} <b class="saved">{words.listed(@saved)}</b> " would have been on time."
        if not @late.is_empty() {
          " " <b class="late">{words.listed(@late)}</b> " would still have been late."
        }
      }
    </p>
    <p class="week">{week_summary()}</p>
  </div>
}

fn week_summary() -> Text {
  late = nights.recorded_week.sum(outcome => outcome.late_count())
  saved = what_if.week_fates.sum(fates => fates.count(fate => fate == :saved))
  summary = "Over the whole week, {words.trucks(late)} left late."
  if what_if.is_replaying { "{summary} This would have saved {saved} of them." } else { summary }
}

// A long list of causes would bury the trucks' names, so it's only counted.
fn names(removed: [Cause]) -> Text {
  if removed.size > 3 { return "these {removed.size} causes" }
  words.listed(removed.map(cause => cause.label.lower_ascii()))
}
