// The night played again, with the fixes that are chosen.
import icons { Icon }
import ../rules/cause_trials { Trial }
import ../rules/fates { routes_with }
import ../rules/fixes { Fix }
import ../rules/idle_waits { IdleWait }
import ../rules/ledger
import ../state/nights
import ../state/what_if
import ../words
import ./chosen_fixes { ChosenFixes }
import ./dock { Dock }
import ./fix_form { FixForm }
import ./shortlist_rows { Shortlist }
import ./timeline { NightTimeline }

pub view ReplayPanel() {
  live minutes = ledger.add_up(nights.accounts)

  <section class="part" id="replay" tabindex="-1" aria-labelledby="replay-title">
    <header>
      <hgroup>
        <h2 id="replay-title" tabindex="-1">"Replay {words.weekday(nights.night.date)} night"</h2>
        <p>
          "Choose a fix, and see which trucks would have had their copies on time. Click a truck for its story."
        </p>
      </hgroup>
      <button disabled={not what_if.is_replaying} on.click={put_everything_back()}>
        <Icon name={icons.undo_2}/>
        "Put everything back"
      </button>
    </header>
    <div class="bench">
      <div class="levers">
        <fieldset class="switches">
          <legend class="kicker">"Remove from the whole plant"</legend>
          for trial in what_if.trials {
            <Switch trial={trial} minutes={@minutes.of(trial.cause)}/>
          }
        </fieldset>
        <FixForm/>
      </div>
      <div class="stage">
        <div class="plans"><Shortlist/><Chosen/></div>
        <Verdict/>
        <Dock/>
        <NightTimeline/>
      </div>
    </div>
  </section>
}

// That disables the button, so the heading beside it takes the focus, and Tab goes on to the first
// cause. Focusing the whole section would scroll the page.
fn put_everything_back() {
  what_if.replay_with([])
  Window.focus("replay-title")
}

view Switch(trial: Trial, minutes: Int) {
  live saves = what_if.replayed.late_count() - trial.late_count

  <label class="switch step-{trial.cause.step.name}" class.unseen={minutes == 0}>
    <input
      type="checkbox"
      aria-label="Remove {trial.cause.label.lower_ascii()}"
      checked={what_if.is_removed(trial.cause)}
      on.change={what_if.toggle(trial.cause)}
    />
    <span class="cause">{trial.cause.label}</span>
    if @saves > 0 {
      <b class="saves">{words.saves(@saves, is_more: what_if.is_replaying)}</b>
    }
    <small>{words.minutes(minutes)}</small>
  </label>
}

// This takes the focus when a fix that's put back takes its button with it.
view Chosen() {
  <div class="chosen" tabindex="-1" role="group" aria-labelledby="chosen-title">
    <h3 class="kicker" id="chosen-title">"Chosen fixes"</h3>
    if what_if.is_replaying {
      <p>"Press one to put it back."</p>
      <ChosenFixes/>
    } else {
      <p>"None yet, so the night is as it happened."</p>
    }
  </div>
}

view Verdict() {
  live saved = routes_with(nights.night.trucks, what_if.fates, :saved)
  live late = routes_with(nights.night.trucks, what_if.fates, :late)
  live supposing = supposition(what_if.chosen)

  <div class="verdict" role="status">
    <p class="tonight">
      if @saved.is_empty() and @late.is_empty() {
        "Every truck had its copies on time, so there are none to save."
      } else if not what_if.is_replaying {
        "As it happened, " <b class="late">{words.listed(@late)}</b> " left late."
      } else if @saved.is_empty() {
        {@supposing} <b class="late">{words.listed(@late)}</b> " would still have been late."
      } else {
        {@supposing} <b class="saved">{words.listed(@saved)}</b> " would have been on time."
        if not @late.is_empty() {
          " " <b class="late">{words.listed(@late)}</b> " would still have been late."
        }
      }
    </p>
    if not what_if.idle_waits.is_empty() {
      <p class="idle-waits">
        "This replay may promise too little, since a crew could wash up while it waits. "
        "It has {idle_words(what_if.idle_waits)}, and wash up only once they come."
      </p>
    }
    <p class="week">{week_summary()}</p>
  </div>
}

// "Bertha stand idle for the Valley pages and Comet for the Sport pages".
fn idle_words(waits: [IdleWait]) -> Text {
  words.listed(List.filled_by(waits.size, i => {
    verb = if i == 0 { " stand idle" } else { "" }
    "{waits[i].press.label}{verb} for the {waits[i].edition.label} pages"
  }))
}

fn week_summary() -> Text {
  late = nights.recorded_week.sum(outcome => outcome.late_count())
  saved = what_if.week_fates.sum(fates => fates.count(fate => fate == :saved))
  summary = "Over the whole week, {words.trucks(late)} left late."
  if what_if.is_replaying { "{summary} This would have saved {saved} of them." } else { summary }
}

// A long list of fixes would bury the trucks' names, so it's only counted.
fn supposition(chosen: [Fix]) -> Text {
  if chosen.size > 3 { return "With these {chosen.size} fixes, " }

  // The halves come last, so that "half of" doesn't seem to cover the others.
  names = chosen.sorted_by(fix => fix.size == :half).map(fix => words.fix_among(fix, chosen))
  "Without {words.listed(names)}, "
}
