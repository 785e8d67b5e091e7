import icons { Icon }
import ../rules/activities { Cause }
import ../rules/advice
import ../rules/fixes { removal }
import ../rules/ledger
import ../rules/waterfall
import ../state/nights
import ../state/what_if
import ../words

pub view Headline() {
  live late_count = nights.recorded.late_count()
  live minutes = ledger.add_up(nights.accounts)

  <section class="lead">
    <div>
      <h2>
        if @late_count == 0 {
          "Every truck left on time on {words.weekday(nights.night.date)} night"
        } else {
          <em>"{words.capitalized(words.trucks(@late_count))} left late"</em>
          " on {words.weekday(nights.night.date)} night"
        }
      </h2>
      <p class="deck">
        "The presses were scheduled for {@minutes.total().with_commas()} minutes between them, and "
        "{@minutes.of(:good_copies)} of those made good copies. They lost {waterfall.press_losses(@minutes)} themselves, and "
        "{words.waited(@minutes)}."
      </p>
    </div>
    if @late_count > 0 { <Suggestion late_count={@late_count}/> }
  </section>
}

// The one cause whose removal would have saved the most trucks.
view Suggestion(late_count: Int) {
  live best = advice.best_trial(advice.try_each(nights.night, []), late_count)

  <aside class="suggestion">
    if @best is some(trial) {
      cause = trial.cause.label.lower_ascii()
      <p>
        "Removing "
        <b>{cause}</b>
        " would have got {words.trucks(late_count - trial.late_count)} out on time."
      </p>
      <button class="primary" on.click={show_replay(trial.cause)}>
        <Icon name={icons.play}/>
        "Replay without {cause}"
      </button>
    } else {
      <p>"No one cause would have saved a truck. Try removing several, below."</p>
    }
  </aside>
}

fn show_replay(cause: Cause) {
  what_if.replay_with([removal(cause)])
  Window.focus("replay")
  Window.scroll_to("replay")
}
