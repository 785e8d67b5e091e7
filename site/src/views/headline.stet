import icons { Icon }
import ../rules/fixes { Fix }
import ../rules/ledger
import ../rules/shortlist { best_fixes }
import ../rules/waterfall
import ../state/nights
import ../state/what_if
import ../words

pub view Headline() {
  live late_count = nights.recorded.late_count()
  live minutes = ledger.add_up(nights.accounts)

  <section class="lead">
    <div>
      <h2>
        if @late_count == 0 {
          "Every truck left on time on {words.weekday(nights.night.date)} night"
        } else {
          <em>"{words.capitalized(words.trucks(@late_count))} left late"</em>
          " on {words.weekday(nights.night.date)} night"
        }
      </h2>
      <p class="deck">
        "The presses were scheduled for {@minutes.total().with_commas()} minutes between them, and "
        "{@minutes.of(:good_copies)} of those made good copies. They lost {waterfall.press_losses(@minutes)} themselves, and "
        "{words.waited(@minutes)}."
      </p>
    </div>
    if @late_count > 0 { <Suggestion/> }
  </section>
}

// The shortlist's best fix for this night alone, with nothing else chosen.
view Suggestion() {
  live ranked = best_fixes([nights.night], [])

  <aside class="suggestion">
    if @ranked.first() is some(best) {
      <p>
        "Removing "
        <b>{words.fix(best.fix)}</b>
        " would have got {words.trucks(best.trucks)} out on time, "
        "and taken {best.minutes.with_noun("minute", "minutes")} off the night's lateness."
      </p>
      <button class="primary" on.click={show_replay(best.fix)}>
        <Icon name={icons.play}/>
        "Replay without {words.fix(best.fix)}"
      </button>
    } else {
      <p>"No one fix that the shortlist tries would have saved a truck. Try several, below."</p>
    }
  </aside>
}

fn show_replay(fix: Fix) {
  what_if.replay_with([fix])
  Window.focus("replay")
  Window.scroll_to("replay")

  // On a phone, the trucks are more than a screen below the section's top.
  Window.scroll_into_view("dock")
}
