import ../rules/ledger
import ../rules/waterfall
import ../state/nights
import ../words

pub view Headline() {
  live late_count = nights.recorded.late_count()
  live minutes = ledger.add_up(nights.accounts)
  live waited = @minutes.of(:late_pages)

  <section class="lead">
    <div>
      <h2>
        if @late_count == 0 {
          "Every truck left on time on {words.weekday(nights.night.date)} night"
        } else {
          <em>"{words.capitalized(words.trucks(@late_count))} left late"</em>
          " on {words.weekday(nights.night.date)} night"
        }
      </h2>
      <p class="deck">
        "The presses were scheduled for {@minutes.total().with_commas()} minutes between them, and "
        "{@minutes.of(:good_copies)} made good copies. They lost {waterfall.press_losses(@minutes)} themselves, and "
        if @waited == 0 {
          "never waited for pages."
        } else {
          "waited {@waited} more for late pages."
        }
      </p>
    </div>
  </section>
}
