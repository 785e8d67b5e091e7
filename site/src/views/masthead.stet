import ../rules/loading { Outcome }
import ../state/filters
import ../state/nights
import ../state/playback
import ../state/what_if
import ../words

pub view Masthead() {
  <header>
    <div class="title">
      <span class="inks" aria-hidden="true"><i></i><i></i><i></i><i></i></span>
      <h1>"Where Press Time Goes"</h1>
      <p>"A made-up newspaper plant, January 2027"</p>
    </div>
    <nav aria-label="Nights">
      for day, outcome in nights.recorded_week key day {
        <NightButton day={day} outcome={outcome}/>
      }
    </nav>
  </header>
}

// A night, with a mark for each of its trucks.
view NightButton(day: Int, outcome: Outcome) {
  live date = nights.week[day].date
  live name = words.weekday(@date)
  live saved = what_if.week_fates[day].count(fate => fate == :saved)
  live tip = "{words.capitalized(words.trucks(outcome.late_count()))} late"
    + if @saved > 0 { ", and the replay saves {@saved}" } else { "" }

  fn open_night() {
    nights.open(day)
    filters.show_whole_week(false)
    playback.show_whole_night()
  }

  <button
    class="plain night"
    aria-label="{@name}, {words.trucks(outcome.late_count())} late"
    data-tip={@tip}
    aria-pressed={day == nights.day}
    on.click={open_night()}
  >
    <span class="date"><b>{@name.first_bytes(3)}</b>" {@date.day}"</span>
    <span class="marks">
      for index, fate in what_if.week_fates[day] key index { <i class={fate.name}></i> }
    </span>
  </button>
}
