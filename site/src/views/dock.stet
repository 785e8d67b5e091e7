// The night's trucks, in the order in which they're due.
import ../rules/blame { Holdup, Summary }
import ../rules/loading { Outcome }
import ../rules/records { last_minute }
import ../rules/trucks { Truck }
import ../state/nights
import ../state/playback
import ../state/what_if
import ../words
import ./truck_dialog { TruckDialog }

pub view Dock() {
  var opened: Int? = none
  live sentences = summary_sentences(blame.sum_up(what_if.holdups))

  <ul id="dock" class="dock" aria-label="Trucks">
    for index, truck in nights.night.trucks {
      <li><TruckCard index={index} truck={truck} on.click={@opened = index}/></li>
    }
  </ul>
  if not @sentences.is_empty() {
    <p class="blame">
      if what_if.is_replaying { "In the replay: " }
      {@sentences.join(" ")}
    </p>
  }
  if @opened is some(index) { <TruckDialog index={index} on.close={@opened = none}/> }
}

fn summary_sentences(summary: Summary) -> List<Text> {
  var sentences = summary.charges.map(it => {
    in_all = if it.trucks > 1 { " in all" } else { "" }
    "{it.press.label} made {words.trucks(it.trucks)} late, by {it.minutes.with_noun("minute", "minutes")}{in_all}."
  })

  if summary.pages_minutes > 0 {
    alone = if summary.pages_trucks > 0 {
      "made {words.trucks(summary.pages_trucks)} late and "
    } else {
      ""
    }

    added = summary.pages_minutes.with_noun("minute", "minutes")
    sentences.push("Late pages {alone}added {added}, which no press is charged with.")
    if not summary.charges.is_empty() {
      sentences.push(
        "A press's minutes are those that would be left with every edition's pages on time, so fixing the press alone may not win them back."
      )
    }
  }

  sentences
}

view TruckCard(index: Int, truck: Truck, ...button) {
  live recorded = nights.recorded.results[index]
  live replayed = what_if.replayed.results[index]
  live percent_full = cargo_percent(what_if.replayed, nights.night.trucks, index, playback.minute)
  live has_left = playback.minute is some(now)
    and what_if.replayed.ready[index] is some(ready)
    and now >= max(truck.due, ready)

  <button class="plain truck fate-{what_if.fates[index].name}" aria-haspopup="dialog" ...>
    <span class="bay"><TruckPicture percent_full={@percent_full} class.gone={@has_left}/></span>
    <small class="due">"due " <br/> {words.clock(truck.due)}</small>
    <b class="route">{truck.route}</b>
    <span class="result">{words.truck_result(@replayed)}</span>
    <small class="held-up">{holdup_words(what_if.holdups[index])}</small>
    <small class="was">
      if @recorded != @replayed { "was {words.truck_result(@recorded)}" }
    </small>
  </button>
}

fn holdup_words(holdup: Holdup) -> Text {
  var names = List<Text>()
  if holdup.press is some(press) { names.push(press.label) }
  if holdup.pages_minutes > 0 { names.push("late pages") }
  if names.is_empty() { "" } else { "held up by {words.listed(names)}" }
}

// How full a truck is drawn. `minute` is none while the whole night is showing.
fn cargo_percent(outcome: Outcome, fleet: [Truck], index: Int, minute: Int?) -> F64 {
  trucks.percent_full(outcome.outputs, fleet, index, minute else last_minute)
}

view TruckPicture(percent_full: F64, ...svg) {
  <svg viewBox="0 0 80 38" aria-hidden="true" ...>
    <rect class="box" x="1" y="1" width="54" height="28" rx="1.5"/>
    <rect class="cargo" x="4" y="4" width={0.48 * percent_full} height="22"/>
    <path class="bundles" d="M16 4v22M28 4v22M40 4v22M4 11.3h48M4 18.6h48"/>
    <path class="cab" d="M57 9h12l8 10v11H57z"/>
    <path class="window" d="M61 12h7l5 7H61z"/>
    for x in [12, 24, 66] { <circle cx={x} cy="32" r="4.5"/> }
  </svg>
}
