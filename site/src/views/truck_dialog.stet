// One truck's night: how it filled, and what would have had it ready sooner.
import icons { Icon }
import widgets/dialog
import ../rules/blame { Holdup }
import ../rules/cause_trials { Gain }
import ../rules/loading { Outcome }
import ../rules/shortages { Shortage, shortages_of }
import ../rules/trucks { Truck }
import ../state/nights
import ../state/what_if
import ../words { percent }
import ./chosen_fixes { ChosenFixes }

pub view TruckDialog(index: Int, on.close) {
  live truck = nights.night.trucks[index]
  live gains = cause_trials.gains(what_if.trials, what_if.replayed, index)
  live shortages = shortages_of(what_if.replayed, nights.night.trucks, index)

  <dialog.Dialog class="truck-story" aria-label="{@truck.route} truck" on.close={on.close()}>
    <div class="top">
      <h2>{@truck.route}</h2>
      <button class="ghost icon" aria-label="Close" on.click={on.close()}>
        <Icon name={icons.x}/>
      </button>
    </div>
    <p class="story">
      "It was due out at {words.clock(@truck.due)} with {load_words(@truck)} copies. "
      "It was {ready_words(nights.recorded, index)}."
      if what_if.is_replaying {
        " In the replay, it's {ready_words(what_if.replayed, index)}."
      }
    </p>
    if not @shortages.is_empty() {
      <p class="shortage">
        if what_if.is_replaying {
          "At {words.clock(@truck.due)} in the replay, it's "
        } else {
          "At {words.clock(@truck.due)} it was "
        }
        "still short of {words.listed(@shortages.map(shortage_words))}."
      </p>
    }
    if pages_words(what_if.holdups[index]) is some(sentence) {
      <p class="pages-part">{sentence}</p>
    }
    <FillChart index={index} truck={@truck}/>
    <div class="gains" tabindex="-1">
      <h3>"What would have had it ready sooner"</h3>
      for gain in @gains {
        <GainRow gain={gain} truck={@truck} largest={@gains.first()?.minutes else 0}/>
      }
      if @gains.is_empty() {
        <p class="muted">"No one cause would have won it a minute."</p>
      }
      if what_if.is_replaying {
        <div class="row fixed-already">"Fixed already:" <ChosenFixes/></div>
      }
    </div>
  </dialog.Dialog>
}

fn load_words(truck: Truck) -> Text {
  words.listed(truck.loads.map(load => "{load.copies.with_commas()} {load.edition.label}"))
}

fn shortage_words(shortage: Shortage) -> Text {
  copies = "{shortage.copies.with_commas()} {shortage.edition.label} {if shortage.copies == 1 { "copy" } else { "copies" }}"
  if shortage.press is some(press) {
    "{copies} from {press.label}"
  } else {
    "{copies} that no press printed"
  }
}

expect shortage_words(Shortage { edition: :city, copies: 1, got_at: none, press: none })
  == "1 City copy that no press printed"

// Says why the press that printed the missing copies isn't charged with all of the lateness.
fn pages_words(holdup: Holdup) -> Text? {
  if holdup.pages_minutes == 0 { return none }
  press =
    holdup.press else return "Late pages account for all of its lateness, so no press is charged."
  "Late pages account for {words.minutes(holdup.pages_minutes)} of its lateness, and {press.label} for the other {words.minutes(holdup.press_minutes)}."
}

fn ready_words(outcome: Outcome, index: Int) -> Text {
  minute = outcome.ready[index] else return "never filled"
  "full at {words.clock(minute)} ({words.truck_result(outcome.results[index])})"
}

// The copies aboard, through the night. A unit across is a minute, and the whole load is 100 high.
view FillChart(index: Int, truck: Truck) {
  <figure class="fill">
    <div class="plot">
      <svg
        viewBox="0 0 {nights.length} 100"
        preserveAspectRatio="none"
        role="img"
        aria-label="Copies aboard through the night"
      >
        <polyline class="recorded" points={fill_points(nights.recorded, index)}/>
        if what_if.is_replaying {
          <polyline class="replayed" points={fill_points(what_if.replayed, index)}/>
        }
      </svg>
      <span class="full">"full"</span>
      <span class="empty-mark">"empty"</span>
      <span class="due" style.left="{percent(truck.due, nights.length)}%">
        <b>"due {words.clock(truck.due)}"</b>
      </span>
      for hour in 0..=nights.length / 60 {
        <span class="hour" style.left="{percent(hour * 60, nights.length)}%">
          {words.clock(hour * 60)}
        </span>
      }
    </div>
    <figcaption>
      <span class="recorded">"Copies aboard, as recorded"</span>
      if what_if.is_replaying { <span class="replayed">"In the replay"</span> }
    </figcaption>
  </figure>
}

fn fill_points(outcome: Outcome, index: Int) -> Text {
  points = List.filled_by(nights.length + 1, minute => {
    full = trucks.percent_full(outcome.outputs, nights.night.trucks, index, minute)
    "{minute},{(100.0 - full).to_fixed(1)}"
  })

  points.join(" ")
}

view GainRow(gain: Gain, truck: Truck, largest: Int) {
  live truck_result = truck.result_if_ready(some(gain.ready))

  <button class="plain gain step-{gain.cause.step.name}" on.click={what_if.toggle(gain.cause)}>
    <span class="cause">"Remove {gain.cause.label.lower_ascii()}"</span>
    <span class="track"><i style.width="{percent(gain.minutes, largest)}%"></i></span>
    <span class="won">"{gain.minutes} min sooner"</span>
    <b class.on-time={@truck_result is :on_time(_)}>{words.truck_result(@truck_result)}</b>
  </button>
}
