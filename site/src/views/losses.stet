// The waterfall, and the charts that it filters.
import icons { Icon }
import ../rules/focus { Focus }
import ../rules/groups { Dimension }
import ../state/filters
import ../state/nights
import ../words
import ./breakdowns { Breakdown, CauseChart }
import ./waterfall_chart { WaterfallChart }

pub view Losses() {
  <section class="part" aria-labelledby="losses">
    <header>
      <hgroup>
        <h2 id="losses">"Where the minutes went"</h2>
        <p>"Click a step to filter the charts, or a chart's bar to filter the waterfall."</p>
      </hgroup>
      <Controls/>
    </header>
    <div class="overview">
      if filters.minutes.total() == 0 {
        <p class="empty">
          "No run matches all of these filters. Take one away to see its minutes."
        </p>
      } else {
        <WaterfallChart minutes={filters.minutes}/>
      }
      <div>
        <h3 class="subject">
          {title(filters.focus)} ": " {words.minutes(filters.focus.narrow(filters.minutes).total())}
        </h3>
        <p class="method">{method(filters.focus.widened())}</p>
        <CauseChart/>
      </div>
    </div>
    <div class="breakdowns">
      for dimension in Dimension.all { <Breakdown dimension={dimension}/> }
    </div>
    <p class="footnote">
      if filters.focus.includes_waiting() {
        "These four charts' percentages are of each one's scheduled time. Waiting is shown where it happened, and isn't held against the press, its crew or its paper."
      } else {
        "These four charts' percentages are of the time that each one had its pages, so they leave out waiting, and any wash-up that was done during it."
      }
    </p>
  </section>
}

view Controls() {
  <div class="row" tabindex="-1">
    for group in filters.groups key group {
      <button
        class="small chip"
        aria-label="Stop filtering by {group.label()}"
        on.click={filters.toggle_group(group)}
      >
        <span class="muted">{group.dimension().label}</span>
        {group.label()}
        <Icon name={icons.x}/>
      </button>
    }
    if filters.is_narrowed {
      <button class="small ghost" on.click={filters.clear()}>"Clear filters"</button>
    }
    <div class="segmented" role="group" aria-label="Period">
      <button aria-pressed={not filters.is_whole_week} on.click={filters.show_whole_week(false)}>
        "{words.weekday(nights.night.date)} night"
      </button>
      <button aria-pressed={filters.is_whole_week} on.click={filters.show_whole_week(true)}>
        "Whole week"
      </button>
    </div>
  </div>
}

fn title(focus: Focus) -> Text {
  match focus {
    :everything => "Scheduled time"
    :press_losses => "Lost on the press"
    :step(step) => step.label
    :cause(cause) => cause.label
  }
}

// How these minutes were worked out from the records.
fn method(focus: Focus) -> Text {
  match focus {
    :everything => "From the start of the shift until each press's last copy."
    :step(:waiting) => "Every minute before an edition's pages came in. A wash-up or a fault during the wait isn't charged to the press. The charts below show who was kept waiting, and not who's to blame."
    :step(:setup) => "Washing up and hanging plates, once the pages are in. A minute in which any copy came off the press, good or spoiled, is running time instead."
    :step(:stops) => "A minute with no copies at all counts once, for the open notice that opened first. Unlogged stops are the time that the press stood with no notice, and the copies that the counters missed while it ran."
    :step(:slow) =>
      "The copies given up by running below top speed, as the time that they'd take at top speed."
    :step(:spoilage) => "The copies that were thrown away once the pages were in, as the time that they'd take at top speed."
    :step(:good) =>
      "The time that the good copies would have taken at top speed, with nothing going wrong."
    :press_losses | :cause(_) => "Everything but good copies and waiting for pages."
  }
}
