import ../rules/focus { Focus }
import ../rules/tally { Tally }
import ../rules/waterfall
import ../state/filters
import ../words { percent }

pub view WaterfallChart(minutes: Tally) {
  live scheduled = minutes.total()

  <div class="waterfall" role="group" aria-label="Waterfall">
    <button
      class="plain bracket"
      aria-pressed={filters.focus == :press_losses}
      on.click={filters.toggle_focus(:press_losses)}
    >
      "Lost on the press: " <b>{words.minutes(waterfall.press_losses(minutes))}</b>
    </button>
    <Column
      class="step-scheduled"
      focus={:everything}
      label="Scheduled"
      base={0}
      minutes={@scheduled}
      whole={@scheduled}
    />
    for bar in waterfall.bars(minutes) {
      <Column
        class="step-{bar.step.name}"
        focus={:step(bar.step)}
        label={bar.step.label}
        base={bar.base}
        minutes={bar.minutes}
        whole={@scheduled}
      />
    }
  </div>
}

// The style sheet draws the bar from `--base` and `--size`, upright or on its side.
view Column(focus: Focus, label: Str, base: Int, minutes: Int, whole: Int, ...button) {
  <button
    class="plain column"
    aria-label="{label}, {words.minutes(minutes)}"
    aria-pressed={filters.focus.widened() == focus}
    on.click={filters.toggle_focus(focus)}
    ...
  >
    <span class="track">
      <span
        class="bar"
        style.--base="{percent(base, whole)}%"
        style.--size="{percent(minutes, whole)}%"
      >
        <b>{minutes.with_commas()}</b>
      </span>
    </span>
    <span class="name">{label}</span>
    <small>"{percent(minutes, whole).to_fixed(1)}%"</small>
  </button>
}
