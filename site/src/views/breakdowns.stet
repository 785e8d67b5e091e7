// Bar charts of the minutes that are in focus.
import ../rules/activities { Step }
import ../rules/groups { Dimension }
import ../rules/ledger { GroupTotal }
import ../rules/tally { Tally }
import ../state/filters
import ../words { percent }

pub view CauseChart() {
  live ranked = filters.focus.widened().ranked_causes(filters.minutes)
  live longest = @ranked.map(cause => filters.minutes.of(cause)).max() else 0

  <div class="chart by-cause" role="group" aria-label="By cause">
    for cause in @ranked key cause {
      <Row
        label={cause.label}
        minutes={Tally.only(cause, filters.minutes.of(cause))}
        longest={@longest}
        whole={none}
        aria-pressed={filters.focus == :cause(cause)}
        on.click={filters.toggle_focus(:cause(cause))}
      />
    }
  </div>
}

pub view Breakdown(dimension: Dimension) {
  live totals = ledger.break_down(filters.accounts, dimension, filters.groups)
  live longest = @totals.map(total => filters.focus.narrow(total.minutes).total()).max() else 0

  // A bar with no runs is disabled once it's no longer chosen, so its chart takes the focus.
  fn toggle(total: GroupTotal) {
    filters.toggle_group(total.group)
    if total.minutes.total() == 0 { Window.focus("by-{dimension.name}") }
  }

  <div
    id="by-{dimension.name}"
    class="chart by-{dimension.name}"
    tabindex="-1"
    role="group"
    aria-label="By {dimension.label.lower_ascii()}"
  >
    <h3>"By {dimension.label.lower_ascii()}"</h3>
    for total in @totals {
      is_chosen = filters.groups.has(total.group)
      <Row
        label={total.group.label()}
        minutes={filters.focus.narrow(total.minutes)}
        longest={@longest}
        whole={filters.focus.whole(total.minutes)}
        aria-pressed={is_chosen}
        disabled={total.minutes.total() == 0 and not is_chosen}
        on.click={toggle(total)}
      />
    }
  </div>
}

// A bar with a piece for each step. `whole` is what its percentage is of, and 0 if nothing ran.
view Row(label: Str, minutes: Tally, longest: Int, whole: Int?, ...button) {
  <button class="plain bar-row" ...>
    <span class="label">{label}</span>
    <span class="pieces">
      if whole == some(0) { <small>"no runs"</small> }
      for step in Step.all if minutes.of_step(step) > 0 {
        <i class="step-{step.name}" style.width="{percent(minutes.of_step(step), longest)}%"></i>
      }
    </span>
    if whole != some(0) {
      <b>{minutes.total().with_commas()}</b>
      if whole is some(all) {
        <small class="share">"{percent(minutes.total(), all).to_fixed(0)}%"</small>
      }
    }
  </button>
}
