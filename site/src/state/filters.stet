// What the waterfall and its charts are narrowed to.
import ../rules/focus { Focus }
import ../rules/groups { Group, toggled }
import ../rules/ledger
import ./nights

pub var focus = Focus.press_losses
pub var groups: List<Group> = []
pub var is_whole_week = false

pub live accounts = if @is_whole_week {
  nights.week_accounts.flat_map(it => it)
} else {
  nights.accounts
}

pub live minutes = ledger.add_up(ledger.within(@accounts, @groups))
pub live is_narrowed = @focus != :press_losses or not @groups.is_empty()

// Choosing what's chosen already goes back up: from a cause to its step, and then to all the
// losses.
pub fn toggle_focus(chosen: Focus) {
  @focus = if @focus != chosen {
    chosen
  } else if chosen is :cause(_) {
    chosen.widened()
  } else {
    :press_losses
  }
}

pub fn toggle_group(group: Group) { @groups = toggled(@groups, group) }

pub fn show_whole_week(is_wanted: Bool) { @is_whole_week = is_wanted }

pub fn clear() {
  @focus = :press_losses
  @groups = []
}
