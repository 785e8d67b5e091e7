// Adds up each run's minutes. A run is rounded to whole minutes just once, here, so every chart is
// a sum of the same whole numbers and agrees with every other.
import ./activities { Activity, Step }
import ./groups { Dimension, Group }
import ./minutes { divide, share }
import ./plant { Crew, Edition, Press, Supplier }
import ./records { Run }
import ./tally { Tally, minute_ms }

part proofs/ledger

// Where one run's scheduled minutes went.
pub type Account {
  pub readonly press: Press,
  pub readonly edition: Edition,
  pub readonly crew: Crew,
  pub readonly supplier: Supplier,
  pub readonly scheduled: Int,
  pub readonly minutes: Tally,
}
  claim @minutes.total() == @scheduled

// An account has its run's labels and length, and each activity has its own shares of the run's
// minutes, to within a minute.
pub spec fn Account.is_for(self, run: Run) -> Bool {
  @scheduled == run.end() - run.start
    and (@press, @edition, @crew, @supplier) == (run.press, run.edition, run.crew, run.supplier)
    and every activity: Activity {
      (@minutes.of(activity) * minute_ms - shares_until(run, run.end(), activity)).abs() < minute_ms
    }
}

pub fn Account.new(run: Run) -> Account {
  claim result.is_for(run)

  // Rounding never moves a minute of waiting to the press, or one of the press's to waiting.
  claim result.minutes.waiting() == max(0, run.pages_in - run.start)

  // Pages that met their deadline are never called late.
  claim result.minutes.of(:late_pages) == max(0, run.pages_in - max(run.start, run.pages_due))

  // The productive minutes are what the good copies take at top speed, to within a minute.
  spec good_ms = run.readings.sum(reading => reading.good * run.press.copy_ms)
  claim (result.minutes.of(:good_copies) * minute_ms - good_ms).abs() < minute_ms

  // A whole step is out by less than a minute too, however many activities it has.
  claim every step: Step {
    (result.minutes.of_step(step) * minute_ms - step_shares(run, step)).abs() < minute_ms
  }

  Account {
    press: run.press,
    edition: run.edition,
    crew: run.crew,
    supplier: run.supplier,
    scheduled: run.readings.size,
    minutes: tally_of(run).in_minutes(),
  }
}

spec fn shares_until(run: Run, until: Int, activity: Activity) -> Int {
  range_list(run.start, until).sum(minute => share(run, minute, activity))
}

spec fn step_shares(run: Run, step: Step) -> Int {
  Activity.all.sum(it => if it.step == step { shares_until(run, run.end(), it) } else { 0 })
}

// Where a run's milliseconds went.
fn tally_of(run: Run) -> Tally {
  claim every activity: Activity {
    result.of(activity) == shares_until(run, run.end(), activity)
  }

  claim every step: Step { result.of_step(step) == step_shares(run, step) }
  claim result.total() == run.readings.size * minute_ms
  claim result.waiting() == max(0, run.pages_in - run.start) * minute_ms
  claim result.of(:late_pages) == max(0, run.pages_in - max(run.start, run.pages_due)) * minute_ms
  claim result.of(:good_copies) == run.readings.sum(reading => reading.good * run.press.copy_ms)

  var tally = Tally()
  for minute in run.start..run.end() {
    invariant tally.waiting() == max(0, min(minute, run.pages_in) - run.start) * minute_ms
    invariant tally.of(:late_pages)
      == max(0, min(minute, run.pages_in) - max(run.start, run.pages_due)) * minute_ms

    tally = tally.plus(divide(run, minute))
  }

  tally
}

fn Account.is_in(self, group: Group) -> Bool {
  match group {
    :press(press) => @press == press
    :edition(edition) => @edition == edition
    :crew(crew) => @crew == crew
    :supplier(supplier) => @supplier == supplier
  }
}

// The one group that an account is in, in a dimension.
spec fn Account.group_in(self, dimension: Dimension) -> Group {
  match dimension {
    :press => :press(@press)
    :edition => :edition(@edition)
    :crew => :crew(@crew)
    :supplier => :supplier(@supplier)
  }
}

spec fn Account.matches(self, groups: [Group]) -> Bool {
  every group in groups { @group_in(group.dimension()) == group }
}

// The accounts that are in every one of the groups.
pub fn within(accounts: [Account], groups: [Group]) -> List<Account> {
  claim result == accounts.filter(account => account.matches(groups))

  accounts.filter(account => groups.all(group => account.is_in(group)))
}

pub fn add_up(accounts: [Account]) -> Tally {
  // Productive time and the losses add up exactly to the scheduled time, for any choice of runs.
  claim result.total() == accounts.sum(account => account.scheduled)
  claim every activity: Activity {
    result.of(activity) == accounts.sum(account => account.minutes.of(activity))
  }

  var sum = Tally()
  for account in accounts { sum = sum.plus(account.minutes) }
  sum
}

pub data GroupTotal { key group: Group, minutes: Tally }

// A total for each of a dimension's groups, among the accounts that `chosen` lets through. A group
// that's chosen in this same dimension doesn't hide the others, so that they can be compared.
pub fn break_down(accounts: [Account], dimension: Dimension, chosen: [Group]) -> List<GroupTotal> {
  spec elsewhere = chosen.filter(group => group.dimension() != dimension)
  spec matching = accounts.filter(account => account.matches(elsewhere))

  // Each bar has just its own group's runs, and between them the bars have every run once.
  claim every row in result {
    every activity: Activity {
      row.minutes.of(activity) == matching.sum(it => it.minutes_for(row.group, activity))
    }
  }

  claim every activity: Activity {
    result.sum(row => row.minutes.of(activity)) == matching.sum(it => it.minutes.of(activity))
  }

  shown = within(accounts, chosen.filter(group => group.dimension() != dimension))
  groups = dimension.groups()
  rows = groups.map(group => total_of(shown, group))
  prove shown == matching
  prove every account in shown { groups.count(it => it == account.group_in(dimension)) == 1 }

  prove every activity: Activity {
    rows.sum(row => row.minutes.of(activity)) == shown.sum(it => it.minutes.of(activity))
  } by {
    bars_add_up(shown, dimension, groups, rows, activity)
  }

  rows
}

fn total_of(accounts: [Account], group: Group) -> GroupTotal {
  claim result.group == group
  claim every activity: Activity {
    result.minutes.of(activity) == accounts.sum(it => it.minutes_for(group, activity))
  }

  GroupTotal { group, minutes: add_up(within(accounts, [group])) }
}

// What an account adds to a group's bar.
spec fn Account.minutes_for(self, group: Group, activity: Activity) -> Int {
  if @matches([group]) { @minutes.of(activity) } else { 0 }
}
