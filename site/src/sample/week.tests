import ../rules/activities { causes }
import ../rules/ledger
import ../rules/plant { Edition }
import ../rules/records { Minute }

// Reads the good-copy counters forward until they reach a number.
fn minute_reaching(night: Night, edition: Edition, copies: Int) -> Int {
  run = night.runs().first_where(it => it.edition == edition) else panic("It wasn't printed.")
  var counter = 0
  for i, reading in run.readings {
    counter += reading.good
    if counter >= copies { return run.start + i + 1 }
  }

  panic("Too few were printed.")
}

test "the week has good and bad nights, and ends with three late trucks" {
  expect make_up_week().map(night => night.as_recorded().late_count()) == [1, 4, 2, 0, 7, 3, 3]
}

test "every cause of loss turns up during the week" {
  minutes = ledger.add_up(make_up_week().flat_map(night => night.accounts()))
  for cause in causes { expect minutes.of(cause) > 0 }
}

test "trucks are listed, and so loaded, in the order in which they're due" {
  dues = plan.fleet.map(truck => truck.due)
  expect dues == dues.sorted()
}

test "a press only waits for pages that really are late" {
  for run in make_up_week().flat_map(night => night.runs()) { expect run.pages_due <= run.start }
}

test "a run ends with its last good copy, so a press is never scheduled to stand idle" {
  for run in make_up_week().flat_map(night => night.runs()) {
    expect run.readings.last() is some(last) and last.good > 0
  }
}

test "each truck is ready when the raw counters say so" {
  for night in make_up_week() {
    var promised = Map<Edition, Int>()
    (recorded, replayed) = (night.as_recorded(), night.with_fixes([]))
    for index, truck in night.trucks {
      var ready = 0
      for load in truck.loads {
        promised.get_or_insert(load.edition, 0) += load.copies
        ready = max(ready, minute_reaching(night, load.edition, promised[load.edition]))
      }

      expect recorded.ready[index] == Minute.of(ready)
      expect replayed.ready[index] == Minute.of(ready)
    }
  }
}
