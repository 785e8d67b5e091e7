// What a truck was still short of at its due time.
import ./lanes { Lane, on_lanes }
import ./loading { Outcome }
import ./plant { Edition, Press }
import ./records { Minute, last_minute }
import ./tally { minute_ms }
import ./trucks { Output, Truck, carried, existing, has_whole_load, made_by, needed }

part proofs/shortages

// `copies` are the truck's own, and it got the last of them at `got_at`, or never. `press` is none
// only if no press printed the edition at all.
pub data Shortage { key edition: Edition, copies: Int, got_at: Minute?, press: Press? }

// The rule itself: how many of a truck's own copies of an edition it lacks at some minute, when the
// trucks ahead of it take theirs first.
spec fn lacking(
  outputs: [Output],
  fleet: [Truck],
  index: Int,
  edition: Edition,
  minute: Int,
) -> Int {
  require 0 <= index < fleet.size

  left_over = existing(outputs, edition, minute) - fleet[..index].sum(it => carried(it, edition))
  max(0, carried(fleet[index], edition) - max(0, left_over))
}

// It has the copies that were lacking when the truck was due, and the minute when none were.
spec fn Shortage.is_true(self, outputs: [Output], fleet: [Truck], index: Int) -> Bool {
  require 0 <= index < fleet.size

  @copies == lacking(outputs, fleet, index, @edition, fleet[index].due)
    and @last_wanted() > fleet[index].due
    and every minute in fleet[index].due..=min(@last_wanted(), last_minute) {
      (lacking(outputs, fleet, index, @edition, minute) == 0)
        == (@got_at is some(got) and got == minute)
    }
}

// Good copies of an edition came off this press in the minute that ended at `minute`.
spec fn came_off(lanes: [Lane], press: Press, edition: Edition, minute: Int) -> Bool {
  any lane in lanes {
    lane.press == press and any timeline in lane.timelines {
      timeline.edition == edition and any it in timeline.stretches {
        it.good > 0 and (minute - 1) * minute_ms < it.to <= minute * minute_ms
      }
    }
  }
}

// If the truck got its copies, a press is named, and that one printed some as it got the last.
spec fn Shortage.names_printer(self, lanes: [Lane]) -> Bool {
  if @got_at is some(minute) {
    @press is some(press) and came_off(lanes, press, @edition, minute)
  }
}

pub fn shortages_of(outcome: Outcome, fleet: [Truck], index: Int) -> List<Shortage> {
  require 0 <= index < fleet.size

  // A truck is short of something just when it's late, and never of more than it carries.
  claim if outcome.loads_truly(fleet) {
    result.is_empty() == (outcome.results[index] is :on_time(_))
  }

  claim every it in result { 0 < it.copies <= carried(fleet[index], it.edition) }

  // Each edition that it lacked is there once, with the right figures.
  claim every edition: Edition {
    result.count(it => it.edition == edition)
      == Int(lacking(outcome.outputs, fleet, index, edition, fleet[index].due) > 0)
  }

  claim every it in result { it.is_true(outcome.outputs, fleet, index) }

  claim if outcome.loads_truly(fleet) {
    every it in result { it.names_printer(outcome.lanes) }
  }

  // The edition that it got last comes first, and ties are in the order of the charts' bars.
  claim every i in 1..result.size {
    (ahead, behind) = (result[i - 1], result[i])
    ahead.last_wanted() > behind.last_wanted()
      or (ahead.got_at == behind.got_at and Int(ahead.edition) <= Int(behind.edition))
  }

  // So the first is one that a late truck waited for until it was full.
  claim if outcome.loads_truly(fleet) and outcome.results[index] is :late(delay) {
    result[0].got_at is some(minute)
      and minute == fleet[index].due + delay
      and result[0].press is not none
  }

  var found = List<Shortage>()
  for at, edition in Edition.all {
    invariant every other: Edition {
      found.count(it => it.edition == other) == Int(
        Int(other) < at and lacking(outcome.outputs, fleet, index, other, fleet[index].due) > 0
      )
    }

    if shortage_of(outcome, fleet, index, edition) is some(shortage) { found.push(shortage) }
  }

  found.sort_by(it => (-it.last_wanted(), Int(it.edition)))
  prove every minute in 0..=last_minute {
    has_whole_load(outcome.outputs, fleet, index, minute)
      == every edition: Edition { lacking(outcome.outputs, fleet, index, edition, minute) == 0 }
  } by {
    full_lacks_nothing(outcome.outputs, fleet, index, minute)
  }

  if outcome.ready.get(index) is some(some(ready)) {
    proof first_ends_last(found, outcome.outputs, fleet, index, ready)
  }

  found
}

// Copies that never come are later than any that do.
fn Shortage.last_wanted(self) -> Int {
  if @got_at is some(minute) { minute } else { last_minute + 1 }
}

fn shortage_of(outcome: Outcome, fleet: [Truck], index: Int, edition: Edition) -> Shortage? {
  require 0 <= index < fleet.size
  claim (result is none) == (lacking(outcome.outputs, fleet, index, edition, fleet[index].due) == 0)
  claim if result is some(it) {
    it.edition == edition and it.is_true(outcome.outputs, fleet, index)
  }

  claim if outcome.loads_truly(fleet) and result is some(it) { it.names_printer(outcome.lanes) }

  (truck, wanted) = (fleet[index], needed(fleet, index, edition))

  // Any more that are missing belong to the trucks ahead of it.
  copies = min(truck.copies_of(edition), wanted - made_by(outcome.outputs, edition, truck.due))
  if copies <= 0 { return none }
  got_at = first_with(outcome.outputs, edition, wanted, truck.due)
  if got_at is some(minute) {
    proof some_press_printed(outcome.lanes, edition, minute)
  }

  Shortage { edition, copies, got_at, press: printer(outcome.lanes, edition, got_at) }
}

// The first minute, from `from` on, when this many good copies exist.
fn first_with(outputs: [Output], edition: Edition, copies: Int, from: Minute) -> Minute? {
  for minute in from..=last_minute {
    if made_by(outputs, edition, minute) >= copies { return some(minute) }
  }

  none
}

// The first press whose copies of an edition reached the dock at this minute, or with none, at any.
fn printer(lanes: [Lane], edition: Edition, minute: Minute?) -> Press? {
  claim if minute is some(at) {
    if result is some(press) {
      came_off(lanes, press, edition, at)
    } else {
      every press: Press { not came_off(lanes, press, edition, at) }
    }
  }

  Press.all.first_where(press => {
    lanes.any(lane => lane.press == press and delivers(lane, edition, minute))
  })
}

fn delivers(lane: Lane, edition: Edition, minute: Minute?) -> Bool {
  lane.timelines.any(
    timeline => timeline.edition == edition and timeline.stretches.any(stretch => {
      stretch.good > 0 and (minute is not some(at) or stretch.to.ceil_div(minute_ms) == at)
    })
  )
}
