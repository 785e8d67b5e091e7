// When each truck has its copies. Trucks are loaded in the order in which they're listed, so a
// truck gets an edition's copies only after every earlier truck has had its own. A Night lists them
// in the order in which they're due.
import ./plant { Edition }
import ./records { Copies, Minute, last_minute }

part proofs/trucks

pub data Load { key edition: Edition, copies: Copies }
pub data Truck { key route: Text, due: Minute, loads: List<Load> }

// Good copies that are known to exist from this minute on.
pub data Batch { minute: Int, copies: Copies }

// The good copies that one run made.
pub data Output { edition: Edition, batches: List<Batch> }

// The rule itself: a truck has its whole load once, for each edition that it carries, there are
// good copies enough for it and for all the trucks ahead of it.
pub spec fn has_whole_load(outputs: [Output], trucks: [Truck], index: Int, minute: Int) -> Bool {
  every load in trucks[index].loads {
    load.copies == 0
      or existing(outputs, load.edition, minute)
        >= trucks[..index + 1].sum(it => carried(it, load.edition))
  }
}

pub spec fn existing(outputs: [Output], edition: Edition, minute: Int) -> Int {
  outputs.sum(output => if output.edition == edition { printed(output, minute) } else { 0 })
}

pub spec fn printed(output: Output, minute: Int) -> Int {
  output.batches.sum(batch => if batch.minute <= minute { batch.copies } else { 0 })
}

pub spec fn carried(truck: Truck, edition: Edition) -> Int {
  claim result >= 0

  truck.loads.sum(load => if load.edition == edition { load.copies } else { 0 })
}

pub fn made_by(outputs: [Output], edition: Edition, minute: Int) -> Int {
  claim result == existing(outputs, edition, minute)

  var made = 0
  for output in outputs {
    if output.edition == edition { made += output.made_by(minute) }
  }

  made
}

fn Output.made_by(self, minute: Int) -> Int {
  claim result == printed(self, minute)

  @batches.sum(batch => if batch.minute <= minute { batch.copies } else { 0 })
}

pub fn Truck.copies_of(self, edition: Edition) -> Int {
  claim result == carried(self, edition)

  @loads.sum(load => if load.edition == edition { load.copies } else { 0 })
}

// How many good copies of an edition have to exist before this truck has all of its own.
pub fn needed(trucks: [Truck], index: Int, edition: Edition) -> Int {
  claim result == trucks[..index + 1].sum(truck => carried(truck, edition))

  var copies = 0
  for truck in trucks[..index + 1] { copies += truck.copies_of(edition) }
  copies
}

fn is_ready(outputs: [Output], trucks: [Truck], index: Int, minute: Int) -> Bool {
  claim result == has_whole_load(outputs, trucks, index, minute)

  for load in trucks[index].loads {
    if load.copies == 0 { continue }
    if made_by(outputs, load.edition, minute) < needed(trucks, index, load.edition) { return false }
  }

  true
}

// The first minute at which a truck has its whole load, or none if it never does.
pub fn ready_at(outputs: [Output], trucks: [Truck], index: Int) -> Minute? {
  require 0 <= index < trucks.size
  claim every minute in 0..=last_minute {
    has_whole_load(outputs, trucks, index, minute) == (result is some(first) and first <= minute)
  }

  if not is_ready(outputs, trucks, index, last_minute) { return none }
  var too_soon = -1, ready = last_minute
  while ready - too_soon > 1 {
    middle = (too_soon + ready) / 2
    if is_ready(outputs, trucks, index, middle) { ready = middle } else { too_soon = middle }
  }

  some(ready)
}

// Copies are never unmade, which is what lets `ready_at` search by halves.
proof fn stays_ready(outputs: [Output], trucks: [Truck], index: Int, now: Int, later: Int) {
  require 0 <= index < trucks.size, now <= later, has_whole_load(outputs, trucks, index, now)

  about has_whole_load(outputs, trucks, index, now), has_whole_load(outputs, trucks, index, later)
  claim has_whole_load(outputs, trucks, index, later)

  prove every output in outputs { printed(output, now) <= printed(output, later) }
}

// What the first `count` trucks would drive off with, if those that are ready left at this minute.
spec fn driven_off(
  outputs: [Output],
  trucks: [Truck],
  count: Int,
  edition: Edition,
  minute: Int,
) -> Int {
  require 0 <= count <= trucks.size

  if count == 0 { return 0 }
  is_full = has_whole_load(outputs, trucks, count - 1, minute)
  driven_off(outputs, trucks, count - 1, edition, minute)
    + if is_full { carried(trucks[count - 1], edition) } else { 0 }
}

// No copy is promised to two trucks: together, the ready ones never hold more than has been
// printed.
pub proof fn no_copy_is_loaded_twice(
  outputs: [Output],
  trucks: [Truck],
  count: Int,
  edition: Edition,
  minute: Int,
) {
  require 0 <= count <= trucks.size
  claim driven_off(outputs, trucks, count, edition, minute) <= existing(outputs, edition, minute)
  claim driven_off(outputs, trucks, count, edition, minute)
    <= trucks[..count].sum(it => carried(it, edition))

  if count > 0 {
    no_copy_is_loaded_twice(outputs, trucks, count - 1, edition, minute)
  }
}

// How many of a truck's own copies are aboard by this minute.
fn aboard(outputs: [Output], trucks: [Truck], index: Int, minute: Int) -> Int {
  require 0 <= index < trucks.size

  // A truck is drawn full just when it's ready.
  spec whole_load = trucks[index].loads.sum(load => load.copies)
  claim 0 <= result <= whole_load
  claim (result == whole_load) == has_whole_load(outputs, trucks, index, minute)

  proof editions_add_up(trucks[index])
  var copies = 0
  for at, edition in Edition.all {
    spec done = Edition.all[..at]

    // A surplus of one edition can't make up for a shortage of another.
    invariant (copies == done.sum(it => carried(trucks[index], it))) == every it in done {
      carried(trucks[index], it) == 0
        or existing(outputs, it, minute) >= trucks[..index + 1].sum(truck => carried(truck, it))
    }

    own = trucks[index].copies_of(edition)
    if own == 0 { continue }
    short = needed(trucks, index, edition) - made_by(outputs, edition, minute)
    copies += own - short.clamp(0, own)
  }

  copies
}

pub fn percent_full(outputs: [Output], trucks: [Truck], index: Int, minute: Int) -> F64 {
  whole_load = trucks[index].loads.sum(load => load.copies)
  if whole_load == 0 { return 100.0 }
  100.0 * F64(aboard(outputs, trucks, index, minute)) / F64(whole_load)
}

// What a truck's card says of it.
pub type TruckResult = on_time(spare: Int) | late(minutes: Int) | never_filled

// A truck that's never filled has no minutes to count.
pub fn TruckResult.minutes_late(self) -> Int {
  if self is :late(delay) { delay } else { 0 }
}

// `truck_result` says truly how far from its due time a truck was ready, and on which side.
pub spec fn is_result_of(truck_result: TruckResult, truck: Truck, ready: Minute?) -> Bool {
  match truck_result {
    :on_time(spare) => spare >= 0 and ready is some(minute) and minute + spare == truck.due
    :late(delay) => delay > 0 and ready is some(minute) and minute == truck.due + delay
    :never_filled => ready is none
  }
}

pub fn Truck.result_if_ready(self, ready: Minute?) -> TruckResult {
  claim is_result_of(result, self, ready)
  claim (result is :on_time(_)) == (ready is some(minute) and minute <= @due)

  minute = ready else return :never_filled
  if minute <= @due { :on_time(@due - minute) } else { :late(minute - @due) }
}
