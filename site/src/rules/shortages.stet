// What a truck was still short of at its due time.
import ./night { Lane, Outcome }
import ./plant { Edition, Press }
import ./records { Minute, last_minute }
import ./tally { minute_ms }
import ./trucks { Output, Truck, made_by, needed }

// `copies` are the truck's own, and it got the last of them at `got_at`, or never. `press` is none
// only if no press printed the edition at all.
pub data Shortage { key edition: Edition, copies: Int, got_at: Minute?, press: Press? }

// The edition that the truck got last comes first, and ties are in the order of the charts' bars.
pub fn shortages_of(outcome: Outcome, fleet: [Truck], index: Int) -> List<Shortage> {
  Edition.all
    .filter_map(edition => shortage_of(outcome, fleet, index, edition))
    .sorted_by(it => (-it.last_wanted(), Int(it.edition)))
}

// Copies that never come are later than any that do.
fn Shortage.last_wanted(self) -> Int {
  if @got_at is some(minute) { minute } else { last_minute + 1 }
}

fn shortage_of(outcome: Outcome, fleet: [Truck], index: Int, edition: Edition) -> Shortage? {
  (truck, wanted) = (fleet[index], needed(fleet, index, edition))

  // Any more that are missing belong to the trucks ahead of it.
  copies = min(truck.copies_of(edition), wanted - made_by(outcome.outputs, edition, truck.due))
  if copies <= 0 { return none }
  got_at = first_with(outcome.outputs, edition, wanted, truck.due)
  Shortage { edition, copies, got_at, press: printer(outcome.lanes, edition, got_at) }
}

// The first minute, from `from` on, when this many good copies exist.
fn first_with(outputs: [Output], edition: Edition, copies: Int, from: Minute) -> Minute? {
  for minute in from..=last_minute {
    if made_by(outputs, edition, minute) >= copies { return some(minute) }
  }

  none
}

// The first press whose copies of an edition reached the dock at this minute, or with none, at any.
fn printer(lanes: [Lane], edition: Edition, minute: Minute?) -> Press? {
  Press.all.first_where(press => {
    lanes.any(lane => lane.press == press and delivers(lane, edition, minute))
  })
}

fn delivers(lane: Lane, edition: Edition, minute: Minute?) -> Bool {
  lane.timelines.any(
    timeline => timeline.edition == edition and timeline.stretches.any(stretch => {
      stretch.good > 0 and (minute is not some(at) or stretch.to.ceil_div(minute_ms) == at)
    })
  )
}
