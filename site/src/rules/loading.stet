// Loads the trucks with the good copies that come off the lanes, to find when each is ready.
import ./lanes { Lane, on_lanes, on_timeline }
import ./plant { Edition }
import ./records { Minute, last_minute }
import ./replay { Timeline }
import ./tally { minute_ms }
import ./trucks { Batch, Output, Truck, TruckResult, existing, has_whole_load, is_result_of }

// `ready` and `results` have an item for each of the night's trucks.
pub data Outcome {
  lanes: List<Lane>,
  outputs: List<Output>,
  ready: List<Minute?>,
  results: List<TruckResult>,
}

pub fn Outcome.late_count(self) -> Int {
  claim result == @results.count(it => it is :late(_) | :never_filled)

  @results.count(it => it is not :on_time(_))
}

// The trucks' minutes of lateness, added up. One that's never filled adds none, in any replay.
pub fn Outcome.lateness(self) -> Int { @results.sum(it => it.minutes_late()) }

pub spec fn Outcome.is_ready_by(self, index: Int, minute: Int) -> Bool {
  @ready.get(index) is some(some(first)) and first <= minute
}

pub spec fn are_made_on(outputs: [Output], lanes: [Lane]) -> Bool {
  every edition: Edition {
    every minute in 0..=last_minute {
      existing(outputs, edition, minute) == on_lanes(lanes, edition, minute)
    }
  }
}

// The trucks are loaded with just the good copies on the lanes, and each is ready, and judged, at
// the first minute when it has its whole load.
pub spec fn Outcome.loads_truly(self, fleet: [Truck]) -> Bool {
  @ready.size == fleet.size
    and @results.size == fleet.size
    and are_made_on(@outputs, @lanes)
    and every index, truck in fleet {
      is_result_of(@results[index], truck, @ready[index]) and every minute in 0..=last_minute {
        @is_ready_by(index, minute) == has_whole_load(@outputs, fleet, index, minute)
      }
    }
}

pub fn outcome_of(take lanes: List<Lane>, fleet: [Truck]) -> Outcome {
  claim result.lanes == lanes and result.loads_truly(fleet)

  outputs = outputs_of(lanes)
  ready = List.filled_by(fleet.size, index => trucks.ready_at(outputs, fleet, index))
  results = List.filled_by(fleet.size, index => fleet[index].result_if_ready(ready[index]))
  Outcome { lanes, outputs, ready, results }
}

fn outputs_of(lanes: [Lane]) -> List<Output> {
  claim are_made_on(result, lanes)

  var outputs = List<Output>()
  for at, lane in lanes {
    invariant are_made_on(outputs, lanes[..at])

    for done, timeline in lane.timelines {
      invariant every edition: Edition {
        every minute in 0..=last_minute {
          existing(outputs, edition, minute)
            == on_lanes(lanes[..at], edition, minute)
              + lane.timelines[..done].sum(it => on_timeline(it, edition, minute))
        }
      }

      outputs.push(output_of(timeline))
    }
  }

  outputs
}

// Only good copies go to the dock, and they're counted there at the next whole minute.
fn output_of(timeline: Timeline) -> Output {
  claim result.edition == timeline.edition and result.batches.size == timeline.stretches.size
  claim every i, batch in result.batches {
    batch.copies == timeline.stretches[i].good
      and 0 <= batch.minute * minute_ms - timeline.stretches[i].to < minute_ms
  }

  claim every edition: Edition {
    every minute in 0..=last_minute {
      existing([result], edition, minute) == on_timeline(timeline, edition, minute)
    }
  }

  batches = timeline.stretches.map(stretch => {
    Batch { minute: stretch.to.ceil_div(minute_ms), copies: stretch.good }
  })

  Output { edition: timeline.edition, batches }
}
