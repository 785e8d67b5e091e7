// How each truck fares in a replay, compared with the real night.
import ./loading { Outcome }
import ./trucks { Truck, TruckResult }

pub type Fate = on_time | saved | late

pub fn fates_of(recorded: Outcome, replayed: Outcome) -> List<Fate> {
  require replayed.results.size == recorded.results.size
  claim result.size == recorded.results.size

  // A truck is only saved if it was late, and is late just if the replay has it late.
  claim every i, its_fate in result {
    (was_on_time, is_on_time) =
      (recorded.results[i] is :on_time(_), replayed.results[i] is :on_time(_))
    (its_fate == :saved) == (is_on_time and not was_on_time)
      and (its_fate == :late) == not is_on_time
  }

  List.filled_by(
    recorded.results.size,
    index => fate(recorded.results[index], replayed.results[index]),
  )
}

table fate(recorded: TruckResult, replayed: TruckResult) -> Fate {
  :on_time(_) | :on_time(_) => :on_time
  _           | :on_time(_) => :saved
  _           | _           => :late
}

pub fn routes_with(fleet: [Truck], fates: [Fate], wanted: Fate) -> List<Text> {
  var routes = List<Text>()
  for index, truck in fleet {
    if fates[index] == wanted { routes.push(truck.route) }
  }

  routes
}
