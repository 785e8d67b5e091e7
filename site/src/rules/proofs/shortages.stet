// The steps behind the claims in shortages.stet.
part of shortages

proof fn full_lacks_nothing(outputs: [Output], fleet: [Truck], index: Int, minute: Int) {
  require 0 <= index < fleet.size
  claim has_whole_load(outputs, fleet, index, minute)
    == every edition: Edition { lacking(outputs, fleet, index, edition, minute) == 0 }
}

proof fn some_press_printed(lanes: [Lane], edition: Edition, minute: Int) {
  claim if on_lanes(lanes, edition, minute) > on_lanes(lanes, edition, minute - 1) {
    any press: Press { came_off(lanes, press, edition, minute) }
  }
}

proof fn first_ends_last(
  found: [Shortage],
  outputs: [Output],
  fleet: [Truck],
  index: Int,
  ready: Minute,
) {
  require 0 <= index < fleet.size
  require every it in found {
    it.is_true(outputs, fleet, index) and it.last_wanted() <= found[0].last_wanted()
  }

  require every edition: Edition {
    if lacking(outputs, fleet, index, edition, fleet[index].due) > 0 {
      any it in found { it.edition == edition }
    }
  }

  claim if ready > fleet[index].due
      and has_whole_load(outputs, fleet, index, ready)
      and not has_whole_load(outputs, fleet, index, ready - 1) {
    found[0].got_at == some(ready)
  }

  full_lacks_nothing(outputs, fleet, index, ready)
  full_lacks_nothing(outputs, fleet, index, ready - 1)

  prove every edition: Edition {
    every minute in 0..ready {
      existing(outputs, edition, minute) <= existing(outputs, edition, ready - 1)
    }
  }
}
