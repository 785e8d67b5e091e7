// Who held up each late truck. Waiting for late pages is never blamed on a press, so a press
// answers only for the lateness that would be left if all the pages had come on time.
import ./fixes { Fix, choose, removal }
import ./loading { Outcome }
import ./night { Night, fixing_more_delays_no_truck }
import ./plant { Press }
import ./shortages { shortages_of }

// How one truck's minutes of lateness are divided. `press` is none if no press made it late.
pub data Holdup { press: Press?, press_minutes: Int, pages_minutes: Int }

// There's one for each of the night's trucks.
pub fn holdups(night: Night, chosen: [Fix]) -> List<Holdup> {
  claim result.size == night.trucks.size

  // Each minute of a truck's lateness is charged once, and nothing held up one that's on time.
  claim every i, truck_result in night.with_fixes(chosen).results {
    result[i].press_minutes >= 0
      and result[i].pages_minutes >= 0
      and result[i].press_minutes + result[i].pages_minutes
        == (if truck_result is :late(delay) { delay } else { 0 })
      and if truck_result is :on_time(_) { result[i].press is none }
  }

  // A press gets just the minutes that punctual pages would leave, and no truck that they'd save.
  spec no_late_pages = night.with_fixes(choose(chosen, removal(:late_pages)))
  claim every i, truck_result in no_late_pages.results {
    result[i].press_minutes == truck_result.minutes_late()
      and if truck_result is :on_time(_) { result[i].press is none }
  }

  // That press is the one behind the first shortage, and no press's minutes go without a name.
  claim every i, holdup in result {
    holdup.press == shortages_of(no_late_pages, night.trucks, i).first()?.press
      and (holdup.press is not none or holdup.press_minutes == 0)
  }

  replayed = night.with_fixes(chosen)
  punctual = night.with_fixes(choose(chosen, removal(:late_pages)))
  proof fixing_more_delays_no_truck(night, chosen, choose(chosen, removal(:late_pages)))
  List.filled_by(night.trucks.size, index => holdup_of(night, replayed, punctual, index))
}

fn holdup_of(night: Night, replayed: Outcome, punctual: Outcome, index: Int) -> Holdup {
  press_minutes = punctual.results[index].minutes_late()
  Holdup {
    press: shortages_of(punctual, night.trucks, index).first()?.press,
    press_minutes,
    pages_minutes: replayed.results[index].minutes_late() - press_minutes,
  }
}

// The trucks that a press made late, and its minutes of their lateness.
pub data Charge { key press: Press, trucks: Int, minutes: Int }

spec fn Charge.is_from(self, all: [Holdup]) -> Bool {
  @trucks == all.count(it => it.press == some(@press))
    and @minutes == all.sum(it => if it.press == some(@press) { it.press_minutes } else { 0 })
}

// A night's lateness, divided. `pages_trucks` are those that late pages alone made late.
pub data Summary { charges: List<Charge>, pages_trucks: Int, pages_minutes: Int }

pub fn sum_up(all: [Holdup]) -> Summary {
  // A press is listed once if it held up a truck, with just its own trucks and minutes.
  claim every press: Press {
    result.charges.count(it => it.press == press) == Int(all.any(it => it.press == some(press)))
  }

  claim every charge in result.charges { charge.is_from(all) }

  // The most minutes come first, and ties are in the order of the charts' bars.
  claim every i in 1..result.charges.size {
    (ahead, behind) = (result.charges[i - 1], result.charges[i])
    ahead.minutes > behind.minutes
      or (ahead.minutes == behind.minutes and Int(ahead.press) <= Int(behind.press))
  }

  // Between them, the presses and the late pages have every minute that's charged to anyone.
  claim result.charges.sum(it => it.minutes) + result.pages_minutes
    == all.sum(it => it.pages_minutes + if it.press is none { 0 } else { it.press_minutes })

  var charges = List<Charge>()
  for at, press in Press.all {
    invariant every other: Press {
      charges.count(it => it.press == other)
        == Int(Int(other) < at and all.any(it => it.press == some(other)))
    }

    invariant every charge in charges { charge.is_from(all) }
    invariant charges.sum(it => it.minutes)
      == all.sum(it => if it.press is some(other) and Int(other) < at {
        it.press_minutes
      } else {
        0
      })

    charge = charge_of(press, all)
    if charge.trucks > 0 { charges.push(charge) }
  }

  Summary {
    charges: charges.sorted_by(it => (-it.minutes, Int(it.press))),
    pages_trucks: all.count(it => it.press is none and it.pages_minutes > 0),
    pages_minutes: all.sum(it => it.pages_minutes),
  }
}

fn charge_of(press: Press, all: [Holdup]) -> Charge {
  Charge {
    press,
    trucks: all.count(it => it.press == some(press)),
    minutes: all.sum(it => if it.press == some(press) { it.press_minutes } else { 0 }),
  }
}

// No minute is charged twice or left out: the line's minutes add up to the night's lateness.
pub proof fn charges_add_up(night: Night, chosen: [Fix]) {
  spec summary = sum_up(holdups(night, chosen))
  claim summary.charges.sum(it => it.minutes) + summary.pages_minutes
    == night.with_fixes(chosen).lateness()
}

// A press has nothing to gain from punctual pages, since it was charged with none of their delay.
pub proof fn late_pages_cost_no_press(night: Night, chosen: [Fix]) {
  spec punctual = choose(chosen, removal(:late_pages))
  claim every i, holdup in holdups(night, punctual) {
    holdup.press_minutes == holdups(night, chosen)[i].press_minutes and holdup.pages_minutes == 0
  }

  // Removing late pages a second time makes no truck later, and none sooner.
  fixing_more_delays_no_truck(night, punctual, choose(punctual, removal(:late_pages)))
  fixing_more_delays_no_truck(night, choose(punctual, removal(:late_pages)), punctual)
}
