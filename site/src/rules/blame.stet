// Who held up each late truck. Waiting for late pages is never blamed on a press, so a press
// answers only for the lateness that would be left if all the pages had come on time.
import ./fixes { Fix, choose, removal }
import ./night { Night, Outcome }
import ./plant { Press }
import ./shortages { shortages_of }

// How one truck's minutes of lateness are divided. `press` is none if no press made it late.
pub data Holdup { press: Press?, press_minutes: Int, pages_minutes: Int }

// There's one for each of the night's trucks.
pub fn holdups(night: Night, chosen: [Fix]) -> List<Holdup> {
  replayed = night.with_fixes(chosen)
  punctual = night.with_fixes(choose(chosen, removal(:late_pages)))
  List.filled_by(night.trucks.size, index => holdup_of(night, replayed, punctual, index))
}

fn holdup_of(night: Night, replayed: Outcome, punctual: Outcome, index: Int) -> Holdup {
  press_minutes = punctual.verdicts[index].minutes_late()
  Holdup {
    press: shortages_of(punctual, night.trucks, index).first()?.press,
    press_minutes,
    pages_minutes: replayed.verdicts[index].minutes_late() - press_minutes,
  }
}

// The trucks that a press made late, and its minutes of their lateness.
pub data Charge { key press: Press, trucks: Int, minutes: Int }

// A night's lateness, divided. `pages_trucks` are those that late pages alone made late.
pub data Summary { charges: List<Charge>, pages_trucks: Int, pages_minutes: Int }

// The most minutes come first, and ties are in the order of the charts' bars.
pub fn sum_up(all: [Holdup]) -> Summary {
  Summary {
    charges: Press.all
      .map(press => charge_of(press, all))
      .filter(it => it.trucks > 0)
      .sorted_by(it => (-it.minutes, Int(it.press))),
    pages_trucks: all.count(it => it.press is none and it.pages_minutes > 0),
    pages_minutes: all.sum(it => it.pages_minutes),
  }
}

fn charge_of(press: Press, all: [Holdup]) -> Charge {
  Charge {
    press,
    trucks: all.count(it => it.press == some(press)),
    minutes: all.sum(it => if it.press == some(press) { it.press_minutes } else { 0 }),
  }
}
