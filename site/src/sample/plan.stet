// What the made-up plant sets out to do every night.
import ../rules/plant { Edition, Press }
import ../rules/records { Copies, Minute }
import ../rules/trucks { Load, Truck }

// `late_risk` is the chance that the newsroom misses `pages_due`.
pub data Job { press: Press, edition: Edition, pages_due: Minute, late_risk: F64 }

// Each press prints its jobs in this order.
pub const jobs: List<Job> = [
  Job { press: :atlas, edition: :country, pages_due: at(22, 0), late_risk: 0.1 },
  Job { press: :atlas, edition: :city, pages_due: at(23, 55), late_risk: 0.5 },
  Job { press: :bertha, edition: :coast, pages_due: at(22, 0), late_risk: 0.15 },
  Job { press: :bertha, edition: :valley, pages_due: at(0, 5), late_risk: 0.15 },
  Job { press: :comet, edition: :business, pages_due: at(22, 0), late_risk: 0.3 },
  Job { press: :comet, edition: :suburbs, pages_due: at(23, 0), late_risk: 0.15 },
  Job { press: :comet, edition: :sport, pages_due: at(1, 5), late_risk: 0.6 },
]

// The trucks, in the order in which they're due to leave.
pub const fleet: List<Truck> = [
  truck("Highmoor", at(23, 45), [(:country, 55_000)]),
  truck("Saltmarsh", at(0, 0), [(:coast, 45_000), (:business, 12_000)]),
  truck("Long Fell", at(1, 0), [(:country, 60_000)]),
  truck("Port Ellery", at(1, 15), [(:coast, 42_000), (:business, 10_000)]),
  truck("Elm Park", at(1, 15), [(:suburbs, 48_000)]),
  truck("Airport", at(2, 0), [(:city, 42_000), (:business, 16_000)]),
  truck("Westgate", at(2, 30), [(:suburbs, 50_000)]),
  truck("Millbrook", at(2, 45), [(:valley, 44_000)]),
  truck("Old Town", at(3, 15), [(:city, 56_000), (:business, 12_000)]),
  truck("Stadium", at(3, 30), [(:sport, 34_000)]),
  truck("Two Rivers", at(4, 0), [(:valley, 40_000), (:sport, 12_000)]),
  truck("Central", at(4, 15), [(:city, 52_000), (:sport, 16_000)]),
]

// An edition's print order is what the trucks carry of it.
pub fn print_order(edition: Edition) -> Int { fleet.sum(it => it.copies_of(edition)) }

fn truck(route: Str, due: Minute, loads: [(Edition, Copies)]) -> Truck {
  Truck { route, due, loads: loads.map(((edition, copies)) => Load { edition, copies }) }
}

// A time on the clock, as minutes since 22:00.
fn at(hour: Int, minute: Int) -> Minute { (hour + 2) % 24 * 60 + minute }
