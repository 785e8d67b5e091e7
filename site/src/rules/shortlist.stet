// Tries the fixes that somebody could own, and ranks them by the trucks that they'd save.
import ./activities { Cause, causes }
import ./fixes { Fix, Portion, choose }
import ./ledger { Dimension }
import ./night { Night, Outcome }

const row_limit = 5

// Who could fix a cause, and how much of it.
table owner(cause: Cause) -> (Dimension, Portion) {
  :late_pages                           => (:edition, :whole)
  :wash_up or :plate_change             => (:crew, :half)
  :web_break or :weak_paper or :creases => (:supplier, :whole)
  else                                  => (:press, :whole)
}

// These are in the order of the causes, and then of the charts' bars, which is what settles a tie.
const candidates: List<Fix> = causes.flat_map(cause => {
  (dimension, size) = owner(cause)
  dimension.groups().map(group => Fix { cause, place: :group(group), size })
})

// How many more trucks a fix saves, and how many minutes it takes off their lateness.
pub data Prospect { key fix: Fix, trucks: Int, minutes: Int }

// The best fixes for these nights, each tried on top of those that are chosen.
pub fn best_fixes(nights: [Night], chosen: [Fix]) -> List<Prospect> {
  before = nights.map(night => night.with_fixes(chosen))
  ranked(candidates.map(fix => try_out(fix, nights, chosen, before)))
}

fn try_out(fix: Fix, nights: [Night], chosen: [Fix], before: [Outcome]) -> Prospect {
  tried = choose(chosen, fix)
  var trucks = 0, minutes = 0
  for day, night in nights {
    after = night.with_fixes(tried)
    trucks += before[day].late_count() - after.late_count()
    minutes += before[day].lateness() - after.lateness()
  }

  Prospect { fix, trucks, minutes }
}

// The first few that save a truck. Those that tie stay in the order that they came in.
fn ranked(prospects: [Prospect]) -> List<Prospect> {
  var rows = prospects.filter(it => it.trucks > 0).sorted_by(it => (-it.trucks, -it.minutes))
  rows.truncate(row_limit)
  rows
}
