// Tries the fixes that somebody could own, and ranks them by the trucks that they'd save.
import ./activities { Cause, causes }
import ./fixes { Fix, FixSize, choose }
import ./groups { Dimension }
import ./night { Night }

const row_limit = 5

// Who could fix a cause, and how much of it.
table owner(cause: Cause) -> (Dimension, FixSize) {
  :late_pages                           => (:edition, :all_of_it)
  :wash_up or :plate_change             => (:crew, :half)
  :web_break or :weak_paper or :creases => (:supplier, :all_of_it)
  else                                  => (:press, :all_of_it)
}

// These are in the order of the causes, and then of the charts' bars, which is what settles a tie.
const candidates: List<Fix> = causes.flat_map(cause => {
  (dimension, size) = owner(cause)
  dimension.groups().map(group => Fix { cause, place: :group(group), size })
})

// How many more trucks a fix saves, and how many minutes it takes off their lateness.
pub data Prospect { key fix: Fix, trucks: Int, minutes: Int }

// The figures are just those by which the nights' replays change when the fix is chosen.
spec fn Prospect.is_true_of(self, nights: [Night], chosen: [Fix]) -> Bool {
  @trucks == late_count(nights, chosen) - late_count(nights, choose(chosen, @fix))
    and @minutes == lateness(nights, chosen) - lateness(nights, choose(chosen, @fix))
}

spec fn late_count(nights: [Night], fixes: [Fix]) -> Int {
  nights.sum(night => night.with_fixes(fixes).late_count())
}

spec fn lateness(nights: [Night], fixes: [Fix]) -> Int {
  nights.sum(night => night.with_fixes(fixes).lateness())
}

spec fn Prospect.beats(self, other: Prospect) -> Bool {
  @trucks > other.trucks or (@trucks == other.trucks and @minutes > other.minutes)
}

// The best fixes for these nights, each tried on top of those that are chosen.
pub fn best_fixes(nights: [Night], chosen: [Fix]) -> List<Prospect> {
  claim every row in result { candidates.has(row.fix) and row.is_true_of(nights, chosen) }
  claim result.size <= 5 and every row in result { row.trucks > 0 }
  claim every i in 1..result.size { not result[i].beats(result[i - 1]) }

  // A fix that would save a truck is only left out for five that are as good.
  claim every fix in candidates {
    tried = choose(chosen, fix)
    trucks = late_count(nights, chosen) - late_count(nights, tried)
    minutes = lateness(nights, chosen) - lateness(nights, tried)
    trucks <= 0
      or result.any(row => row.fix == fix)
      or (result.size == 5
        and every row in result { (row.trucks, row.minutes) >= (trucks, minutes) })
  }

  before = late_with(nights, chosen)
  prospects = candidates.map(fix => try_out(fix, nights, chosen, before))
  ranked(prospects)
}

data Lateness { trucks: Int, minutes: Int }

fn late_with(nights: [Night], fixes: [Fix]) -> Lateness {
  claim result.trucks == late_count(nights, fixes) and result.minutes == lateness(nights, fixes)

  var trucks = 0, minutes = 0
  for night in nights {
    outcome = night.with_fixes(fixes)
    trucks += outcome.late_count()
    minutes += outcome.lateness()
  }

  Lateness { trucks, minutes }
}

fn try_out(fix: Fix, nights: [Night], chosen: [Fix], before: Lateness) -> Prospect {
  after = late_with(nights, choose(chosen, fix))
  Prospect { fix, trucks: before.trucks - after.trucks, minutes: before.minutes - after.minutes }
}

// The first few that save a truck. Those that tie stay in the order that they came in.
fn ranked(prospects: [Prospect]) -> List<Prospect> {
  claim result.size == min(5, prospects.count(it => it.trucks > 0))
  claim every row in result { prospects.has(row) and row.trucks > 0 }
  claim every i in 1..result.size { not result[i].beats(result[i - 1]) }

  // None that's left out beats one that's shown.
  claim every other in prospects {
    other.trucks <= 0
      or result.has(other)
      or (result.size == 5 and every row in result { not other.beats(row) })
  }

  var rows = prospects.filter(it => it.trucks > 0).sorted_by(it => (-it.trucks, -it.minutes))
  rows.truncate(row_limit)
  rows
}
