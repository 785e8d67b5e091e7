// The week's records, and which night is open.
import ../sample/week { make_up_week }

pub live week = make_up_week()
pub live recorded_week = @week.map(night => night.as_recorded())
pub live week_accounts = @week.map(night => night.accounts())

pub var day = @week.size - 1

pub live night = @week[@day]
pub live recorded = @recorded_week[@day]
pub live accounts = @week_accounts[@day]

// How many minutes the clock covers: until the last copy, or until the last truck is due.
pub live length =
  (@night.runs().map(run => run.end()) + @night.trucks.map(truck => truck.due)).max() else 0

pub fn open(chosen: Int) { @day = chosen }
