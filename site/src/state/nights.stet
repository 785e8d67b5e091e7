// The week's records, and which night is open.
import ../sample/week { make_up_week }

pub live week = make_up_week()
pub live recorded_week = @week.map(night => night.as_recorded())
pub live week_accounts = @week.map(night => night.accounts())

pub var day = @week.size - 1

pub live night = @week[@day]
pub live recorded = @recorded_week[@day]
pub live accounts = @week_accounts[@day]

pub fn open(chosen: Int) { @day = chosen }
