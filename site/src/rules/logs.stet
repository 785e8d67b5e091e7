// A night's records as rows to read through. Times are minutes since the shift began, so that they
// sort across midnight.
import fields
import ./minutes { counted_notice, share, spoiled_for }
import ./records { Run, WasteCause }

// `logged` is how long the notice was open, and `counted` how much of that is counted for it.
pub data NoticeRow {
  id: Text,
  press: Text,
  edition: Text,
  cause: Text,
  reporter: Text,
  from: Int,
  to: Int,
  logged: Int,
  counted: Int,
}

pub NoticeRow is fields.Fields

pub fn notice_rows(run: Run) -> List<NoticeRow> {
  counted_notices = List.filled_by(run.readings.size, i => counted_notice(run, run.start + i))
  List.filled_by(run.notices.size, index => {
    notice = run.notices[index]
    (logged, counted) = (notice.to - notice.from, counted_notices.count(it => it == some(index)))
    NoticeRow {
      id: "{run.edition.name}-{index}",
      press: run.press.label,
      edition: run.edition.label,
      cause: notice.cause.label,
      reporter: notice.reporter.label,
      from: notice.from,
      to: notice.to,
      logged,
      counted,
    }
  })
}

// What the counters showed at the end of a minute. They start from zero with each run.
// `just_spoiled` is of that minute alone, and `cause` is none if that's 0.
pub data CounterRow {
  press: Text,
  edition: Text,
  at: Int,
  printed: Int,
  good: Int,
  spoiled: Int,
  just_spoiled: Int,
  cause: Text?,
}

pub CounterRow is fields.Fields

pub fn counter_rows(run: Run) -> List<CounterRow> {
  // Each minute has its row, and a row has a cause just if it has spoiled copies.
  claim result.size == run.readings.size
  claim every i, row in result {
    row.at == run.start + i + 1
      and row.just_spoiled == run.readings[i].spoiled
      and (row.cause is none) == (row.just_spoiled == 0)
  }

  // The copies that the rows give a cause of spoilage are just those that it's charged with.
  claim every i, row in result {
    every cause: WasteCause {
      share(run, run.start + i, cause)
        == if row.cause is some(label) and label == cause.label {
          row.just_spoiled * run.press.copy_ms
        } else {
          0
        }
    }
  }

  var rows = List<CounterRow>(), good = 0, spoiled = 0
  for i, reading in run.readings {
    good += reading.good
    spoiled += reading.spoiled
    (press, edition) = (run.press.label, run.edition.label)
    rows.push(CounterRow {
      press,
      edition,
      at: run.start + i + 1,
      printed: good + spoiled,
      good,
      spoiled,
      just_spoiled: reading.spoiled,
      cause: spoiled_for(run, run.start + i).map(it => Text(it.label)),
    })
  }

  rows
}

// A spell at one speed, in copies an hour.
pub data SpeedRow { press: Text, edition: Text, from: Int, to: Int, speed: Int, reason: Text }

pub SpeedRow is fields.Fields

pub fn speed_rows(run: Run) -> List<SpeedRow> {
  var rows = List<SpeedRow>()
  for i, reading in run.readings {
    (from, speed) = (run.start + i, reading.speed * 60)
    reason = if speed == 0 {
      "Standing"
    } else if reading.speed == run.press.top_speed {
      "Top speed"
    } else {
      reading.slowed_by.label
    }

    if rows.last() is some(last) and last.speed == speed and last.reason == reason {
      rows[rows.size - 1].to = from + 1
    } else {
      rows.push(SpeedRow {
        press: run.press.label,
        edition: run.edition.label,
        from,
        to: from + 1,
        speed,
        reason,
      })
    }
  }

  rows
}

pub data RunRow {
  press: Text,
  edition: Text,
  crew: Text,
  supplier: Text,
  from: Int,
  to: Int,
  pages_due: Int,
  pages_in: Int,
}

pub RunRow is fields.Fields

pub fn run_row(run: Run) -> RunRow {
  RunRow {
    press: run.press.label,
    edition: run.edition.label,
    crew: run.crew.label,
    supplier: run.supplier.label,
    from: run.start,
    to: run.end(),
    pages_due: run.pages_due,
    pages_in: run.pages_in,
  }
}
