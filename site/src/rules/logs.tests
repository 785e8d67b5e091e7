import ./activities { Activity }
import ./examples { Sketch, jam_left_open }
import ./ledger { Account }
import ./minutes { divide }

test "the speed records give back each minute's speed, and why it was slow" (sketch: Sketch) {
  run = sketch.run(start: 5)
  var minute = run.start
  for row in speed_rows(run) {
    expect row.from == minute
    for reading in run.readings[row.from - run.start..row.to - run.start] {
      expect row.speed == reading.speed * 60
      expect row.reason == match reading.speed {
        0 => "Standing"
        1000 => "Top speed"
        else => reading.slowed_by.label
      }
    }

    minute = row.to
  }

  expect minute == run.end()
}

test "no notice is counted for a minute in which a copy came off the press" (sketch: Sketch) {
  run = sketch.run(start: 5)
  for index, row in notice_rows(run) {
    notice = run.notices[index]
    var standing = 0
    for i, reading in run.readings {
      if notice.from <= run.start + i < notice.to and reading.good + reading.spoiled == 0 {
        standing += 1
      }
    }

    expect row.counted <= standing
  }
}

test "the minutes counted for each cause's notices are the ledger's" (sketch: Sketch) {
  run = sketch.run(start: 5)
  (rows, minutes) = (notice_rows(run), Account(run).minutes)
  for row in rows { expect row.counted <= row.logged }

  // Unlogged stops also have the copies that the counters missed.
  for notice in run.notices.filter(it => it.cause != :unlogged) {
    counted = rows.filter(row => row.cause == notice.cause.label).sum(row => row.counted)
    expect counted == minutes.of(notice.cause)
  }
}

test "the counters' spoiled copies for a cause are those that are charged to it" (sketch: Sketch) {
  run = sketch.run(start: 5)
  rows = counter_rows(run)
  for cause in Activity.all.filter(it => it.step == :spoilage) {
    copies = rows.filter(row => row.cause == some(cause.label)).sum(row => row.just_spoiled)
    expect copies * 60 == rows.sum(row => divide(run, row.at - 1).of(cause))
  }

  for i, row in rows {
    expect row.spoiled == rows[..i + 1].sum(it => it.just_spoiled)
    expect (row.cause is none) == (row.just_spoiled == 0)
  }
}

test "copies that were spoiled before the pages came are put down to the wait" {
  expect counter_rows(jam_left_open()).map(row => (row.just_spoiled, row.cause))
    == [(250, some("Late pages")), (0, none), (400, some("Start-up waste")), (0, none)]
  expect counter_rows(Run { ..jam_left_open(), pages_due: 1 })[0].cause == some("Pages not yet due")
}
