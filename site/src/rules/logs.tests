import ./examples { Sketch }
import ./ledger { Account }

test "the speed records give back each minute's speed, and why it was slow" (sketch: Sketch) {
  run = sketch.run(start: 5)
  var minute = run.start
  for row in speed_rows(run) {
    expect row.from == minute
    for reading in run.readings[row.from - run.start..row.to - run.start] {
      expect row.speed == reading.speed * 60
      expect row.reason == match reading.speed {
        0 => "Standing"
        1000 => "Top speed"
        else => reading.slowed_by.label
      }
    }

    minute = row.to
  }

  expect minute == run.end()
}

test "no notice is counted for a minute in which a copy came off the press" (sketch: Sketch) {
  run = sketch.run(start: 5)
  for index, row in notice_rows(run) {
    notice = run.notices[index]
    var standing = 0
    for i, reading in run.readings {
      if notice.from <= run.start + i < notice.to and reading.good + reading.spoiled == 0 {
        standing += 1
      }
    }

    expect row.counted <= standing
  }
}

test "the minutes counted for each cause's notices are the ledger's" (sketch: Sketch) {
  run = sketch.run(start: 5)
  (rows, minutes) = (notice_rows(run), Account(run).minutes)
  for row in rows { expect row.counted <= row.logged }

  // Unlogged stops also have the copies that the counters missed.
  for notice in run.notices.filter(it => it.cause != :unlogged) {
    counted = rows.filter(row => row.cause == notice.cause.label).sum(row => row.counted)
    expect counted == minutes.of(notice.cause)
  }
}
