// Divides one minute of a run among the activities. Every figure on the page is a sum of these.
import ./activities { Activity }
import ./plant { Press }
import ./records { Notice, Reading, Run, WasteCause }
import ./tally { Tally, minute_ms }

// The rule itself: how many of a minute's milliseconds are an activity's.
pub spec fn share(run: Run, minute: Int, activity: Activity) -> Int {
  if not run.covers(minute) { return 0 }
  if is_running(run, minute) {
    return running_share(run.readings[minute - run.start], run.press, activity)
  }

  has_it_all = if minute >= run.pages_in {
    any index, notice in run.notices {
      is_first_open(run.notices, index, minute) and notice.cause == activity
    }
  } else if minute >= run.pages_due {
    activity == :late_pages
  } else {
    activity == :pages_not_due
  }

  if has_it_all { minute_ms } else { 0 }
}

// The pages are in, and either copies are coming off the press or nobody has reported a stop.
pub spec fn is_running(run: Run, minute: Int) -> Bool {
  require run.covers(minute)

  reading = run.readings[minute - run.start]
  minute >= run.pages_in
    and (reading.good + reading.spoiled > 0
      or every notice in run.notices { not notice.is_open(minute) })
}

// An activity has the time that its own copies take at top speed. A press that's standing isn't
// running slowly, so that whole minute is an unlogged stop.
pub spec fn running_share(reading: Reading, press: Press, activity: Activity) -> Int {
  copies = if activity == :good_copies {
    reading.good
  } else if activity == reading.spoiled_by {
    reading.spoiled
  } else if activity == reading.slowed_by and reading.speed > 0 {
    press.top_speed - reading.speed
  } else if activity == :unlogged {
    if reading.speed > 0 { reading.speed - reading.good - reading.spoiled } else { press.top_speed }
  } else {
    0
  }

  copies * press.copy_ms
}

// Where this minute's milliseconds went.
pub fn divide(run: Run, minute: Int) -> Tally {
  require run.covers(minute)
  claim every activity: Activity { result.of(activity) == share(run, minute, activity) }

  // However many notices are open, a minute is counted once, and all of it is counted.
  claim result.total() == minute_ms
  claim if counted_notice(run, minute) is some(index) {
    result.of(run.notices[index].cause) == minute_ms
  }

  // Until the pages are in, the whole minute is theirs, whatever else was wrong with the press.
  claim result.waiting() == if minute < run.pages_in { minute_ms } else { 0 }
  claim if minute < run.pages_in {
    every activity: Activity { activity.step == :waiting or result.of(activity) == 0 }
  }

  // Pages are only late from their deadline on.
  claim result.of(:late_pages) == if run.pages_due <= minute < run.pages_in { minute_ms } else { 0 }

  // No notice can take away the time that good copies took, and nothing else is called productive.
  claim result.of(:good_copies) == run.reading(minute).good * run.press.copy_ms

  // Nor can one hide a spoiled copy, once the pages are in.
  spec reading = run.readings[minute - run.start]
  claim result.of_step(:spoilage)
    == if minute < run.pages_in { 0 } else { reading.spoiled * run.press.copy_ms }

  // From then on, a minute in which any copy came off the press counts the same under any notices.
  claim if minute >= run.pages_in and reading.good + reading.spoiled > 0 {
    every activity: Activity {
      result.of(activity) == running_share(reading, run.press, activity)
    }
  }

  if minute < run.pages_in { return Tally.only(wait_at(run, minute), minute_ms) }
  if counted_notice(run, minute) is some(index) {
    return Tally.only(run.notices[index].cause, minute_ms)
  }

  divide_reading(run.reading(minute), run.press)
}

fn wait_at(run: Run, minute: Int) -> Activity {
  if minute < run.pages_due { :pages_not_due } else { :late_pages }
}

// What a minute's spoiled copies are charged to, if it has any. Until the pages are in, that's the
// wait, whatever spoiled them.
pub fn spoiled_for(run: Run, minute: Int) -> Activity? {
  require run.covers(minute)

  spec spoiled_ms = run.readings[minute - run.start].spoiled * run.press.copy_ms
  claim (result is none) == (spoiled_ms == 0)
  claim if result is some(cause) { share(run, minute, cause) >= spoiled_ms }

  // A cause of spoilage is charged with the copies that are put down to it, and with no others.
  claim every cause: WasteCause {
    share(run, minute, cause)
      == if result is some(named) and named == cause { spoiled_ms } else { 0 }
  }

  reading = run.reading(minute)
  if reading.spoiled == 0 { return none }
  if minute < run.pages_in { some(wait_at(run, minute)) } else { some(reading.spoiled_by) }
}

// The index of the notice that a minute is counted for, which is the open one that opened first.
// The counters are trusted over the notices, so there's none if any copy came off the press.
pub fn counted_notice(run: Run, minute: Int) -> Int? {
  require run.covers(minute)
  claim (result is none)
    == (minute < run.pages_in
      or run.reading(minute).good + run.reading(minute).spoiled > 0
      or not run.notices.any(notice => notice.is_open(minute)))
  claim if result is some(index) { is_first_open(run.notices, index, minute) }

  if minute < run.pages_in or run.reading(minute).has_copies() { return none }
  first_open(run.notices, minute)
}

// Of the notices that opened at the same time, the one that's listed first counts as first.
spec fn is_first_open(notices: [Notice], index: Int, minute: Int) -> Bool {
  0 <= index < notices.size and notices[index].is_open(minute) and every at, other in notices {
    not other.is_open(minute)
      or notices[index].from < other.from
      or (notices[index].from == other.from and index <= at)
  }
}

pub fn first_open(notices: [Notice], minute: Int) -> Int? {
  claim (result is none) == not notices.any(notice => notice.is_open(minute))
  claim if result is some(index) { is_first_open(notices, index, minute) }

  var first: Int? = none
  for index, notice in notices {
    if not notice.is_open(minute) { continue }
    if first is some(earlier) and notices[earlier].from <= notice.from { continue }
    first = index
  }

  first
}

// Turns copies into time. Each copy that the press made, or could have made at its top speed, is
// worth the time that one takes at that speed.
fn divide_reading(reading: Reading, press: Press) -> Tally {
  require reading.speed <= press.top_speed
  claim result.total() == minute_ms
  claim result.of(:good_copies) == reading.good * press.copy_ms
  claim result.waiting() == 0
  claim every activity: Activity {
    result.of(activity) == running_share(reading, press, activity)
  }

  if reading.speed == 0 { return Tally.only(:unlogged, minute_ms) }

  var tally = Tally.only(:good_copies, reading.good * press.copy_ms)
  tally.add(reading.spoiled_by, reading.spoiled * press.copy_ms)
  tally.add(reading.slowed_by, (press.top_speed - reading.speed) * press.copy_ms)
  tally.add(:unlogged, (reading.speed - reading.good - reading.spoiled) * press.copy_ms)
  tally
}
