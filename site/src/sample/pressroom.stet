// Makes up one run's records, a minute at a time. The odds are uneven on purpose, so that the
// charts have something to find: one mill's paper breaks, one press jams, and one crew sets up
// slowly.
import random { Rng }
import ../rules/plant { Crew, Supplier }
import ../rules/records { Minute, Notice, Reading, Reporter, Run, StopCause }
import ./plan { Job }

// What share of its top speed a press reaches in each of the minutes after a start, in percent.
const run_up_percent = [25, 45, 65, 85]

pub data Booking { job: Job, crew: Crew, supplier: Supplier, start: Minute }

// A run in progress. The last four fields count down the minutes that each trouble has left.
type Pressroom {
  booking: Booking,
  rng: Rng,
  readings: List<Reading> = [],
  notices: List<Notice> = [],
  minutes_running: Int = 0,
  weak_paper: Int = 0,
  hot_bearing: Int = 0,
  color_drift: Int = 0,
  creases: Int = 0,
}

pub fn make_up_run(booking: Booking, take rng: Rng) -> Run {
  var room = Pressroom { booking, rng }
  Booking { job, crew, supplier, start } = booking
  pages_in = room.page_arrival()
  room.set_up(pages_in)

  var to_print = plan.print_order(job.edition)
  while to_print > 0 {
    room.maybe_stop()
    room.maybe_begin_trouble()
    to_print -= room.print_a_minute()
  }

  Run {
    press: job.press,
    edition: job.edition,
    crew,
    supplier,
    start,
    pages_due: job.pages_due,
    pages_in,
    readings: room.readings,
    notices: room.notices,
  }
}

fn Pressroom.now(self) -> Minute { @booking.start + @readings.size }

fn Pressroom.stand_until(edit self, minute: Int) {
  while @now() < minute { @readings.push(Reading {}) }
  @minutes_running = 0
}

fn Pressroom.log(edit self, cause: StopCause, from: Int, to: Int, reporter: Reporter) {
  @notices.push(Notice { cause, from, to, reporter })
}

fn Pressroom.page_arrival(edit self) -> Minute {
  due = @booking.job.pages_due
  if @rng.chance(@booking.job.late_risk) { return due + @rng.between(12, 62) }
  max(0, due - @rng.below(15))
}

// The crew washes up while it waits, but can't hang plates until the pages are in.
fn Pressroom.set_up(edit self, pages_in: Minute) {
  extra = if @booking.crew == :marsh { 4 } else { 0 }
  washed = @now() + @rng.between(6, 10) + extra
  @log(:wash_up, @now(), washed, :crew)

  plating = max(pages_in, washed - 2)
  plated = plating + @rng.between(7, 11) + extra
  @log(:plate_change, plating, plated, :crew)
  @stand_until(plated)
}

fn Pressroom.maybe_stop(edit self) {
  if @minutes_running < 8 { return }

  if @rng.chance(if @booking.supplier == :kestrel { 0.009 } else { 0.0015 }) {
    @stop(:web_break, @rng.between(9, 19), :sensor)
  } else if @rng.chance(if @booking.job.press == :bertha { 0.006 } else { 0.0015 }) {
    @stop(:folder_jam, @rng.between(5, 12), :sensor)
  } else if @rng.chance(0.0025) {
    @stop(:missed_splice, @rng.between(4, 8), :sensor)
  } else if @rng.chance(0.0025) {
    @stop(:mailroom_jam, @rng.between(4, 10), :mailroom)
  } else if @rng.chance(0.002) {
    @stand_until(@now() + @rng.between(1, 3))
  }
}

// The crew often reports a stop again and closes it late, or finds a second fault while it stands.
fn Pressroom.stop(edit self, cause: StopCause, minutes: Int, reporter: Reporter) {
  from = @now()
  var to = from + minutes
  @log(cause, from, to, reporter)
  if @rng.chance(0.5) {
    @log(cause, from + @rng.between(1, 3), to + @rng.below(4), :crew)
  }

  if cause != :folder_jam and @rng.chance(0.35) {
    found = to - @rng.between(2, 3)
    to += @rng.between(2, 6)
    @log(:folder_jam, found, to, :crew)
  }

  @stand_until(to)
}

fn Pressroom.maybe_begin_trouble(edit self) {
  Booking { job, supplier, .. } = copy @booking
  @weak_paper = @countdown(@weak_paper, if supplier == :kestrel { 0.012 } else { 0.003 }, 40)
  @hot_bearing = @countdown(@hot_bearing, if job.press == :comet { 0.006 } else { 0.001 }, 50)
  @color_drift = @countdown(@color_drift, if job.press == :atlas { 0.014 } else { 0.006 }, 12)
  @creases = @countdown(@creases, if supplier == :baltic { 0.02 } else { 0.003 }, 14)
}

fn Pressroom.countdown(edit self, left: Int, risk: F64, longest: Int) -> Int {
  if left > 0 { return left - 1 }
  if @rng.chance(risk) { @rng.between(longest / 2, longest) } else { 0 }
}

// Returns how many good copies were made.
fn Pressroom.print_a_minute(edit self) -> Int {
  var reading = Reading {}, speed_percent = 100, spoiled_percent = 0
  if run_up_percent.get(@minutes_running) is some(percent) {
    speed_percent = percent
    spoiled_percent = max(0, 100 - 40 * @minutes_running)
  } else {
    if @weak_paper > 0 { (reading.slowed_by, speed_percent) = (:weak_paper, 70) }
    if @hot_bearing > 0 { (reading.slowed_by, speed_percent) = (:hot_bearing, 75) }
    if @color_drift > 0 {
      (reading.spoiled_by, spoiled_percent) = (:color_drift, @rng.between(25, 50))
    }

    if @creases > 0 {
      (reading.spoiled_by, spoiled_percent) = (:creases, @rng.between(15, 35))
    }
  }

  reading.speed = @booking.job.press.top_speed * speed_percent / 100
  missed = if @rng.chance(0.03) { reading.speed * @rng.between(10, 35) / 100 } else { 0 }
  reading.spoiled = (reading.speed - missed) * spoiled_percent / 100
  reading.good = reading.speed - missed - reading.spoiled
  @readings.push(reading)
  @minutes_running += 1
  reading.good
}
