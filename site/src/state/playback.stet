// The clock that sweeps across the timeline and fills the trucks.
import ./nights

const night_minutes_a_second = 55.0

// Minutes into the shift. It's none while the whole night is showing.
pub var clock: F64? = none

pub live minute = @clock.map(it => it.floor().to_int_clamped(0, nights.length))
pub live is_playing = sweep.running

action sweep() {
  restart if running

  var last_frame = await Window.next_frame()
  while @clock is not none {
    now = await Window.next_frame()

    // A hidden tab gets no frames, so the gap is limited, and the night waits for its return.
    seconds = min(now - last_frame, 250.0) / 1000.0
    last_frame = now
    move_to((@clock else return) + seconds * night_minutes_a_second)
  }
}

fn move_to(minutes: F64) {
  @clock = if minutes < F64(nights.length) { some(minutes) } else { none }
}

// Carries on from where the clock stands, or else from the start of the shift.
pub fn play() {
  if @clock is none { @clock = 0.0 }
  sweep()
}

pub fn pause() { sweep.stop() }

pub fn seek(to: Int) {
  pause()
  move_to(F64(to))
}

pub fn show_whole_night() { seek(nights.length) }

// Plays a new replay from the start, unless the person has asked their device for less motion.
pub fn start_over() {
  show_whole_night()
  if not Window.matches_media("(prefers-reduced-motion: reduce)") { play() }
}
