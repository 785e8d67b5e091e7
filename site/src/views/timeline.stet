// The presses and the late trucks, on one clock.
import ../rules/activities { Step }
import ../rules/lanes { Lane }
import ../rules/records { Minute, Shift }
import ../rules/tally { minute_ms }
import ../state/nights
import ../state/playback
import ../state/what_if
import ../words { percent }
import ./shapes
import ./transport { Transport }

pub view NightTimeline() {
  live now = playback.clock.map(minutes => 100.0 * minutes / F64(nights.length)) else 100.0

  fn seek(fraction: F64) {
    playback.seek((fraction * F64(nights.length)).to_int_clamped(0, nights.length))
  }

  <div class="timeline" style.--now="{@now}%">
    <div class="lanes" role="presentation" on.click={seek(event.x / event.width)}>
      <div class="hours" aria-hidden="true">
        for hour in 0..=nights.length / 60 {
          <span style.left="{across(hour * 60)}%">{words.clock(hour * 60)}</span>
        }
      </div>
      <div class="rows">
        for index, shift in nights.night.shifts key index {
          <div class="press press-{shift.press.name}">
            <h3>{shift.press.label}</h3>
            <Notices shift={shift}/>
            <PressLane class="recorded" lane={nights.recorded.lanes[index]} caption="as recorded"/>
            if what_if.is_replaying {
              <PressLane class="replayed" lane={what_if.replayed.lanes[index]} caption="replayed"/>
            }
          </div>
        }
        for index, fate in what_if.fates key index {
          if fate != :on_time { <LateTruck index={index}/> }
        }
      </div>
      if playback.clock is not none { <i class="playhead"></i> }
    </div>
    <Transport/>
    <ul class="legend">
      for step in Step.all { <li class="step-{step.name}"><i></i>{step.label}</li> }
      <li class="step-stops"><i class="thin"></i>"One notice"</li>
      <li><i class="overdue"></i>"Truck overdue"</li>
      if what_if.is_replaying { <li><i class="round"></i>"Ready in the replay"</li> }
    </ul>
  </div>
}

// How far across the timeline a minute is, as a percentage.
fn across(minute: Int) -> F64 { percent(minute, nights.length) }

view PressLane(lane: Lane, caption: Str, ...div) {
  live end = (lane.timelines.last()?.to else 0).ceil_div(minute_ms)

  <div class="lane" ...>
    <small class="caption">{caption}</small>
    <svg
      viewBox="0 0 {nights.length * 60} 100"
      preserveAspectRatio="none"
      role="img"
      aria-label="{lane.press.label} {caption}, finishing at {words.clock(@end)}"
    >
      for step in Step.all if step != :waiting {
        <path class="step-{step.name}" d={shapes.outline(shapes.blocks(lane.timelines, step))}/>
      }
    </svg>
    for timeline in lane.timelines {
      (from, to) = (timeline.from, timeline.to)
      whole = nights.length * minute_ms
      if timeline.pages_at > from {
        <i
          class="wait step-waiting"
          style.left="{percent(from, whole)}%"
          style.width="{percent(timeline.pages_at - from, whole)}%"
        ></i>
      }
      <span
        class="edition"
        style.left="{percent(from, whole)}%"
        style.width="{percent(to - from, whole)}%"
      >
        <b>{timeline.edition.label}</b>
      </span>
    }
    <small class="end" style.left="{across(@end)}%">{words.clock(@end)}</small>
  </div>
}

view Notices(shift: Shift) {
  <div class="notices" aria-hidden="true">
    for index, stacked in shapes.stack_notices(shift.runs.flat_map(run => run.notices)) key index {
      notice = stacked.notice
      <i
        class="step-{notice.cause.step.name}"
        data-tip="{notice.cause.label}, {words.clock(notice.from)} to {words.clock(notice.to)} ({notice.reporter.label})"
        style.left="{across(notice.from)}%"
        style.width="{across(notice.to - notice.from)}%"
        style.bottom="{stacked.level * 4}px"
      ></i>
    }
  </div>
}

// A bar from when a truck was due until it was ready, and a dot where the replay has it ready.
view LateTruck(index: Int) {
  live truck = nights.night.trucks[index]
  live overdue_until = nights.recorded.ready[index] else nights.length

  <div class="late-truck fate-{what_if.fates[index].name}">
    <small class="caption">{@truck.route}</small>
    <i
      class="delay"
      data-tip={delay_tip(@truck.due, nights.recorded.ready[index])}
      style.left="{across(@truck.due)}%"
      style.width="{across(@overdue_until - @truck.due)}%"
    ></i>
    if what_if.is_replaying and what_if.replayed.ready[index] is some(minute) {
      <i
        class="dot"
        data-tip="Ready at {words.clock(minute)} in the replay"
        style.left="{across(minute)}%"
      ></i>
    }
  </div>
}

fn delay_tip(due: Minute, ready: Minute?) -> Text {
  ending = if ready is some(minute) { "ready at {words.clock(minute)}" } else { "never filled" }
  "Due at {words.clock(due)}, and {ending}"
}

expect delay_tip(105, some(122)) == "Due at 23:45, and ready at 00:02"
expect delay_tip(105, none) == "Due at 23:45, and never filled"
