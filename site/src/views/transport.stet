// The controls that move the timeline's clock, and what each press is doing at that minute.
import icons { Icon }
import ../rules/lanes { Lane }
import ../state/nights
import ../state/playback
import ../state/what_if
import ../words

pub view Transport() {
  live minute = playback.minute else nights.length

  <div class="transport">
    <button
      class="small"
      on.click={if playback.is_playing { playback.pause() } else { playback.play() }}
    >
      <Icon name={if playback.is_playing { icons.pause } else { icons.play }}/>
      if playback.is_playing { "Pause" } else { "Play" }
    </button>
    <input
      type="range"
      aria-label="Time of night"
      aria-valuetext={words.clock(@minute)}
      min="0"
      max={nights.length}
      value={@minute}
      on.input={playback.seek(value)}
    />
    <p class="now">
      if playback.minute is some(now) {
        <b>
          {words.clock(now)} if what_if.is_replaying { " in the replay" }
        </b>
        for lane in what_if.replayed.lanes { <span>"{lane.press.label}: {doing(lane, now)}"</span> }
      } else {
        "Drag the slider or click the timeline to see any minute of the night."
      }
    </p>
  </div>
}

fn doing(lane: Lane, minute: Int) -> Text {
  match lane.doing_at(minute) {
    none => "finished"
    some(:printing) => "printing"
    some(:waiting) => "waiting for pages"
    some(:losing(cause)) => cause.label.lower_ascii()
  }
}
