// The controls of the playhead.
import icons { Icon }
import ../rules/ticks
import ../state/playback
import ../state/studio

pub view Transport() {
  live reading = "{ticks.clock(playback.time)}.{playback.time % ticks.per_second}"

  <button class="play" on.click={playback.toggle()}>
    if playback.is_playing {
      <Icon name={icons.pause}/>"Pause"
    } else {
      <Icon name={icons.play}/>"Play"
    }
  </button>
  <span class="clock">{@reading}</span>
  <input
    type="range"
    aria-label="Playhead"
    aria-valuetext={@reading}
    min="0"
    max={studio.run.length}
    value={playback.time}
    on.input={playback.seek(value)}
  />
  <div class="segmented" role="group" aria-label="Speed">
    for speed in playback.speeds {
      <button
        class="small"
        aria-pressed={playback.speed == speed}
        on.click={playback.set_speed(speed)}
      >
        "{speed}×"
      </button>
    }
  </div>
}
