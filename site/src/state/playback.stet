// The playhead, which runs through the scan as the volunteer would.
import ../rules/ticks
import ./camera
import ./studio

pub const speeds = [1, 3, 10]

// This is in ticks. It starts on a picture, with the last trial's response still high.
var position = 220.0

pub var is_playing = false
pub var speed = 3

live end = F64(studio.run.length)

pub live exact_time = min(@position, @end)
pub live time = @exact_time.floor().to_int_clamped(0, ticks.most)

pub fn set_speed(times: Int) { @speed = times }

pub fn seek(to: Int) {
  @position = F64(to).clamp(0.0, @end)
  camera.bring_into_view(@time)
}

pub fn toggle() {
  if not @is_playing and @position >= @end { seek(0) }
  @is_playing = not @is_playing
}

task play {
  run while @is_playing

  camera.bring_into_view(@time)
  var last_frame = await Window.next_frame()
  while @position < @end {
    now = await Window.next_frame()

    // A hidden tab gets no frames, so the gap is limited.
    seconds = min(now - last_frame, 250.0) / 1000.0
    last_frame = now
    was_in_view = camera.viewport.has(@time)
    @position = min(@position + seconds * F64(@speed * ticks.per_second), @end)

    // Someone who has scrolled away from the playhead is left where they are.
    if was_in_view { camera.bring_into_view(@time) }
  }

  @is_playing = false
}
