// The ruler, the responses and the tracks, which share one stretch of time, and the overview that
// picks it.
import icons { Icon }
import extra/gestures
import ../rules/ticks
import ../state/camera
import ../state/playback
import ../state/shown
import ../state/studio
import ./colors { tone }
import ./plot
import ./track_names { TrackNames }
import ./tracks
import ./transport { Transport }

// The time before the first kept image, which is the whole of a run that keeps none.
live blank_start = min(studio.design.scanner.blank_start(), shown.run.length)

pub view Timeline() {
  <div class="timeline">
    <div class="toolbar"><Transport/><plot.ModeSwitch/><Zoom/></div>
    <div class="labels"><plot.Legend/><TrackNames/></div>
    <div class="time" on.wheel={turn_wheel(event)}>
      <Scrubber><Ruler/><plot.Plot/></Scrubber>
      <tracks.Lanes/>
      if @blank_start > camera.viewport.start { <Shade/> }
      <div class="playhead" style.left="{camera.viewport.percent(playback.exact_time)}%"></div>
    </div>
    <small class="caption">"Whole scan, {ticks.clock(shown.run.length)}"</small>
    <Overview/>
  </div>
}

// A sideways turn scrolls, and a pinch or a turn with Ctrl zooms. Any other is left to the page.
fn turn_wheel(event: PointerEvent) {
  motion = gestures.wheel(event)
  if motion.scale == 1.0 and motion.dx.abs() <= motion.dy.abs() { return }
  event.prevent_default()
  camera.follow(motion, event.width)
}

view Zoom() {
  live middle = camera.viewport.start + camera.viewport.span / 2
  live anchor = if camera.viewport.has(playback.time) { playback.time } else { @middle }

  <div class="zoom">
    <button
      class="ghost icon small"
      aria-label="Zoom out"
      data-tip="Zoom out"
      disabled={not camera.can_zoom_out}
      on.click={camera.zoom(0.5, @anchor)}
    >
      <Icon name={icons.zoom_out}/>
    </button>
    <button
      class="ghost icon small"
      aria-label="Zoom in"
      data-tip="Zoom in"
      disabled={not camera.can_zoom_in}
      on.click={camera.zoom(2.0, @anchor)}
    >
      <Icon name={icons.zoom_in}/>
    </button>
  </div>
}

// A press or a drag here moves the playhead.
view Scrubber(children: view()) {
  var is_held = false

  fn seek(event: PointerEvent) {
    playback.seek(camera.viewport.time_at(event.x.clamp(0.0, event.width), event.width))
  }

  <div
    class="scrubber"
    on.pointerdown={
      if event.button != 0 { return }
      @is_held = true
      seek(event)
    }
    on.pointermove={if @is_held { seek(event) }}
    on.pointerup={@is_held = false}
    on.pointercancel={@is_held = false}
  >
    children()
  </div>
}

view Shade() {
  <div
    class="shade"
    role="img"
    aria-label="The images in the first {ticks.label(@blank_start)} are discarded"
    style.width="{min(100.0, camera.viewport.percent(F64(@blank_start)))}%"
  >
    <span>"Discarded"</span>
  </div>
}

view Ruler() {
  <div class="ruler">
    for time in camera.viewport.marks() {
      <span style.left="{camera.viewport.percent(F64(time))}%">{ticks.clock(time)}</span>
    }
  </div>
}

view Overview() {
  var is_held = false

  fn look_at(event: PointerEvent) {
    camera.center_on(
      (F64(shown.run.length) * event.x / max(event.width, 1.0)).to_int_clamped(0, shown.run.length)
    )
  }

  <div
    class="overview"
    on.pointerdown={
      @is_held = true
      look_at(event)
    }
    on.pointermove={if @is_held { look_at(event) }}
    on.pointerup={@is_held = false}
    on.pointercancel={@is_held = false}
  >
    <svg
      viewBox="0 0 {shown.run.length} 10"
      preserveAspectRatio="none"
      role="img"
      aria-label="The whole scan"
    >
      for trial in shown.run.trials {
        <rect
          x={trial.start}
          y="2.5"
          width={trial.length()}
          height="5"
          style.fill={tone(studio.design, trial.condition)}
        />
      }
      if @blank_start > 0 {
        <rect class="discarded" width={@blank_start} height="10"/>
      }
      <rect class="window" x={camera.viewport.start} width={camera.viewport.span} height="10"/>
    </svg>
  </div>
}
