// The ruler, the responses and the tracks, which share one stretch of time, and the overview that
// picks it.
import icons { Icon }
import ../rules/ticks
import ../state/camera
import ../state/studio
import ./colors { tone }
import ./plot
import ./tracks

pub view Timeline() {
  <div class="timeline">
    <div class="toolbar"><plot.ModeSwitch/><Zoom/></div>
    <div></div>
    <Ruler/>
    <plot.Legend/>
    <plot.Plot/>
    <tracks.Names/>
    <tracks.Lanes/>
    <small class="caption">"Whole scan, {ticks.clock(studio.design.run.length)}"</small>
    <Overview/>
  </div>
}

view Zoom() {
  live anchor = camera.viewport.start + camera.viewport.span / 2

  <div class="zoom">
    <button
      class="ghost icon small"
      aria-label="Zoom out"
      data-tip="Zoom out"
      disabled={not camera.can_zoom_out}
      on.click={camera.zoom(0.5, @anchor)}
    >
      <Icon name={icons.zoom_out}/>
    </button>
    <button
      class="ghost icon small"
      aria-label="Zoom in"
      data-tip="Zoom in"
      disabled={not camera.can_zoom_in}
      on.click={camera.zoom(2.0, @anchor)}
    >
      <Icon name={icons.zoom_in}/>
    </button>
  </div>
}

view Ruler() {
  <div class="ruler">
    for time in camera.viewport.marks() {
      <span style.left="{camera.viewport.percent(F64(time))}%">{ticks.clock(time)}</span>
    }
  </div>
}

view Overview() {
  var is_held = false
  live run = studio.design.run

  fn look_at(event: PointerEvent) {
    camera.center_on(
      (F64(@run.length) * event.x / max(event.width, 1.0)).to_int_clamped(0, @run.length)
    )
  }

  <div
    class="overview"
    on.pointerdown={
      @is_held = true
      look_at(event)
    }
    on.pointermove={if @is_held { look_at(event) }}
    on.pointerup={@is_held = false}
    on.pointercancel={@is_held = false}
  >
    <svg
      viewBox="0 0 {@run.length} 10"
      preserveAspectRatio="none"
      role="img"
      aria-label="The whole scan"
    >
      for trial in @run.trials {
        <rect
          x={trial.start}
          y="2.5"
          width={trial.length()}
          height="5"
          style.fill={tone(studio.design, trial.condition)}
        />
      }
      <rect class="window" x={camera.viewport.start} width={camera.viewport.span} height="10"/>
    </svg>
  </div>
}
