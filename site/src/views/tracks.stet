// A track for each condition, on which trials are added, selected and dragged.
import browser
import page
import extra/gestures
import extra/sortable/dragging
import ../rules/edits { Refusal }
import ../rules/trial { Trial, TrialId }
import ../state/camera
import ../state/selection
import ../state/shown
import ../state/studio
import ../state/suggestion
import ./clip { Clip }

pub view Lanes() {
  // How far into the dragged trial it was taken hold of.
  var grip = 0

  // Where the timeline began at the press, before it followed any trial that was given a new start.
  var pressed_view = 0
  live drag = dragging.drag<TrialId>(
    on.lift: lift(value),
    on.follow: follow(),
    on.drop: selection.drop(),
    on.cancel: selection.cancel_drag(),
  )

  // A press doesn't select, or it would take away a field whose text hasn't been entered yet.
  fn press(trial: Trial, event: PointerEvent) {
    @pressed_view = camera.viewport.start
    leave_field(event)
    if event.button != 0 or suggestion.is_showing { return }
    @grip = (F64(trial.length()) * event.x / max(event.width, 1.0)).round()
      .to_int_clamped(0, trial.length())
    @drag.begin(trial.id, event.handle)
  }

  fn lift(id: TrialId) {
    suggestion.stop()
    camera.scroll_to(@pressed_view)
    selection.select(id)
    if selection.selected?.is_locked == true { studio.tell(Refusal.locked) }
  }

  // Past either edge, the timeline scrolls to keep up.
  fn follow() {
    area = page.rect(".lanes") else return
    time = camera.viewport.time_at(@drag.pointer.x - area.x, area.width)
    beyond = time - time.clamp(camera.viewport.start, camera.viewport.end())
    if beyond != 0 { camera.scroll_to(camera.viewport.start + beyond / 4) }
    selection.drag_to(time.clamp(camera.viewport.start, camera.viewport.end()) - @grip)
  }

  task cancel_at_escape {
    run while @drag.is_lifted

    await Window.wait_for_key("Escape")
    selection.cancel_drag()
    @drag.stop()
  }

  <div class="lanes" on.touchmove={if @drag.is_lifted { event.prevent_default() }}>
    <Background/>
    // The strip is as long as the whole scan, so scrolling moves it and not each clip.
    <div
      class="strip"
      style.left="{camera.viewport.percent(0.0)}%"
      style.width="{100.0 * F64(shown.run.length) / F64(camera.viewport.span)}%"
    >
      // Keeping these in one order lets a clip glide past another, and keep the focus as it does.
      for trial in shown.run.trials.sorted_by(it => it.id) {
        <Clip
          trial={trial}
          tabindex="-1"
          on.pointerdown={press(trial, event)}
          on.click={if selection.check_editable() { selection.select(trial.id) }}
          on.dblclick={selection.toggle_lock()}
        />
      }
    </div>
  </div>
}

// A field is entered as it loses the focus, which a mouse takes as it presses. A finger takes it
// late or never, by when the tracks may have selected another trial and removed the field.
fn leave_field(press: PointerEvent) {
  if not press.touch and not press.pen { return }
  if document.active_element?.as<HTMLInputElement>() is some(field) { field.blur() }
}

// The empty part of the tracks, which is dragged to scroll, pinched to zoom, and double-clicked to
// add a trial.
view Background() {
  var pointers = gestures.Pointers.new()

  fn add_trial(event: PointerEvent) {
    conditions = studio.design.conditions
    lane = (F64(conditions.size) * event.y / max(event.height, 1.0)).floor().to_int_clamped()
    condition = conditions.get(lane) else return
    selection.add_at(condition.id, camera.viewport.time_at(event.x, event.width))
  }

  <div
    class="background"
    role="presentation"
    on.pointerdown={
      leave_field(event)
      if event.button == 0 { @pointers.press(event) }
    }
    on.pointermove={if @pointers.move(event) is some(motion) { camera.follow(motion, event.width) }}
    on.pointerup={if @pointers.lift(event) { selection.select(none) }}
    on.pointercancel={@pointers.cancel(event)}
    on.dblclick={add_trial(event)}
  >
    for condition in studio.design.conditions { <div class="lane"></div> }
  </div>
}
