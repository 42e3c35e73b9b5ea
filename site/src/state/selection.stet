// The trial that's selected, and what the researcher does to trials on the tracks.
import widgets/toasts
import ../rules/edits { Refusal }
import ../rules/moves
import ../rules/run { Run }
import ../rules/trial { ConditionId, Trial, TrialId }
import ./camera
import ./studio
import ./suggestion

var selected_id: TrialId? = none

// Where the selected trial has been dragged to. The design doesn't change until it's dropped.
var dragged_to: Int? = none

pub live position = if @selected_id is some(id) and not suggestion.is_showing {
  studio.run.position_of(id)
} else {
  none
}

pub live selected: Trial? = @position.map(at => studio.run.trials[at])
pub live preview: Run? = if @dragged_to is some(start) { placed_at(start) } else { none }

pub fn is_selected(id: TrialId) -> Bool { @selected?.id == id }

pub fn select(id: TrialId?) { (@selected_id, @dragged_to) = (id, none) }

// A trial's id is only its own within one run.
task deselect_in_another_run {
  restart on studio.run_position, studio.design.runs.size

  select(none)
}

// Selects the trial that's this many places later, or the first in view if none is selected.
pub fn select_along(places: Int) {
  trials = studio.run.trials
  first_in_view = trials.count(it => it.end() < camera.viewport.start)
  next = trials.get(@position.map(at => at + places) else first_in_view) else return
  select(next.id)
  camera.bring_into_view(next.start)
}

// The tracks can't be edited while they show a suggestion. If they do, this says so.
pub fn check_editable() -> Bool {
  if suggestion.is_showing {
    toasts.show("This is the suggestion. Use it or keep your own before you edit trials.")
  }

  not suggestion.is_showing
}

pub fn add_at(condition: ConditionId, start: Int) {
  add_by(run => edits.add_trial_at(edit run, studio.design, condition, start))
}

pub fn add(condition: ConditionId) {
  add_by(run => edits.add_trial(edit run, studio.design, condition))
}

fn add_by(insert: fn(edit Run) -> TrialId fails Refusal) {
  if not check_editable() { return }
  id = studio.change(design => insert(edit design.runs[studio.run_position])) catch refusal {
    return studio.tell(refusal)
  }

  select(id)
  follow()
}

// Changes the selected trial, if there is one.
pub fn change(make: fn(edit Run, Trial) fails Refusal) {
  before = @selected else return
  studio.attempt_on_run(run => make(edit run, before))
  follow()
}

fn follow() {
  if @selected is some(it)
      and (it.end() < camera.viewport.start or it.start > camera.viewport.end()) {
    camera.bring_into_view(it.start)
  }
}

pub fn nudge(distance: Int) {
  change((run, it) => edits.move_trial(edit run, it.id, it.start + distance))
}

pub fn toggle_lock() {
  change((run, it) => edits.set_locked(edit run, [it.id], not it.is_locked))
}

pub fn remove() {
  change((run, it) => edits.remove_trial(edit run, it.id))
  if @selected is none { select(none) }
}

fn placed_at(start: Int) -> Run? { moves.place(studio.run, try @position, start) }

// Where the trial wouldn't fit, it stays at the last place that it did.
pub fn drag_to(start: Int) {
  if placed_at(start) is not none { @dragged_to = start }
}

pub fn drop() {
  start = @dragged_to.take() else return
  change((run, it) => edits.move_trial(edit run, it.id, start))
}

pub fn cancel_drag() { @dragged_to = none }
