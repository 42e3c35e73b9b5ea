// The design that's open, which is saved in the browser, the changes to it that can be undone, and
// which of its runs is showing.
import storage
import extra/undo { History }
import widgets/toasts
import ../rules/design { Design, read }
import ../rules/edits { Refusal }
import ../rules/examples { Example }
import ../rules/experiment
import ../rules/run { Run }

var history = History<Design>.new(200)

// Undoing past another tab's change would erase it.
live store = storage.slot(
  "design",
  Example.faces_and_houses.design(),
  from_text: read,
  on.outside_change: @history.clear(),
)

pub live design = @store.value
pub live has_several_runs = @design.runs.size > 1
pub live is_unreadable = @store.is_unreadable
pub live can_undo = @history.can_undo()
pub live can_redo = @history.can_redo()

// Each tab has its own, and another tab may delete that run.
var chosen_run = 0

pub live run_position = min(@chosen_run, @design.runs.size - 1)
pub live run = @design.runs[@run_position]

pub fn show_run(position: Int) { @chosen_run = position }

// Makes a change as one step, or fails and leaves the design as it was.
pub fn change<R>(make: fn(edit Design) -> R fails Refusal) -> R fails Refusal {
  var next = copy @design
  answer = make(edit next)
  replace_with(next)
  answer
}

// The same, but a refusal is shown as a toast.
pub fn attempt(make: fn(edit Design) fails Refusal) {
  change(make) catch refusal { tell(refusal) }
}

// Changes the run that's showing.
pub fn attempt_on_run(make: fn(edit Run) fails Refusal) {
  attempt(it => make(edit it.runs[@run_position]))
}

pub fn add_run() {
  change(it => experiment.add_run(edit it, @run_position)) catch refusal { return tell(refusal) }
  show_run(@design.runs.size - 1)
}

pub fn remove_run() {
  position = @run_position
  change(it => experiment.remove_run(edit it, position)) catch refusal { return tell(refusal) }
  toasts.show("Deleted run {position + 1}. Undo brings it back.")
}

pub fn tell(refusal: Refusal) { toasts.show(refusal.message(), kind: :warning) }

pub fn replace_with(next: Design) {
  if next == @design { return }
  @history.record(@design)
  @store.set(next)
}

pub fn undo() {
  var earlier = copy @design
  if @history.undo(edit earlier) { restore(earlier) }
}

pub fn redo() {
  var later = copy @design
  if @history.redo(edit later) { restore(later) }
}

// If only other runs change, the first of them is shown, so that nothing changes out of sight.
fn restore(other: Design) {
  changed =
    List.filled_by(other.runs.size, i => i).filter(i => @design.runs.get(i) != other.runs[i])
  if not changed.has(@run_position) and changed.first() is some(first) { show_run(first) }
  @store.set(other)
}
