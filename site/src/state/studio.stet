// The design that's open, which is saved in the browser, and the changes to it that can be undone.
import storage
import extra/undo { History }
import widgets/toasts
import ../rules/design { Design, read }
import ../rules/edits { Refusal }
import ../rules/examples { Example }
import ../rules/run { Run }

var history = History<Design>.new(200)

// Undoing past another tab's change would erase it.
live store = storage.slot(
  "design",
  Example.faces_and_houses.design(),
  from_text: read,
  on.outside_change: @history.clear(),
)

pub live design = @store.value
pub live run = @design.runs[0]
pub live is_unreadable = @store.is_unreadable
pub live can_undo = @history.can_undo()
pub live can_redo = @history.can_redo()

// Makes a change as one step, or fails and leaves the design as it was.
pub fn change<R>(make: fn(edit Design) -> R fails Refusal) -> R fails Refusal {
  var next = copy @design
  answer = make(edit next)
  replace_with(next)
  answer
}

// The same, but a refusal is shown as a toast.
pub fn attempt(make: fn(edit Design) fails Refusal) {
  change(make) catch refusal { tell(refusal) }
}

// Changes the run that's showing.
pub fn attempt_on_run(make: fn(edit Run) fails Refusal) { attempt(it => make(edit it.runs[0])) }

pub fn tell(refusal: Refusal) { toasts.show(refusal.message(), kind: :warning) }

pub fn replace_with(next: Design) {
  if next == @design { return }
  @history.record(@design)
  @store.set(next)
}

pub fn undo() {
  var earlier = copy @design
  if @history.undo(edit earlier) { @store.set(earlier) }
}

pub fn redo() {
  var later = copy @design
  if @history.redo(edit later) { @store.set(later) }
}
