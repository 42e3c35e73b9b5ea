// The search, and the arrangement that it suggests until that's taken or discarded.
import worker
import ../rules/search { Search }
import ./studio

// The page is redrawn after this many tries.
const batch_size = 400

var latest: Search? = none
var prefers_own = false

// A search is only good for the design that it started from.
pub live search: Search? = if @latest is some(it) and it.design == studio.design {
  it
} else {
  none
}

pub live is_searching = untangle.running
pub live has_improved = @search is some(it) and it.has_improved()
pub live is_showing = @has_improved and not @prefers_own

// Runs one round of the search, which goes on from the last if there was one.
pub action untangle() {
  skip if running

  @prefers_own = false
  if @search is none { @latest = Search(studio.design, Random.below(1 << 31)) }
  loop {
    before = @search else return

    // If the worker can't be loaded, the page does the work itself.
    after = await worker.run(() => before.advanced(batch_size)) else before.advanced(batch_size)
    @latest = after
    if after.tried % after.round_size() == 0 { return }
  }
}

pub fn stop() { untangle.stop() }

pub fn show(wants_suggestion: Bool) { @prefers_own = not wants_suggestion }

pub fn accept() {
  found = @search else return
  discard()
  studio.replace_with(found.suggestion())
}

pub fn discard() {
  untangle.stop()
  @latest = none
}

// Without this, an Undo could bring back a suggestion that had gone.
task forget_stale_search {
  restart on studio.design

  if @search is none { discard() }
}
