// Starts and stops the search, and offers what it finds.
import icons { Icon }
import ../rules/search { Search }
import ../state/studio
import ../state/suggestion

pub view Untangler() {
  <div class="untangler" tabindex="-1">
    if suggestion.search is some(search) {
      if suggestion.is_searching { <Progress search={search}/> } else { <Outcome search={search}/> }
    } else {
      <Start/>
    }
  </div>
}

view Start() {
  live obstacle = find_obstacle()

  <button class="primary big" disabled={@obstacle is not none} on.click={suggestion.untangle()}>
    <Icon name={icons.sparkles}/>"Untangle"
  </button>
  <small>{@obstacle else "Tries other gaps and orders for the unlocked trials."}</small>
}

fn find_obstacle() -> Str? {
  trials = studio.design.runs.flat_map(run => copy run.trials)
  if trials.is_empty() { return "Add some trials first." }
  if trials.all(trial => trial.is_locked) { return "Every trial is locked, so none can be moved." }
  if studio.design.comparisons.is_empty() { return "Add a comparison first." }
  none
}

view Progress(search: Search) {
  <div class="searching">
    <progress
      aria-label="Search"
      max={search.round_size()}
      value={search.tried % search.round_size()}
    ></progress>
    <button on.click={suggestion.stop()}>"Stop"</button>
  </div>
  <small>"{search.tried.with_commas()} moves tried"</small>
}

view Outcome(search: Search) {
  if suggestion.has_improved {
    <button class="primary big" on.click={suggestion.accept()}>
      <Icon name={icons.check}/>"Use the suggestion"
    </button>
  }
  <div class="choices">
    <button on.click={suggestion.untangle()}>"Search more"</button>
    <button on.click={suggestion.discard()}>"Keep mine"</button>
  </div>
  <small role="status">
    if suggestion.has_improved {
      "The best of {search.tried.with_commas()} moves, with the same trials and the same length."
    } else {
      "None of {search.tried.with_commas()} moves beat your design. Try wider limits, or fewer locks."
    }
  </small>
}

pub view Switch() {
  <div class="segmented" role="group" aria-label="Arrangement to show">
    <button
      class="small"
      aria-pressed={not suggestion.is_showing}
      on.click={suggestion.show(false)}
    >
      "Mine"
    </button>
    <button class="small" aria-pressed={suggestion.is_showing} on.click={suggestion.show(true)}>
      "Suggested"
    </button>
  </div>
}
