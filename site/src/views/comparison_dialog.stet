// The form for a comparison, which has a list of signals on each side.
import widgets/combobox { MultiSelect, Option }
import widgets/dialog
import ../rules/conditions
import ../rules/scoring { Comparison }
import ../rules/signals { Signal }
import ../state/studio

// `existing` is none for a new comparison.
pub view ComparisonDialog(existing: Comparison?, on.close) {
  var these: List<Signal> = existing?.these else []
  var those: List<Signal> = existing?.those else []
  var problem: Text? = none
  live unused = studio.design.signals().filter(it => not @these.has(it) and not @those.has(it))

  fn save() {
    if @these.is_empty() { return complain("Choose at least one response to measure.") }
    comparison = Comparison { these: @these, those: @those }
    studio.change(
      design => conditions.save_comparison(edit design, comparison, existing)
    ) catch refusal {
      return complain(refusal.message())
    }

    on.close()
  }

  fn complain(message: Str) { @problem = message }

  fn delete() {
    studio.attempt(design => design.comparisons.retain(it => existing != it))
    on.close()
  }

  <dialog.Dialog aria-label="Comparison" on.close={on.close()}>
    <form on.submit={save()}>
      <h2>
        if existing is none { "New comparison" } else { "Edit comparison" }
      </h2>
      <Side
        id="these"
        label="Measure the average response to"
        signals={edit @these}
        unused={@unused}
      />
      <Side
        id="those"
        label="Minus the average response to"
        signals={edit @those}
        unused={@unused}
      />
      <small class="muted">
        "Leave the second empty to compare with the baseline, which is a blank screen or a rest."
      </small>
      if @problem is some(message) { <p class="alert danger" role="alert">{message}</p> }
      <footer>
        if existing is not none {
          <button type="button" class="ghost danger delete" on.click={delete()}>
            "Delete comparison"
          </button>
        }
        <button type="button" on.click={on.close()}>"Cancel"</button>
        <button class="primary">"Save"</button>
      </footer>
    </form>
  </dialog.Dialog>
}

view Side(id: HtmlName, label: Str, edit signals: List<Signal>, unused: [Signal]) {
  var typed = ""
  live options =
    unused.map(option_for).filter(it => it.label.lower_ascii().contains(@typed.lower_ascii()))

  // The design's own order makes two comparisons equal if they have the same signals.
  fn choose(chosen: [Option]) {
    @signals = studio.design.signals().filter(it => chosen.has(option_for(it)))
  }

  <div class="side-field">
    <label for={id}>{label}</label>
    <MultiSelect
      id={id}
      placeholder="Choose…"
      chosen={@signals.map(option_for)}
      options={@options}
      on.search={@typed = value}
      on.change={choose(value)}
    />
  </div>
}

fn option_for(signal: Signal) -> Option {
  Option {
    value: "{signal.condition} {signal.kind.name}",
    label: studio.design.signal_name(signal),
  }
}
