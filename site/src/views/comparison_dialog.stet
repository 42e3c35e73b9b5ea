// The form for a comparison, which has a list of signals on each side.
import unicode
import widgets/combobox { MultiSelect, Option }
import widgets/dialog
import ../rules/conditions
import ../rules/scoring { Comparison }
import ../rules/signals { Signal }
import ../rules/typed_names
import ../state/studio

// `existing` is none for a new comparison.
pub view ComparisonDialog(existing: Comparison?, on.close) {
  var these: List<Signal> = existing?.these else []
  var those: List<Signal> = existing?.those else []
  var typed_in_these = ""
  var typed_in_those = ""
  var problem: Text? = none
  live unused = studio.design.signals().filter(it => not @these.has(it) and not @those.has(it))

  fn save() {
    unpicked = [@typed_in_these, @typed_in_those].map(it => Text(unicode.trim(it)))
    if unpicked.first_where(it => not it.is_empty()) is some(text) {
      return complain(
        "“{text}” is typed but not picked. Pick a response from the list, or clear the text."
      )
    }

    if @these.is_empty() { return complain("Choose at least one response to measure.") }
    comparison = Comparison { these: @these, those: @those }
    studio.change(
      design => conditions.save_comparison(edit design, comparison, existing)
    ) catch refusal {
      return complain(refusal.message())
    }

    on.close()
  }

  fn complain(message: Str) { @problem = message }

  fn delete() {
    studio.attempt(design => design.comparisons.retain(it => existing != it))
    on.close()
  }

  <dialog.Dialog aria-label="Comparison" on.close={on.close()}>
    <form on.submit={save()}>
      <h2>
        if existing is none { "New comparison" } else { "Edit comparison" }
      </h2>
      <Side
        id="these"
        label="Measure the average response to"
        signals={edit @these}
        typed={edit @typed_in_these}
        unused={@unused}
      />
      <Side
        id="those"
        label="Minus the average response to"
        signals={edit @those}
        typed={edit @typed_in_those}
        unused={@unused}
      />
      <small class="muted">
        "Leave the second empty to compare with the baseline, which is a blank screen or a rest."
      </small>
      if @problem is some(message) { <p class="alert danger" role="alert">{message}</p> }
      <footer>
        if existing is not none {
          <button type="button" class="ghost danger delete" on.click={delete()}>
            "Delete comparison"
          </button>
        }
        <button type="button" on.click={on.close()}>"Cancel"</button>
        <button class="primary">"Save"</button>
      </footer>
    </form>
  </dialog.Dialog>
}

view Side(
  id: HtmlName,
  label: Str,
  edit signals: List<Signal>,
  edit typed: Text,
  unused: [Signal],
) {
  // The box keeps its own text, so it's drawn afresh to empty it.
  var times_emptied = 0
  live offer = typed_names.offer(studio.design, @typed, unused)
  live options = if @offer is :choices(choices) { choices.map(option_for) } else { [] }

  // The design's own order makes two comparisons equal if they have the same signals.
  fn choose(chosen: [Option]) {
    @signals = studio.design.signals().filter(it => chosen.has(option_for(it)))
  }

  // The list takes Enter only while it's open, and it closes when she leaves the box.
  fn pick_from_closed_list(key: KeyEvent) {
    if not key.in_text_field or unicode.trim(@typed).is_empty() { return }
    first = @options.first() else return
    key.prevent_default()
    choose(@signals.map(option_for) + [first])
    (@typed, @times_emptied) = ("", @times_emptied + 1)
  }

  <div class="side-field" on.keydown.enter={pick_from_closed_list(event)}>
    <label for={id}>{label}</label>
    <MultiSelect
      key={@times_emptied}
      id={id}
      autofocus={@times_emptied > 0}
      placeholder="Choose…"
      no_options={if @offer is :already_chosen { "Already in this comparison" } else { none }}
      chosen={@signals.map(option_for)}
      options={@options}
      on.search={@typed = value}
      on.change={choose(value)}
    />
  </div>
}

fn option_for(signal: Signal) -> Option {
  Option {
    value: "{signal.condition} {signal.kind.name}",
    label: studio.design.signal_name(signal),
  }
}
