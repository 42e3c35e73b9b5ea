// The form for a condition: its name, its number of trials, and the steps of each.
import icons { Icon }
import extra/sortable { Sortable }
import widgets/dialog
import widgets/toasts
import ../rules/condition_form { ConditionForm, StepForm }
import ../rules/conditions
import ../rules/design { Design, Subject, longest_name }
import ../rules/trial { ConditionId, Kind, most_steps }
import ../rules/wording
import ../state/studio

const out_of_date =
  "This form is out of date after a change in another tab. Cancel, and open it again."

pub view ConditionDialog(first: ConditionForm, on.close) {
  var form = first
  var problem: Text? = none
  var opened_on = studio.design
  var run_position = studio.run_position
  live is_new = @opened_on.condition(first.id) is none

  // Saving would put back the old condition or its old count, or give that count to another run.
  live is_stale = studio.design.condition(first.id) != @opened_on.condition(first.id)
    or counts(studio.design, first.id) != counts(@opened_on, first.id)

  fn save() {
    if @is_stale { return complain(out_of_date) }
    (condition, count) = @form.read() catch mistake { return complain(mistake.message) }
    before = copy studio.design
    studio.change(
      design => conditions.save(edit design, condition, @run_position, count)
    ) catch refusal {
      return complain(refusal.message())
    }

    tell_of_lost_comparisons(before)
    on.close()
  }

  fn complain(message: Str) { @problem = message }

  fn delete() {
    if @is_stale { return complain(out_of_date) }
    studio.attempt(design => conditions.remove(edit design, first.id))
    toasts.show("Deleted {first.name}, with its trials and comparisons. Undo brings them back.")
    on.close()
  }

  <dialog.Dialog class="roomy" aria-label="Condition" on.close={on.close()}>
    <form on.submit={save()}>
      <h2>
        if @is_new { "New condition" } else { "Edit {first.name}" }
      </h2>
      <div class="basics">
        <label>
          "Name" <input maxlength={longest_name} autofocus={true} value={edit @form.name}/>
        </label>
        <label>
          "Pictures"
          <select value={edit @form.subject}>
            for subject in Subject.all { <option value={subject.name}>{subject.label}</option> }
          </select>
        </label>
        <label>
          if studio.has_several_runs { "Trials in run {@run_position + 1}" } else { "Trials" }
          <input inputmode="numeric" value={edit @form.count}/>
        </label>
      </div>
      <StepList form={edit @form}/>
      if not @is_new {
        <small class="muted">
          if studio.has_several_runs {
            "Changing the steps, or deleting the condition, applies to every run. "
          }
          "If the steps stay the same, each trial keeps any time that you don't change here."
        </small>
      }
      if @problem is some(message) { <p class="alert danger" role="alert">{message}</p> }
      <footer>
        if not @is_new {
          <button type="button" class="ghost danger delete" on.click={delete()}>
            "Delete condition"
          </button>
        }
        <button type="button" on.click={on.close()}>"Cancel"</button>
        <button class="primary">"Save"</button>
      </footer>
    </form>
  </dialog.Dialog>
}

fn counts(design: Design, id: ConditionId) -> List<Int> { design.runs.map(run => run.count_of(id)) }

fn tell_of_lost_comparisons(before: Design) {
  lost = before.comparisons.filter(it => not studio.design.comparisons.has(it))
  if lost.is_empty() { return }
  names = wording.listed(lost.map(it => "“{before.comparison_name(it)}”"))
  toasts.show("Deleted {names}, which used a step that's gone. You can undo that.", kind: :warning)
}

view StepList(edit form: ConditionForm) {
  <div class="steps">
    <h3>"Each trial shows, in this order"</h3>
    <Sortable
      items={@form.steps}
      id={step => step.id}
      name={step => step.kind.label}
      label="Steps"
      by_handle_only={true}
      on.move={value.apply(edit @form.steps, step => step.id)}
    >
      view row(step) {
        if @form.steps.find_where(it => it.id == step.id) is some(i) {
          <StepRow
            step={edit @form.steps[i]}
            number={i + 1}
            is_alone={@form.steps.size == 1}
            on.remove={@form.steps.retain(it => it.id != step.id)}
          />
        }
      }
    </Sortable>
    <div class="row">
      for kind in Kind.all {
        <button
          type="button"
          class="small"
          disabled={@form.steps.size >= most_steps}
          on.click={@form.add_step(kind)}
        >
          <Icon name={icons.plus}/>"Add a {kind.name}"
        </button>
      }
    </div>
  </div>
}

view StepRow(edit step: StepForm, number: Int, is_alone: Bool, on.remove) {
  <div class="step-row">
    <select aria-label="Step {number}" value={edit @step.kind}>
      for kind in Kind.all { <option value={kind.name}>{kind.label}</option> }
    </select>
    "for"
    <span class="input seconds">
      <input aria-label="Length of step {number}" inputmode="decimal" value={edit @step.length}/>
      <span>"s"</span>
    </span>
    if number > 1 {
      <span class="wait">
        "after a wait of"
        <span class="input seconds">
          <input aria-label="Wait for step {number}" inputmode="decimal" value={edit @step.wait}/>
          <span>"s"</span>
        </span>
      </span>
    }
    <button
      type="button"
      class="ghost icon small"
      aria-label="Remove step {number}"
      disabled={is_alone}
      on.click={on.remove()}
    >
      <Icon name={icons.x}/>
    </button>
  </div>
}
