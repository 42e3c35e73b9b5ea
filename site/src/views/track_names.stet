// The name of each track, which opens its condition, and the button for a new one.
import icons { Icon }
import ../rules/condition_form { ConditionForm }
import ../rules/conditions
import ../rules/design { Condition }
import ../state/selection
import ../state/shown
import ../state/studio
import ./colors { tone }
import ./condition_dialog { ConditionDialog }

pub view TrackNames() {
  var editing: ConditionForm? = none
  live draft = conditions.draft(studio.design)

  <div>
    <button
      class="new ghost small"
      disabled={@draft is none}
      on.click={@editing = @draft.map(it => ConditionForm.of(it, 8))}
    >
      <Icon name={icons.plus}/>"New condition"
    </button>
    <ul class="names">
      for condition in studio.design.conditions {
        count = shown.run.count_of(condition.id)
        <Name
          condition={condition}
          count={count}
          on.open={@editing = ConditionForm.of(condition, count)}
        />
      }
    </ul>
  </div>
  if @editing is some(form) {
    <ConditionDialog first={form} on.close={@editing = none}/>
  }
}

view Name(condition: Condition, count: Int, on.open) {
  <li style.--tone={tone(studio.design, condition.id)}>
    <button
      class="open ghost small"
      aria-label="Edit {condition.name}"
      data-tip="Edit {condition.name}"
      on.click={on.open()}
    >
      <span class="name">{condition.name}</span>
      <span class="count">"{count}"</span>
    </button>
    <button
      class="ghost icon small"
      aria-label="Add a trial to {condition.name}"
      data-tip="Add a trial"
      on.click={selection.add(condition.id)}
    >
      <Icon name={icons.plus}/>
    </button>
  </li>
}
