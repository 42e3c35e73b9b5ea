// The strip under the tracks, which edits the selected trial.
import icons { Icon }
import ../rules/edits
import ../rules/trial { ConditionId, Step, Trial, longest_step, longest_wait }
import ../state/selection
import ../state/studio
import ../state/suggestion
import ./number_fields { SecondsField }

pub view Inspector() {
  <div class="inspector" tabindex="-1">
    if suggestion.is_showing {
      <p class="suggested">
        <Icon name={icons.sparkles}/>"This is the suggested arrangement. Your own hasn't changed."
      </p>
    } else {
      <div class="stepper">
        <button
          class="ghost icon small"
          aria-label="Previous trial"
          data-tip="Previous trial"
          on.click={selection.select_along(-1)}
        >
          <Icon name={icons.chevron_left}/>
        </button>
        <button
          class="ghost icon small"
          aria-label="Next trial"
          data-tip="Next trial"
          on.click={selection.select_along(1)}
        >
          <Icon name={icons.chevron_right}/>
        </button>
      </div>
      if selection.selected is some(trial) {
        <Details trial={trial} key={trial.id}/>
      } else {
        <WholeRun/>
      }
    }
  </div>
}

view WholeRun() {
  live trials = studio.run.trials
  live ids = @trials.map(it => it.id)

  <p>"Drag a trial to move it, and double-click it to lock it. Double-click a track to add one."</p>
  <div class="buttons">
    <button
      class="small"
      disabled={@trials.all(it => it.is_locked)}
      on.click={studio.attempt_on_run(run => edits.space_evenly(edit run, studio.design))}
    >
      "Space evenly"
    </button>
    <button
      class="small"
      disabled={not @trials.any(it => it.is_locked)}
      on.click={studio.attempt_on_run(run => edits.set_locked(edit run, @ids, false))}
    >
      "Unlock all"
    </button>
  </div>
}

view Details(trial: Trial) {
  fn set_condition(id: ConditionId) {
    selection.change((run, it) => edits.set_condition(edit run, studio.design, it.id, id))
  }

  fn set_start(start: Int) {
    selection.change((run, it) => edits.move_trial(edit run, it.id, start))
  }

  <fieldset disabled={trial.is_locked}>
    <label>
      <span class="number">
        "Trial {(selection.position else 0) + 1} of {studio.run.trials.size}"
      </span>
      <select aria-label="Condition" value={trial.condition} on.change={set_condition(value)}>
        for condition in studio.design.conditions {
          <option value="{condition.id}">{condition.name}</option>
        }
      </select>
    </label>
    <label>
      "Starts at"
      <SecondsField
        aria-label="Starts at"
        time={trial.start}
        least={0}
        most={studio.run.length - trial.length()}
        on.enter={set_start(value)}
      />
    </label>
    for i, step in trial.steps key i { <StepFields index={i} step={step}/> }
  </fieldset>
  <div class="buttons">
    <button class="small" on.click={selection.toggle_lock()}>
      if trial.is_locked {
        <Icon name={icons.lock_open}/>"Unlock"
      } else {
        <Icon name={icons.lock}/>"Lock"
      }
    </button>
    <button class="small" disabled={trial.is_locked} on.click={selection.remove()}>
      <Icon name={icons.trash_2}/>"Delete"
    </button>
  </div>
}

view StepFields(index: Int, step: Step) {
  fn retime(wait: Int, length: Int) {
    selection.change((run, it) => edits.retime_step(edit run, it.id, index, wait, length))
  }

  if index > 0 {
    <label>
      "Wait"
      <SecondsField
        aria-label="Wait before step {index + 1}"
        time={step.wait}
        least={0}
        most={longest_wait}
        on.enter={retime(value, step.length)}
      />
    </label>
  }
  <label>
    {step.kind.label} <SecondsField
      aria-label="{step.kind.label} length in step {index + 1}"
      time={step.length}
      least={1}
      most={longest_step}
      on.enter={retime(step.wait, value)}
    />
  </label>
}
