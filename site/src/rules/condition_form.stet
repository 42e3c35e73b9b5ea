// A condition as it stands in its form, where any field may be blank or wrong.
import ./design { Condition, Subject, tidy_name }
import ./run
import ./ticks { Seconds }
import ./trial { ConditionId, Kind, Length, Step, Steps, Wait }

// The first step's wait isn't used, but it's kept in case another step is put before it.
pub data StepForm { key id: Int, kind: Kind, length: Seconds?, wait: Seconds? = 1.5 }

pub data ConditionForm {
  id: ConditionId,
  name: Text,
  subject: Subject,
  count: Int?,
  steps: List<StepForm>,
}

pub data Mistake { message: Text }

pub fn ConditionForm.of(condition: Condition, count: Int) -> ConditionForm {
  steps = List.filled_by(condition.steps.size, i => {
    step = condition.steps[i]
    form = StepForm { id: i, kind: step.kind, length: Seconds.units(step.length) }
    if i == 0 { form } else { StepForm { ..form, wait: Seconds.units(step.wait) } }
  })

  ConditionForm { id: condition.id, name: condition.name, subject: condition.subject, count, steps }
}

// A cue goes at the start, and anything else at the end.
pub fn ConditionForm.add_step(edit self, kind: Kind) {
  id = 1 + (@steps.map(step => step.id).max() else 0)
  step = StepForm { id, kind, length: if kind == :cue { 0.5 } else { 1.0 } }
  @steps.insert(if kind == :cue { 0 } else { @steps.size }, step)
}

// Gives the condition and its number of trials, or fails with the first mistake.
pub fn ConditionForm.read(self) -> (Condition, Size) fails Mistake {
  name = tidy_name(@name) else fail Mistake { message: "Give the condition a short name." }
  some(count) = @count else fail bad_count()
  if not (0 <= count <= run.most_trials) { fail bad_count() }
  steps = Steps.of(List.filled_by(@steps.size, i => read_step(@steps[i], i)))
    else fail Mistake { message: "A trial needs from 1 to {trial.most_steps} steps." }

  (Condition { id: @id, name, subject: @subject, steps }, count)
}

fn bad_count() -> Mistake {
  Mistake { message: "The number of trials has to be from 0 to {run.most_trials}." }
}

fn read_step(form: StepForm, index: Int) -> Step {
  length = Length.of(form.length?.units else -1) else fail Mistake {
    message: "Step {index + 1} has to last from 0.1 s to {ticks.label(trial.longest_step)}.",
  }

  if index == 0 { return Step { kind: form.kind, length } }
  wait = Wait.of(form.wait?.units else -1) else fail Mistake {
    message: "The wait before step {index + 1} has to be from 0 s to {ticks.label(trial.longest_wait)}.",
  }

  Step { kind: form.kind, length, wait }
}

test "a form that isn't touched gives back its condition" (steps: Steps, count: u8) {
  condition = Condition { id: 3, name: "Old faces", subject: :faces, steps }
  expect ConditionForm.of(condition, count).read() == (condition, count)
}
