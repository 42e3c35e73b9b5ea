// The changes that the researcher makes to whole conditions, and to her comparisons of them. Each
// either fails and changes nothing, or leaves the design coherent.
import ./design { Condition, Design, Subject, kinds, most_comparisons }
import ./edits { Refusal, fitted }
import ./run { Run, most_trials }
import ./scoring { Comparison }
import ./trial { ConditionId, Steps, Trial }

// A new condition with a subject that no other shows, or none if there's no room for another.
pub fn draft(design: Design) -> Condition? {
  ids = List.filled_by(trial.most_conditions, id => id)
  id = try ids.first_where(it => design.condition(it) is none)
  subject = try Subject.all.first_where(it => design.conditions.all(other => other.subject != it))
  Condition { id, name: subject.label, subject, steps: [trial.Step { kind: :picture, length: 10 }] }
}

// Adds a condition, or replaces the one that has its id in every run, and gives it this many trials
// in the run at `position`.
pub fn save(edit design: Design, condition: Condition, position: Int, count: Size) {
  require 0 <= position < design.runs.size
  claim if fails { identical(design, old design) }

  if count > most_trials { fail Refusal.too_many_trials }
  var next = design
  if edit next.conditions.first_where(it => it.id == condition.id) is some(saved) {
    saved = condition
  } else {
    next.conditions.push(condition)
  }

  if not next.has_name_fit_to_save(condition) { fail Refusal.name_taken }
  before = design.condition(condition.id)?.steps else condition.steps
  for i, run in design.runs {
    wanted = if i == position { count } else { run.count_of(condition.id) }
    next.runs[i] = refitted(run, next, condition, before, wanted) catch :no_room {
      fail if design.runs.size == 1 { Refusal.no_room } else { Refusal.no_room_in_run(i + 1) }
    }
  }

  drop_broken_comparisons(edit next)
  design = next
}

// The run with `count` trials of a condition, whose steps used to be `before`.
fn refitted(run: Run, design: Design, condition: Condition, before: Steps, count: Size) -> Run {
  var trials = without_extras(run.trials, condition.id, count)
  for edit trial in trials {
    if trial.condition == condition.id {
      trial.steps = restepped(trial.steps, before, condition.steps)
    }
  }

  var filled = fitted(run.length, trials)
  for _ in filled.count_of(condition.id)..count {
    _ = edits.add_trial(edit filled, design, condition.id)
  }

  filled
}

// Removes a condition's last unlocked trials, until it has no more than `count`.
fn without_extras(trials: [Trial], condition: ConditionId, count: Size) -> List<Trial> {
  var kept = trials.list()
  for _ in count..trials.count(it => it.condition == condition) {
    last = kept.find_last_where(it => it.condition == condition and not it.is_locked)
      else fail Refusal.too_many_locked
    kept.remove(last)
  }

  kept
}

// A trial takes only the times that were changed, so a longer picture doesn't undo jittered waits.
fn restepped(own: Steps, before: Steps, after: Steps) -> Steps {
  if kinds(own) != kinds(after) or kinds(before) != kinds(after) { return after }
  List.filled_by(own.size, i => trial.Step {
    kind: own[i].kind,
    length: if before[i].length == after[i].length { own[i].length } else { after[i].length },
    wait: if before[i].wait == after[i].wait { own[i].wait } else { after[i].wait },
  })
}

pub fn remove(edit design: Design, id: ConditionId) {
  claim if fails { identical(design, old design) }

  design.runs =
    design.runs.map(run => fitted(run.length, run.trials.filter(it => it.condition != id)))
  design.conditions.retain(it => it.id != id)
  drop_broken_comparisons(edit design)
}

// A comparison goes with any of its signals, since what was left would ask a different question.
fn drop_broken_comparisons(edit design: Design) {
  design.comparisons = design.comparisons.filter(it => design.can_compare(it))
}

// Adds a comparison, or puts it in the place of `replaced`.
pub fn save_comparison(edit design: Design, comparison: Comparison, replaced: Comparison?) {
  claim if fails { identical(design, old design) }

  if not design.can_compare(comparison) { fail Refusal.gone }
  if design.comparisons.has(comparison) and replaced != comparison { fail Refusal.already_compared }
  if replaced is some(before) {
    design.comparisons[design.comparisons.find(before) else fail Refusal.gone] = comparison
  } else {
    if design.comparisons.size >= most_comparisons { fail Refusal.too_many_comparisons }
    design.comparisons.push(comparison)
  }
}
