// The changes that the researcher makes to whole conditions, and to her comparisons of them. Each
// either fails and changes nothing, or leaves the design coherent.
import ./design { Condition, Design, Subject, kinds, most_comparisons }
import ./edits { Refusal, fitted }
import ./run
import ./scoring { Comparison }
import ./trial { ConditionId, Steps, Trial }

// A new condition with a subject that no other shows, or none if there's no room for another.
pub fn draft(design: Design) -> Condition? {
  ids = List.filled_by(trial.most_conditions, id => id)
  id = try ids.first_where(it => design.condition(it) is none)
  subject = try Subject.all.first_where(it => design.conditions.all(other => other.subject != it))
  Condition { id, name: subject.label, subject, steps: [trial.Step { kind: :picture, length: 10 }] }
}

// Adds a condition, or replaces the one that has its id, and gives it this many trials.
pub fn save(edit design: Design, condition: Condition, count: Size) {
  claim if fails { identical(design, old design) }

  if count > run.most_trials { fail Refusal.too_many_trials }
  var next = design
  var trials = without_extras(design.run.trials, condition.id, count)
  if edit next.conditions.first_where(it => it.id == condition.id) is some(saved) {
    for edit trial in trials {
      if trial.condition == condition.id {
        trial.steps = restepped(trial.steps, saved.steps, condition.steps)
      }
    }

    saved = condition
  } else {
    next.conditions.push(condition)
  }

  if not next.has_distinct_names() or next.has_namesake(condition) { fail Refusal.name_taken }
  var filled = fitted(next.run.length, trials)
  for _ in filled.count_of(condition.id)..count {
    _ = edits.add_trial(edit filled, next, condition.id)
  }

  next.run = filled
  drop_broken_comparisons(edit next)
  design = next
}

// Removes a condition's last unlocked trials, until it has no more than `count`.
fn without_extras(trials: [Trial], condition: ConditionId, count: Size) -> List<Trial> {
  var kept = trials.list()
  for _ in count..trials.count(it => it.condition == condition) {
    last = kept.find_last_where(it => it.condition == condition and not it.is_locked)
      else fail Refusal.too_many_locked
    kept.remove(last)
  }

  kept
}

// A trial takes only the times that were changed, so a longer picture doesn't undo jittered waits.
fn restepped(own: Steps, before: Steps, after: Steps) -> Steps {
  if kinds(own) != kinds(after) or kinds(before) != kinds(after) { return after }
  List.filled_by(own.size, i => trial.Step {
    kind: own[i].kind,
    length: if before[i].length == after[i].length { own[i].length } else { after[i].length },
    wait: if before[i].wait == after[i].wait { own[i].wait } else { after[i].wait },
  })
}

pub fn remove(edit design: Design, id: ConditionId) {
  claim if fails { identical(design, old design) }

  design.run = fitted(design.run.length, design.run.trials.filter(it => it.condition != id))
  design.conditions.retain(it => it.id != id)
  drop_broken_comparisons(edit design)
}

// A comparison goes with any of its signals, since what was left would ask a different question.
fn drop_broken_comparisons(edit design: Design) {
  design.comparisons = design.comparisons.filter(it => design.can_compare(it))
}

// Adds a comparison, or puts it in the place of `replaced`.
pub fn save_comparison(edit design: Design, comparison: Comparison, replaced: Comparison?) {
  claim if fails { identical(design, old design) }

  if not design.can_compare(comparison) { fail Refusal.gone }
  if design.comparisons.has(comparison) and replaced != comparison { fail Refusal.already_compared }
  if replaced is some(before) {
    design.comparisons[design.comparisons.find(before) else fail Refusal.gone] = comparison
  } else {
    if design.comparisons.size >= most_comparisons { fail Refusal.too_many_comparisons }
    design.comparisons.push(comparison)
  }
}
