// The changes that the researcher makes to a run's trials and to its length. Each either
// fails and changes nothing, or makes room by pushing unlocked trials aside.
import ./design { Design, kinds, most_comparisons, most_runs }
import ./moves { moves_whole_trials, unplaced }
import ./run { Run, RunLength, most_trials }
import ./ticks
import ./trial { ConditionId, Steps, Trial, TrialId }

pub type Refusal =
  | no_room
  | no_room_in_run(number: Int)
  | too_many_trials
  | too_many_runs
  | only_run
  | locked
  | too_many_locked
  | name_taken
  | too_many_comparisons
  | already_compared
  | gone

pub fn Refusal.message(self) -> Text {
  match self {
    :no_room => "There's no room for that. Lengthen the scan, or unlock or remove some trials."
    :no_room_in_run(number) => "There's no room for that in run {number}. Lengthen that run, or unlock or remove some of its trials."
    :too_many_trials => "A scan can have at most {most_trials} trials."
    :too_many_runs => "A design can have at most {most_runs} runs."
    :only_run => "A design needs at least one run."
    :locked => "That trial is locked. Unlock it first."
    :too_many_locked => "More trials than that are locked. Unlock some first."
    :name_taken => "Another condition already has that name."
    :too_many_comparisons => "A design can have at most {most_comparisons} comparisons."
    :already_compared => "You already have that comparison."
    :gone => "That's no longer in the design."
  }
}

// Every locked trial is still there, with its own condition, start and steps.
pub spec fn keeps_locks(before: [Trial], after: [Trial]) -> Bool {
  every trial in before {
    if trial.is_locked { after.has(trial) }
  }
}

// Makes a run of these trials in this order, moving unlocked ones if they'd overlap.
pub fn fitted(length: RunLength, take trials: List<Trial>) -> Run {
  claim if succeeds {
    result.length == length and result.trials.map(unplaced) == trials.map(unplaced)
  }

  claim if succeeds { keeps_locks(trials, result.trials) }

  if trials.size > most_trials { fail Refusal.too_many_trials }
  var pushed = trials
  moves.make_fit(edit pushed, length)
  Run.of(length, pushed) else fail Refusal.no_room
}

pub fn set_length(edit run: Run, length: RunLength) {
  claim if fails { identical(run, old run) }
  claim keeps_locks(old run.trials, run.trials)

  run = fitted(length, copy run.trials)
}

// Adds a trial as near to `start` as it fits, and returns its id.
pub fn add_trial_at(edit run: Run, design: Design, condition: ConditionId, start: Int) -> TrialId {
  claim if fails { identical(run, old run) }
  claim keeps_locks(old run.trials, run.trials)

  position = run.trials.count(it => it.start + it.length() / 2 < start)
  insert_trial(edit run, design, condition, position, start)
}

// Adds a trial in the middle of the widest gap that can be made to take it, and returns its id.
pub fn add_trial(edit run: Run, design: Design, condition: ConditionId) -> TrialId {
  claim if fails { identical(run, old run) }
  claim keeps_locks(old run.trials, run.trials)

  length = trial.length_of(steps_of(design, condition))
  blank_start = design.scanner.blank_start()
  ending_begins = run.ending_begins(design.limits.ending)
  gaps = List.filled_by(run.trials.size + 1, position => {
    (from, to) = run.gap_before(position)
    (position, max(from, blank_start), min(to, ending_begins))
  })

  for (position, from, to) in gaps.sorted_by(((_, from, to)) => from - to) {
    id = insert_trial(
      edit run,
      design,
      condition,
      position,
      max(blank_start, (from + to - length) / 2),
    ) catch :no_room {
      continue
    }

    return id
  }

  fail Refusal.no_room
}

fn insert_trial(
  edit run: Run,
  design: Design,
  condition: ConditionId,
  position: Int,
  start: Int,
) -> TrialId {
  claim if fails { identical(run, old run) }
  claim keeps_locks(old run.trials, run.trials)

  id = unused_id(run)
  var trials = run.trials
  trials.insert(position, Trial {
    id,
    condition,
    start: start.clamp(0, ticks.most),
    steps: steps_of(design, condition),
  })

  run = fitted(run.length, trials)
  id
}

fn unused_id(run: Run) -> TrialId {
  used = Set.of(run.trials.map(it => it.id))
  var id: TrialId = 1
  while used.has(id) { id += 1 }
  id
}

fn steps_of(design: Design, condition: ConditionId) -> Steps {
  design.condition(condition)?.steps else fail Refusal.gone
}

pub fn remove_trial(edit run: Run, id: TrialId) {
  claim if fails { identical(run, old run) }
  claim keeps_locks(old run.trials, run.trials)

  var trials = run.trials
  trials.remove(unlocked_position(run, id))
  run = fitted(run.length, trials)
}

pub fn move_trial(edit run: Run, id: TrialId, start: Int) {
  claim if fails { identical(run, old run) }
  claim keeps_locks(old run.trials, run.trials)
  claim moves_whole_trials(old run, run)

  run = moves.place(run, unlocked_position(run, id), start) else fail Refusal.no_room
}

// Gives one trial its own wait and length for one of its steps.
pub fn retime_step(edit run: Run, id: TrialId, index: Int, wait: trial.Wait, length: trial.Length) {
  claim if fails { identical(run, old run) }
  claim keeps_locks(old run.trials, run.trials)

  var trials = run.trials
  edit step = trials[unlocked_position(run, id)].steps[index]
  (step.wait, step.length) = (wait, length)
  run = fitted(run.length, trials)
}

// The trial keeps its own times if the new condition has the same kinds of step.
pub fn set_condition(edit run: Run, design: Design, id: TrialId, condition: ConditionId) {
  claim if fails { identical(run, old run) }
  claim keeps_locks(old run.trials, run.trials)

  steps = steps_of(design, condition)
  var trials = run.trials
  edit changed = trials[unlocked_position(run, id)]
  changed.condition = condition
  if kinds(changed.steps) != kinds(steps) { changed.steps = steps }
  run = fitted(run.length, trials)
}

pub fn set_locked(edit run: Run, ids: [TrialId], is_locked: Bool) {
  claim if fails { identical(run, old run) }

  trials = run.trials.map(it => if ids.has(it.id) { Trial { ..it, is_locked } } else { it })
  run = fitted(run.length, trials)
}

pub fn space_evenly(edit run: Run, design: Design) {
  claim if fails { identical(run, old run) }
  claim keeps_locks(old run.trials, run.trials)
  claim moves_whole_trials(old run, run)

  run = moves.space_evenly(run, design.scanner.blank_start(), design.limits.ending)
    else fail Refusal.no_room
}

fn unlocked_position(run: Run, id: TrialId) -> Int {
  position = run.position_of(id) else fail Refusal.gone
  if run.trials[position].is_locked { fail Refusal.locked }
  position
}
