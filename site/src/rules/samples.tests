// Small trials and runs for the tests of the rules.
import ./run { Run, RunLength }
import ./ticks { Ticks }
import ./trial { ConditionId, Length, Step, Trial, TrialId, Wait }

pub fn picture(id: TrialId, condition: ConditionId, start: Ticks, length: Length = 10) -> Trial {
  Trial { id, condition, start, steps: [Step { kind: :picture, length }] }
}

// Half a second of cue, a wait, and one second of picture.
pub fn cued(id: TrialId, condition: ConditionId, start: Ticks, wait: Wait) -> Trial {
  steps = [Step { kind: :cue, length: 5 }, Step { kind: :picture, length: 10, wait }]
  Trial { id, condition, start, steps: steps.list() }
}

pub fn locked(trial: Trial) -> Trial { Trial { ..trial, is_locked: true } }

pub fn run_of(length: RunLength, trials: List<Trial>) -> Run {
  Run.of(length, trials) else panic("the test's trials don't fit")
}

// Each trial's id and start, in the order that they're shown.
pub fn starts(run: Run) -> List<(Int, Int)> { run.trials.map(it => (Int(it.id), Int(it.start))) }
