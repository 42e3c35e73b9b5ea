// Small trials and runs for the tests of the rules.
import ./design { Condition, Design }
import ./run { Run, RunLength }
import ./ticks { Ticks }
import ./trial { ConditionId, Length, Step, Trial, TrialId, Wait }

pub fn picture(id: TrialId, condition: ConditionId, start: Ticks, length: Length = 10) -> Trial {
  Trial { id, condition, start, steps: [Step { kind: :picture, length }] }
}

// Half a second of cue, a wait, and one second of picture.
pub fn cued(id: TrialId, condition: ConditionId, start: Ticks, wait: Wait) -> Trial {
  steps = [Step { kind: :cue, length: 5 }, Step { kind: :picture, length: 10, wait }]
  Trial { id, condition, start, steps: steps.list() }
}

pub fn locked(trial: Trial) -> Trial { Trial { ..trial, is_locked: true } }

pub fn run_of(length: RunLength, trials: List<Trial>) -> Run {
  Run.of(length, trials) else panic("the test's trials don't fit")
}

// Each trial's id and start, in the order that they're shown.
pub fn starts(run: Run) -> List<(Int, Int)> { run.trials.map(it => (Int(it.id), Int(it.start))) }

// A design of half a minute, with pictures in condition 0 and cued pictures in condition 1.
pub fn design_of(trials: List<Trial>) -> Design {
  Design {
    title: "Test",
    conditions: [
      Condition { id: 0, name: "Plain", subject: :faces, steps: picture(0, 0, 0).steps },
      Condition { id: 1, name: "Cued", subject: :houses, steps: cued(0, 1, 0, 20).steps },
    ],
    run: run_of(300, trials),
    comparisons: [],
  }
}

pub type Gap = Int where 0 <= it <= 80

// A cued trial for a test to generate, which comes this long after the one before it.
pub data Sketch { is_house: Bool, gap: Gap, wait: Gap, is_locked: Bool }

pub fn drawn(sketches: [Sketch], ending: Int) -> Run {
  var trials = List<Trial>(), time = 0
  for i, sketch in sketches.first_items(10) {
    next = cued(u32(i), if sketch.is_house { 1 } else { 0 }, time + sketch.gap, sketch.wait)
    trials.push(Trial { ..next, is_locked: sketch.is_locked })
    time = next.end()
  }

  run_of(max(300, time + ending), trials)
}
