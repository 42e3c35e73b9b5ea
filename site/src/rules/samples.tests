// Trials, runs and designs for the tests of the rules.
import random { Rng }
import ./design { Condition, Design }
import ./run { Run, RunLength }
import ./scoring { Comparison }
import ./signals { Scanner, Signal }
import ./ticks { Ticks }
import ./trial { ConditionId, Kind, Length, Step, Steps, Trial, TrialId, Wait }

pub fn picture(id: TrialId, condition: ConditionId, start: Ticks, length: Length = 10) -> Trial {
  Trial { id, condition, start, steps: [Step { kind: :picture, length }] }
}

// Half a second of cue, a wait, and one second of picture.
pub fn cued(id: TrialId, condition: ConditionId, start: Ticks, wait: Wait) -> Trial {
  steps = [Step { kind: :cue, length: 5 }, Step { kind: :picture, length: 10, wait }]
  Trial { id, condition, start, steps: steps.list() }
}

pub fn locked(trial: Trial) -> Trial { Trial { ..trial, is_locked: true } }

pub fn run_of(length: RunLength, trials: List<Trial>) -> Run {
  Run.of(length, trials) else panic("the test's trials don't fit")
}

// Each trial's id and start, in the order that they're shown.
pub fn starts(run: Run) -> List<(Int, Int)> { run.trials.map(it => (Int(it.id), Int(it.start))) }

// A design of half a minute, with pictures in condition 0 and cued pictures in condition 1.
pub fn design_of(trials: List<Trial>) -> Design {
  Design {
    title: "Test",
    conditions: [
      Condition { id: 0, name: "Plain", subject: :faces, steps: picture(0, 0, 0).steps },
      Condition { id: 1, name: "Cued", subject: :houses, steps: cued(0, 1, 0, 20).steps },
    ],
    runs: [run_of(300, trials)],
    comparisons: [],
  }
}

// Eight runs of 30 minutes, each with 400 trials of four steps, in eight conditions that each have
// a cue and a picture.
pub fn largest_design() -> Design {
  kinds = [Kind.cue, :picture, :picture, :rest]
  steps: Steps = List.filled_by(4, i => Step { kind: kinds[i], length: 5, wait: min(i, 1) * 3 })
  var rng = random.new(1), runs = List<Run>()
  for _ in 0..8 {
    var trials = List<Trial>()
    for i in 0..400 {
      trials.push(Trial {
        id: u32(i),
        condition: rng.below(8),
        start: 45 * i + rng.below(15),
        steps,
      })
    }

    runs.push(run_of(18_000, trials))
  }

  Design {
    title: "Largest",
    conditions: List.filled_by(8, id => Condition { id, name: "Kind {id}", subject: :food, steps }),
    runs,
    comparisons: List.filled_by(8, condition => Comparison {
      these: [Signal { condition, kind: :picture }],
    }),
  }
}

pub type Gap = Int where 0 <= it <= 80

// A cued trial for a test to generate, which comes this long after the one before it.
pub data Sketch { is_house: Bool, gap: Gap, wait: Gap, is_locked: Bool }

pub fn drawn(sketches: [Sketch], ending: Int) -> Run {
  var trials = List<Trial>(), time = 0
  for i, sketch in sketches.first_items(10) {
    next = cued(u32(i), if sketch.is_house { 1 } else { 0 }, time + sketch.gap, sketch.wait)
    trials.push(Trial { ..next, is_locked: sketch.is_locked })
    time = next.end()
  }

  run_of(max(300, time + ending), trials)
}

// A design such as a researcher might make. It has up to four conditions of up to four steps, up to
// 30 trials, which may have times of their own, and comparisons with up to three signals on a side.
// Half of them discard some images.
pub fn random_design(seed: Int) -> Design {
  var rng = random.new(seed)
  ids = rng.sample(List.filled_by(trial.most_conditions, id => id), rng.between(1, 4))
  var conditions = List<Condition>()
  for id in ids {
    var kinds = List<Kind>()
    for _ in 0..rng.between(1, trial.most_steps) { kinds.push(Kind.all[rng.below(Kind.all.size)]) }
    steps = random_steps(kinds, edit rng)
    conditions.push(Condition { id, name: "Kind {id}", subject: :food, steps })
  }

  var design = Design {
    title: "Random",
    conditions,
    runs: [random_run(conditions, edit rng)],
    comparisons: random_comparisons(conditions.flat_map(it => it.signals()), edit rng),
    scanner: Scanner { interval: rng.between(5, 50), has_drift: rng.chance(0.5) },
  }

  if rng.chance(0.5) {
    design.scanner.discarded = rng.between(1, rng.between(1, 20))
  }

  design
}

// The same with up to five runs, some of which are copies of an earlier one.
pub fn random_experiment(seed: Int) -> Design {
  var design = random_design(seed), rng = random.new(seed + 1)
  for _ in 0..rng.below(5) {
    copied = copy design.runs[rng.below(design.runs.size)]
    design.runs.push(if rng.chance(0.3) { copied } else { random_run(design.conditions, edit rng) })
  }

  design
}

fn random_steps(kinds: [Kind], edit rng: Rng) -> Steps {
  // Steps that come in quick succession are the ones that get tangled.
  longest = if rng.chance(0.5) { 8 } else { 30 }
  var steps = List<Step>()
  for i, kind in kinds {
    wait = if i == 0 { 0 } else { rng.below(longest) }
    steps.push(Step { kind, length: rng.between(1, longest), wait })
  }

  steps
}

// The ids fall as time goes on, so that an id isn't mistaken for a position.
fn random_run(conditions: [Condition], edit rng: Rng) -> Run {
  var trials = List<Trial>(), time = 0
  (longest_gap, is_jittered) = (rng.between(0, 100), rng.chance(0.5))
  for id in reverse 0..rng.between(1, 30) {
    owner = conditions[rng.below(conditions.size)]
    next = Trial {
      id: u32(id),
      condition: owner.id,
      start: time + rng.between(0, longest_gap),
      steps: if is_jittered {
        random_steps(design.kinds(owner.steps), edit rng)
      } else {
        owner.steps
      },
      is_locked: rng.chance(0.15),
    }

    time = next.end()
    trials.push(next)
  }

  run_of(max(300, time + rng.below(200)), trials)
}

fn random_comparisons(signals: [Signal], edit rng: Rng) -> List<Comparison> {
  var comparisons = List<Comparison>()
  if signals.is_empty() { return comparisons }
  for _ in 0..rng.between(1, 3) {
    var shuffled = signals.list()
    rng.shuffle(edit shuffled)
    these = shuffled.first_items(rng.between(1, 1 + min(2, signals.size / 2)))
    those = shuffled[these.size..].first_items(rng.between(0, 3))
    comparisons.push(Comparison { these: these.list(), those: those.list() })
  }

  comparisons
}

test "a random design is one that the page would accept" (seed: u32) {
  expect random_design(seed).is_coherent() and random_experiment(seed).is_coherent()
}
