import json
import ./design { read }
import ./examples { Example }
import ./samples { cued, design_of, locked, picture, run_of, starts }
import ./signals { Signal }
import ./trial { Step }

fn condition_in(design: Design, id: ConditionId) -> Condition {
  design.condition(id) else panic("it's there")
}

test "a new condition gets just the trials that were asked for" {
  var design = design_of([picture(1, 0, 20)])
  tools = draft(design) else panic("there's room")
  expect tools.id == 2 and tools.name == "Tools"
  save(edit design, tools, 0, 5)
  expect [0, 1, 2].map(id => design.runs[0].count_of(id)) == [1, 0, 5]
}

test "a higher count keeps the blank start" {
  var design = Example.blank.design()
  design.scanner.discarded = 20
  save(edit design, condition_in(design, 0), 0, 15)
  expect design.runs[0].trials.size == 15 and design.runs[0].trials[0].start >= 400
}

test "a lower count removes the last trials that aren't locked" {
  var design = design_of([
    picture(1, 0, 20), picture(2, 0, 40), cued(3, 1, 60, 20), locked(picture(4, 0, 200)),
  ])
  save(edit design, condition_in(design, 0), 0, 2)
  expect starts(design.runs[0]) == [(1, 20), (3, 60), (4, 200)]
  expect save(edit design, condition_in(design, 0), 0, 0) fails Refusal.too_many_locked
}

test "a longer picture leaves each trial its own wait" {
  var design = design_of([cued(1, 1, 0, 12), cued(2, 1, 100, 34)])
  steps: Steps = [Step { kind: :cue, length: 5 }, Step { kind: :picture, length: 30, wait: 20 }]
  save(edit design, Condition { ..condition_in(design, 1), steps }, 0, 2)
  expect design.runs[0].trials.map(it => (it.steps[1].wait, it.steps[1].length))
    == [(12, 30), (34, 30)]
}

fn two_runs() -> Design {
  trials: List<Trial> = [picture(1, 0, 20), picture(2, 0, 100), picture(3, 0, 200)]
  Design { ..design_of([]), runs: [run_of(1200, trials), run_of(300, trials)] }
}

fn lasting(length: trial.Length) -> Condition {
  Condition { ..condition_in(two_runs(), 0), steps: [Step { kind: :picture, length }] }
}

test "new steps reach every run, but a new count only the one that it's for" {
  var design = two_runs()
  save(edit design, lasting(20), 1, 2)
  expect design.runs.map(run => run.trials.map(it => it.length())) == [[20, 20, 20], [20, 20]]
}

test "if any run has no room for new steps, it's named and none changes" {
  var design = two_runs()
  expect save(edit design, lasting(150), each(0, 1), 3) fails Refusal.no_room_in_run(2)
  expect design == two_runs()
}

test "a condition's trials go from every run" {
  var design = two_runs()
  remove(edit design, 0)
  expect design.runs == [Run.empty(1200), Run.empty(300)]
}

test "a name can't be that of another condition, or of its cue" {
  var design = design_of([])
  renamed = Condition { ..condition_in(design, 0), name: each("cued", "Cued cue") }
  expect save(edit design, renamed, 0, 0) fails Refusal.name_taken
}

test "nor can it differ from one only in its case, or in ways that can't be seen" {
  var design = design_of([])
  design.conditions[1].name = "Häuser"
  name: Text = each("HÄUSER", "Ha\u{308}user", "Häuser\u{a0}")
  renamed = Condition { ..condition_in(design, 0), name }
  expect save(edit design, renamed, 0, 0) fails Refusal.name_taken

  // A design that was saved with such names still has to open.
  design.conditions[0].name = name
  expect read(json.encode(design)) == design
}

test "a condition takes its trials and its comparisons with it" {
  var design = Example.four_kinds.design()
  remove(edit design, 1)
  expect design.runs[0].count_of(1) == 0 and design.runs[0].trials.size == 37
  expect design.comparisons.map(it => design.comparison_name(it)) == ["Food vs Vehicles"]
}

test "a comparison can be replaced, but not repeated" {
  var design = Example.faces_and_houses.design()
  (first, second) = (design.comparisons[0], design.comparisons[1])
  cues = Comparison { these: [Signal { condition: 0, kind: :cue }] }
  expect save_comparison(edit design, second, first) fails Refusal.already_compared
  save_comparison(edit design, cues, first)
  expect design.comparisons == [cues, second]
}

type FewId = Int where 0 <= it <= 2
type FewTrial = u32 where it <= 6
type Time = Int where -20 <= it <= 320

type Change =
  | save(id: FewId, kinds: List<trial.Kind>, count: FewTrial)
  | remove(FewId)
  | add(FewId, Time)
  | move(FewTrial, Time)
  | lock(FewTrial)
  | recondition(FewTrial, FewId)
  | compare(FewId, trial.Kind)
  | space
  | unlock(FewTrial)
  | delete(FewTrial)
  | retime(FewTrial, wait: samples.Gap, length: samples.Gap)
  | resize(Time)

fn apply(edit design: Design, change: Change) {
  match change {
    :save(id, kinds, count) => {
      steps = Steps.of(kinds.first_items(3).map(kind => Step { kind, length: 20 })) else return
      save(edit design, Condition { id, name: "Kind {id}", subject: :food, steps }, 0, count)
    }
    :remove(id) => remove(edit design, id)
    :add(id, time) => _ = edits.add_trial_at(edit design.runs[0], design, id, time)
    :move(id, time) => edits.move_trial(edit design.runs[0], id, time)
    :lock(id) => edits.set_locked(edit design.runs[0], [id], true)
    :recondition(id, condition) => edits.set_condition(edit design.runs[0], design, id, condition)
    :compare(condition, kind) =>
      save_comparison(edit design, Comparison { these: [Signal { condition, kind }] }, none)
    :space => edits.space_evenly(edit design.runs[0], design)
    :unlock(id) => edits.set_locked(edit design.runs[0], [id], false)
    :delete(id) => edits.remove_trial(edit design.runs[0], id)
    :retime(id, wait, length) => {
      last = design.runs[0].trials[design.runs[0].position_of(id) else return].steps.size - 1
      edits.retime_step(edit design.runs[0], id, last, if last == 0 { 0 } else { wait }, 1 + length)
    }
    :resize(extra) => edits.set_length(edit design.runs[0], 320 + extra)
  }
}

test "any changes leave the design coherent and its locks in place, and a refusal changes nothing" (
  changes: List<Change>,
) {
  var design = design_of([picture(1, 0, 20), cued(2, 1, 60, 20), picture(3, 0, 200)])
  for change in changes {
    before = copy design
    apply(edit design, change) catch _ { expect design == before }
    expect design.is_coherent()
    _ = design.assess(design.runs[0])
    for was in before.runs[0].trials.filter(it => it.is_locked) {
      expect design.runs[0].trials.all(now => now.id != was.id or now.start == was.start)
    }
  }
}

test "whatever changes were made, the design that's saved opens as it was" (
  seed: u32,
  changes: List<Change>,
) {
  var design = samples.random_experiment(seed)
  for change in changes {
    apply(edit design, change) catch _ {}
  }

  expect read(json.encode(design)) == design
}

test "saving a condition gives it just that many trials, and leaves the others theirs" (
  seed: u32,
  id: ConditionId,
  steps: Steps,
  count: FewTrial,
) {
  before = samples.random_design(seed)
  var design = copy before
  short: Steps = steps.map(it => Step { ..it, length: 1 + it.length % 20, wait: it.wait % 20 })
  save(edit design, Condition { id, name: "New", subject: :food, steps: short }, 0, count) catch _ {
    return
  }

  expect design.runs[0].count_of(id) == count and design.runs[0].length == before.runs[0].length
  [were, are] = [before, design].map(each_one => {
    others = each_one.runs[0].trials.filter(it => it.condition != id)
    others.map(it => if it.is_locked { it } else { Trial { ..it, start: 0 } })
  }) else panic("there are two")

  expect are == were
}

test "saving a condition changes no other run's numbers of trials, locks or length" (
  seed: u32,
  steps: Steps,
  count: FewTrial,
) {
  before = samples.random_experiment(seed)
  var design = copy before
  short: Steps = steps.map(it => Step { ..it, length: 1 + it.length % 20, wait: it.wait % 20 })
  (condition, position) =
    (Condition { ..before.conditions[0], steps: short }, Int(seed) / 7 % before.runs.size)
  save(edit design, condition, position, count) catch _ {
    expect design == before
    return
  }

  expect design.is_coherent() and design.runs[position].count_of(condition.id) == count
  for i, was in before.runs {
    if i == position { continue }
    expect design.runs[i].length == was.length
    expect design.runs[i].trials.map(placing) == was.trials.map(placing)
  }
}

fn placing(trial: Trial) -> (Int, Int, Int?) {
  (Int(trial.id), Int(trial.condition), if trial.is_locked { Int(trial.start) } else { none })
}

test "locking or unlocking changes nothing else" (seed: u32, ids: List<FewTrial>, is_locked: Bool) {
  before = samples.random_design(seed)
  var design = copy before
  edits.set_locked(edit design.runs[0], ids.map(it => u32(it)), is_locked)
  for i, was in before.runs[0].trials {
    expect design.runs[0].trials[i]
      == if ids.any(it => it == was.id) { Trial { ..was, is_locked } } else { was }
  }
}
