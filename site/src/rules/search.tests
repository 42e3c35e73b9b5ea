import ./examples { Example }
import ./limits { Limits, Range }
import ./model
import ./samples {
  Sketch, cued, design_of, drawn, locked, picture, random_design, random_experiment, run_of,
}
import ./scoring { Comparison }
import ./signals { Signal }
import ./trial { Steps }

fn searched(design: Design, count: Int) -> Search { Search(design, 1).advanced(count) }

test "a new repeat is graver than any strain, and strain is graver than any old repeats" {
  strained = Faults { new_repeats: 0, strain: 1, old_repeats: 0 }
  expect Faults { new_repeats: 1, strain: 0, old_repeats: 0 } > Faults { ..strained, strain: 9000 }
  expect strained > Faults { new_repeats: 0, strain: 0, old_repeats: 7 }
}

test "a report is better just when it's no worse than the other, and the other is worse" {
  verdicts: List<scoring.Verdict> = [:empty, :scored(1.0), :scored(2.0)]
  report = Report.of([each(verdicts), each(verdicts)])
  other = Report.of([each(verdicts), each(verdicts)])
  expect is_better(report, other) == (is_no_worse(report, other) and not is_no_worse(other, report))
}

test "strict turns at a steady beat can be made much more precise, within the limits" {
  design = Example.faces_and_houses.design()
  search = searched(design, 3000)
  expect search.reports[0].combined > 1.5 * search.baselines[0].combined
  expect design.strain(search.best[0]) == 0
}

test "cues that were glued to their pictures are pulled apart" {
  search = searched(Example.glued_cues.design(), 2000)
  expect search.baselines[0].overall() is none and search.reports[0].overall() is not none
}

test "waits stay as they are if they may not vary, even if that leaves a tangle" {
  design = Design { ..Example.glued_cues.design(), limits: Limits { varies_waits: false } }
  search = searched(design, 1000)
  expect search.best[0].trials.all(trial => trial.steps[1].wait == 0)
  expect search.reports[0].overall() is none
}

fn steps_by_id(run: Run) -> List<Steps> { run.trials.sorted_by(it => it.id).map(it => it.steps) }

test "no trial's waits change if they may not vary, however many steps it has" (seed: u32) {
  design = Design { ..random_design(seed), limits: Limits { varies_waits: false } }
  search = Search(design, seed).advanced(60)
  expect steps_by_id(search.best[0]) == steps_by_id(design.runs[0])
  expect steps_by_id(search.walkers[0].run) == steps_by_id(design.runs[0])
}

test "every wait of a long trial is varied if it may be" {
  steps: Steps = List.filled_by(4, i => trial.Step { kind: :picture, length: 5, wait: i * 10 })
  run = run_of(300, [trial.Trial { id: 1, condition: 0, start: 100, steps }])
  var rng = random.new(1), varied = Set<Int>()
  for _ in 0..100 {
    next = proposals.propose(run, Limits {}, edit rng) else continue
    for i, step in next.trials[0].steps {
      if step != steps[i] { varied.add(i) }
    }
  }

  expect varied.keys().sorted() == [1, 2, 3]
}

test "a design that's outside its limits is brought within them" {
  limits = Limits { gaps: Range { low: 10, high: 38 }, waits: Range { low: 20, high: 40 } }
  design = Design { ..Example.faces_and_houses.design(), limits }
  expect design.broken_limits(design.runs[0]) == [:gaps, :waits]
  expect design.strain(searched(design, 4000).best[0]) == 0
}

test "longer waits aren't paid for out of the gaps or the ending that she asked for" {
  limits = Limits { gaps: Range { low: 40, high: 120 }, waits: Range { low: 30, high: 60 } }
  design = Design { ..Example.faces_and_houses.design(), limits }
  expect design.broken_limits(design.runs[0]) == [:waits]
  best = searched(design, 2000).best[0]
  expect design.broken_limits(best) == [:waits]
    and design.strain(best) < design.strain(design.runs[0])
}

test "asking for longer gaps than there's room for doesn't give her shorter ones" {
  limits = Limits { gaps: Range { low: 100, high: 120 }, waits: Range { low: 0, high: 60 } }
  design = Design { ..Example.glued_cues.design(), limits }
  [own, suggested] = [design.runs[0], searched(design, 2000).best[0]].map(run => {
    gaps = List.filled_by(23, i => run.trials[i + 1].start - run.trials[i].end())
    gaps.sorted()[0]
  }) else panic("there are two")

  expect own < 100 and suggested >= own
}

test "a suggestion breaks no limit that the design keeps" (seed: u32, limits: Limits) {
  design = Design { ..random_design(seed), limits }
  broken = design.broken_limits(Search(design, seed).advanced(100).best[0])
  expect broken.all(limit => design.broken_limits(design.runs[0]).has(limit))
}

fn discarding(count: signals.Discarded) -> Design {
  Design { ..Example.faces_and_houses.design(), scanner: signals.Scanner { discarded: count } }
}

test "the search keeps the blank start, and clears it of trials that were there" {
  (count, blank_start) = each((2, 40), (5, 100), (10, 200))
  design = discarding(count)
  expect design.broken_limits(design.runs[0]).has(:blank_start) == (count > 2)
  search = searched(design, 6000)
  expect search.best[0].trials[0].start >= blank_start and design.strain(search.best[0]) == 0
  expect search.report.combined > 1.5 * search.baseline.combined
}

test "a locked trial stays in the blank start, and the rest of its run still gains" {
  var design = discarding(5)
  design.runs[0] =
    run_of(2100, design.runs[0].trials.map(it => if it.id == 1 { locked(it) } else { it }))
  search = searched(design, 2000)
  expect search.best[0].trials[0] == design.runs[0].trials[0]
  expect search.best[0].trials[1].start >= 100
  expect search.report.combined > 1.5 * search.baseline.combined
}

// Locks each trial that's in the blank start or the blank ending.
fn with_blank_time_locked(run: Run, design: Design) -> Run {
  run_of(run.length, run.trials.map(it => if is_in_blank_time(it, run, design) {
    locked(it)
  } else {
    it
  }))
}

fn is_in_blank_time(it: trial.Trial, run: Run, design: Design) -> Bool {
  it.start < design.scanner.discarded * design.scanner.interval
    or it.end() > run.length - design.limits.ending
}

test "whatever is locked in the blank start or ending, no other trial joins it" (seed: u32) {
  var design = random_experiment(seed)
  design.runs = design.runs.map(run => with_blank_time_locked(run, design))
  for run in Search(design, seed).advanced(150).best {
    expect run.trials.all(it => it.is_locked or not is_in_blank_time(it, run, design))
  }
}

test "the search clears blank time behind a lock, even if a trial is stuck on its other side" {
  is_stuck = each(false, true)
  var trials = [locked(picture(1, 0, 20)), picture(2, 0, 40), picture(3, 1, 150)].list()
  trials.extend([picture(4, 1, 250), picture(5, 0, 340), locked(picture(6, 1, 370))])
  if is_stuck { trials = [picture(7, 1, 0)] + trials + [picture(8, 0, 390)] }
  design = Design {
    ..pairs([0]),
    runs: [run_of(400, trials)],
    scanner: signals.Scanner { discarded: 5 },
  }

  best = Search(design, each(0..3)).advanced(3000).best[0]
  between_locks = best.trials.filter(it => 20 < it.start < 370)
  expect between_locks.size == 4 and between_locks.all(it => not is_in_blank_time(it, best, design))
}

test "there's nothing to suggest if every trial is locked, or there are none" {
  example = Example.faces_and_houses.design()
  for run in [run_of(2100, example.runs[0].trials.map(locked)), Run.empty(2100)] {
    expect not searched(Design { ..example, runs: [run] }, 200).has_improved()
  }
}

test "whatever the design, a suggestion keeps its trials and scores no worse" (
  sketches: List<Sketch>,
  seed: u8,
) {
  design = Design { ..Example.faces_and_houses.design(), runs: [drawn(sketches, 40)] }
  suggested = Search(design, seed).advanced(30).suggestion()
  expect suggested.is_coherent() and suggested.runs[0].length == design.runs[0].length
  expect suggested.runs[0].trials.size == design.runs[0].trials.size
  expect suggested.runs[0].trials.filter(it => it.is_locked)
    == design.runs[0].trials.filter(it => it.is_locked)
  if design.assess(design.runs[0]).overall() is some(before) {
    expect suggested.assess(suggested.runs[0]).overall() is some(after) and after >= before
  }
}

test "as many trials come before each lock as in her own run" (seed: u32) {
  design = random_design(seed)
  best = Search(design, seed).advanced(150).best[0]
  expect best.trials.map(it => it.is_locked) == design.runs[0].trials.map(it => it.is_locked)
}

fn copies(design: Design, count: Int) -> Design {
  Design { ..design, runs: List.filled(count, design.runs[0]) }
}

fn order_of(run: Run) -> List<Int> { run.trials.map(it => Int(it.condition)) }

test "each of four copies gains about as much as one would alone, and they end in four orders" {
  set_time_limit(120s)
  design = Example.faces_and_houses.design()
  (alone, search) = (searched(design, 24_000), searched(copies(design, 4), 4 * 24_000))
  expect search.reports.all(it => it.combined > 0.95 * alone.reports[0].combined)
  expect Set.of(search.best.map(order_of)).size == 4
}

test "a run with nothing to move doesn't hold up the others" {
  example = Example.faces_and_houses.design()
  held = run_of(2100, example.runs[0].trials.map(locked))
  search = searched(Design { ..example, runs: [Run.empty(300), held, example.runs[0]] }, 3 * 500)
  expect search.best[..2] == [Run.empty(300), held] and order_of(search.best[2]) != order_of(held)
  expect search.reports[2].combined > 1.2 * search.baselines[2].combined
}

// Each run has a picture of one condition and then one of the other, which makes two orders.
fn pairs(first_conditions: [trial.ConditionId]) -> Design {
  runs = first_conditions.map(it => run_of(600, [picture(1, it, 100), picture(2, 1 - it, 130)]))
  var design = Design { ..design_of([]), runs, comparisons: [Comparison { these: [pictures(0)] }] }
  design.conditions[1].steps = design.conditions[0].steps
  design
}

fn pictures(condition: trial.ConditionId) -> Signal { Signal { condition, kind: :picture } }

test "runs that would do best in one order are parted, or kept apart, and still gain" (seed: u8) {
  search = Search(pairs(each([0, 0], [0, 1], [1, 1])), seed).advanced(400)
  expect order_of(search.best[0]) != order_of(search.best[1])
  expect [0, 1].all(i => search.reports[i].combined > search.baselines[i].combined)
}

test "a repeat isn't mended by making another" (seed: u8) {
  best = Search(pairs([0, 0, 1]), seed).advanced(400).best
  expect order_of(best[0]) != order_of(best[2]) and order_of(best[1]) != order_of(best[2])
}

// Each run has ten trials of one condition, timed for that one alone, and two of the other. Either
// would gain by favoring its two, but the experiment relies on it for its ten.
fn lopsided() -> Design {
  var design = Example.faces_and_houses.design()
  design.comparisons = [0, 1].map(id => Comparison { these: [pictures(id)] })
  design.limits.most_in_a_row = 99
  design.runs = [0, 1].map(id => {
    trials =
      List.filled_by(12, i => cued(u32(i), if i < 2 { 1 - id } else { id }, 20 + 680 * i / 12, 15))
    alone = Design { ..design, runs: [run_of(800, trials)], comparisons: [design.comparisons[id]] }
    Search(alone, 3).advanced(moves_per_run).best[0]
  })

  design
}

test "runs that rely on each other both gain, and the experiment never loses on the way" {
  set_time_limit(120s)
  var search = Search(lopsided(), 1)
  for _ in 0..2 * moves_per_run / 20 {
    search = search.advanced(20)
    expect together(search.suggestion().assess_runs()).combined >= search.baseline.combined
  }

  expect [0, 1].all(i => search.reports[i].combined > 2.0 * search.baselines[i].combined)
}

test "whatever the runs, each keeps its own trials, none scores worse, and no repeat is new" (
  seed: u32,
) {
  design = random_experiment(seed)
  suggested = Search(design, seed).advanced(150).suggestion()
  expect suggested.is_coherent() and suggested.runs.size == design.runs.size
  for i, own in design.runs {
    run = suggested.runs[i]
    expect run.length == own.length
    expect run.trials.map(it => (it.id, it.condition)).sorted()
      == own.trials.map(it => (it.id, it.condition)).sorted()
    expect run.trials.filter(it => it.is_locked) == own.trials.filter(it => it.is_locked)
    expect_no_worse(model.alone(suggested, i), model.alone(design, i))
    for j in 0..i {
      if order_of(run) == order_of(suggested.runs[j]) and Set.of(order_of(run)).size > 1 {
        expect order_of(own) == order_of(design.runs[j])
      }
    }
  }

  expect_no_worse(suggested, design)
}

fn expect_no_worse(suggested: Design, own: Design) {
  before = together(own.assess_runs()).overall() else return
  expect together(suggested.assess_runs()).overall() is some(after) and after >= before
}
