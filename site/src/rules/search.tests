import ./examples { Example }
import ./limits { Limits, Range }
import ./samples { Sketch, drawn, locked, random_design, run_of }
import ./trial { Steps }

fn searched(design: Design, count: Int) -> Search { Search(design, 1).advanced(count) }

test "strict turns at a steady beat can be made much more precise, within the limits" {
  design = Example.faces_and_houses.design()
  search = searched(design, 3000)
  expect search.report.combined > 1.5 * search.baseline.combined
  expect design.limits.strain(search.best) == 0
}

test "cues that were glued to their pictures are pulled apart" {
  search = searched(Example.glued_cues.design(), 2000)
  expect search.baseline.overall() is none and search.report.overall() is not none
}

test "waits stay as they are if they may not vary, even if that leaves a tangle" {
  design = Design { ..Example.glued_cues.design(), limits: Limits { varies_waits: false } }
  search = searched(design, 1000)
  expect search.best.trials.all(trial => trial.steps[1].wait == 0)
  expect search.report.overall() is none
}

fn steps_by_id(run: Run) -> List<Steps> { run.trials.sorted_by(it => it.id).map(it => it.steps) }

test "no trial's waits change if they may not vary, however many steps it has" (seed: u32) {
  design = Design { ..random_design(seed), limits: Limits { varies_waits: false } }
  search = Search(design, seed).advanced(60)
  expect steps_by_id(search.best) == steps_by_id(design.runs[0])
  expect steps_by_id(search.walker.run) == steps_by_id(design.runs[0])
}

test "every wait of a long trial is varied if it may be" {
  steps: Steps = List.filled_by(4, i => trial.Step { kind: :picture, length: 5, wait: i * 10 })
  run = run_of(300, [trial.Trial { id: 1, condition: 0, start: 100, steps }])
  var rng = random.new(1), varied = Set<Int>()
  for _ in 0..100 {
    next = proposals.propose(run, Limits {}, edit rng) else continue
    for i, step in next.trials[0].steps {
      if step != steps[i] { varied.add(i) }
    }
  }

  expect varied.keys().sorted() == [1, 2, 3]
}

test "a design that's outside its limits is brought within them" {
  limits = Limits { gaps: Range { low: 10, high: 38 }, waits: Range { low: 20, high: 40 } }
  design = Design { ..Example.faces_and_houses.design(), limits }
  expect limits.broken_by(design.runs[0]) == [:gaps, :waits]
  expect limits.strain(searched(design, 4000).best) == 0
}

test "longer waits aren't paid for out of the gaps or the ending that she asked for" {
  limits = Limits { gaps: Range { low: 40, high: 120 }, waits: Range { low: 30, high: 60 } }
  design = Design { ..Example.faces_and_houses.design(), limits }
  expect limits.broken_by(design.runs[0]) == [:waits]
  best = searched(design, 2000).best
  expect limits.broken_by(best) == [:waits] and limits.strain(best) < limits.strain(design.runs[0])
}

test "asking for longer gaps than there's room for doesn't give her shorter ones" {
  limits = Limits { gaps: Range { low: 100, high: 120 }, waits: Range { low: 0, high: 60 } }
  design = Design { ..Example.glued_cues.design(), limits }
  [own, suggested] = [design.runs[0], searched(design, 2000).best].map(run => {
    gaps = List.filled_by(23, i => run.trials[i + 1].start - run.trials[i].end())
    gaps.sorted()[0]
  }) else panic("there are two")

  expect own < 100 and suggested >= own
}

test "a suggestion breaks no limit that the design keeps" (seed: u32, limits: Limits) {
  design = Design { ..random_design(seed), limits }
  broken = limits.broken_by(Search(design, seed).advanced(100).best)
  expect broken.all(limit => limits.broken_by(design.runs[0]).has(limit))
}

test "there's nothing to suggest if every trial is locked, or there are none" {
  example = Example.faces_and_houses.design()
  for run in [run_of(2100, example.runs[0].trials.map(locked)), Run.empty(2100)] {
    expect not searched(Design { ..example, runs: [run] }, 200).has_improved()
  }
}

test "whatever the design, a suggestion keeps its trials and scores no worse" (
  sketches: List<Sketch>,
  seed: u8,
) {
  design = Design { ..Example.faces_and_houses.design(), runs: [drawn(sketches, 40)] }
  suggested = Search(design, seed).advanced(30).suggestion()
  expect suggested.is_coherent() and suggested.runs[0].length == design.runs[0].length
  expect suggested.runs[0].trials.size == design.runs[0].trials.size
  expect suggested.runs[0].trials.filter(it => it.is_locked)
    == design.runs[0].trials.filter(it => it.is_locked)
  if design.assess(design.runs[0]).overall() is some(before) {
    expect suggested.assess(suggested.runs[0]).overall() is some(after) and after >= before
  }
}
