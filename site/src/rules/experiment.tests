import ./design { Condition, Design }
import ./model
import ./samples { cued, design_of, random_design, random_experiment, run_of }
import ./scoring { Comparison }
import ./signals { Signal }
import ./trial { Wait }
import ./wording { headline }

const pictures = Signal { condition: 1, kind: :picture }

// Each run has three cued pictures with this wait, or no trials.
fn verdict_with(waits: [Wait?]) -> Verdict {
  runs = waits.map(given => {
    wait = given else return run_of(1200, [])
    run_of(1200, List.filled_by(3, i => cued(u32(i), 1, 100 + 300 * i, wait)))
  })

  design = Design { ..design_of([]), runs, comparisons: [Comparison { these: [pictures] }] }
  together(design.assess_runs()).verdicts[0]
}

test "a tangled run adds nothing, though least squares would give it 0.36" {
  expect headline(verdict_with([0, 60])) == "5.01" and headline(verdict_with([60, 60])) == "10.0"
  expect verdict_with([0, 60, none]) == verdict_with([60])
}

test "with no score in any run, a tangle in one outranks no data in the others" {
  expect [verdict_with([0, 0]), verdict_with([none, 0]), verdict_with([0, none])].all(
    it => headline(it) == "Tangled"
  )
  expect headline(verdict_with([none, none])) == "No data"
}

test "one run scores just as it does alone" (seed: u32) {
  design = random_design(seed)
  expect together(design.assess_runs()) == design.assess(design.runs[0])
}

test "the model agrees on each comparison and on the whole, whichever runs score them" {
  var partly_scored = 0
  for seed in 0..150 {
    design = random_experiment(seed)
    reports = design.assess_runs()
    whole = together(reports)
    answers = design.comparisons.map(it => model.experiment_answer(design, it))
    for i, verdict in whole.verdicts {
      expect model.agrees(verdict, answers[i])
      if 0 < verdicts_on(i, reports).count(it => it is :scored(_)) < reports.size {
        partly_scored += 1
      }
    }

    if model.overall(answers) is some(expected) {
      expect whole.overall() is some(overall) and overall.is_near(expected, 1e-6 * expected)
    } else {
      expect whole.overall() is none
    }
  }

  expect partly_scored >= 20
}

test "a design takes no ninth run, and keeps its only one" {
  var full = samples.largest_design(), single = design_of([])
  expect add_run(edit full, 0) fails Refusal.too_many_runs
  expect remove_run(edit single, 0) fails Refusal.only_run
}
