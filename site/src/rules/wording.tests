import ./samples { cued, design_of, picture, run_of }
import ./signals { Discarded }
import ./trial

fn explained(run: Run, condition: trial.ConditionId, discarded: Discarded = 0) -> Text {
  design = Design {
    ..design_of([]),
    runs: [run],
    comparisons: [Comparison { these: [Signal { condition, kind: :picture }] }],
    scanner: Scanner { discarded },
  }

  explain(design, run, design.comparisons[0], design.assess(run).verdicts[0])
}

test "each reason for having no score has its own explanation" {
  expect explained(Run.empty(300), 0) == "Plain has no trials yet."
  expect explained(run_of(300, [picture(1, 0, 290)]), 0)
    == "The scan ends before any response to Plain is caught."
  expect explained(run_of(600, [cued(1, 1, 0, 0), cued(2, 1, 300, 0)]), 1)
    == "Cued cue and Cued overlap too regularly to be separated. Vary the time between them."

  block = run_of(6000, List.filled_by(5, i => picture(u32(i), 0, 1500 + i * 600, 600)))
  expect explained(block, 0)
    == "Plain can't be separated from the scanner's slow drift. Break up long blocks."
}

test "the discarded images are blamed for no data only if they're the cause" {
  expect explained(run_of(600, [picture(1, 0, 0)]), 0, discarded: 20)
    == "The images that are kept catch too little of the response to Plain."
  expect explained(run_of(600, [picture(1, 0, 590)]), 0, discarded: 20)
    == "The scan ends before any response to Plain is caught."
  expect explained(run_of(300, [picture(1, 0, 100)]), 0, discarded: each(15, 20))
    == "Every image is discarded."
  expect explained(Run.empty(300), 0, discarded: 20) == "Plain has no trials yet."
}

expect [figure(0.001), figure(1.317), figure(18.449), figure(1234.5678)]
  == ["under 0.01", "1.32", "18.4", "1235"]

expect margin(25.0) == "±0.20"
expect [listed([]), listed(["a"]), listed(["a", "b", "c"])] == ["", "a", "a, b and c"]

expect [runs_at([1]), runs_at([0, 1]), runs_at([1, 2, 3]), runs_at([0, 1, 3])]
  == ["Run 2", "Runs 1 and 2", "Runs 2 to 4", "Runs 1, 2 and 4"]
