import ./samples { cued, design_of, picture }

fn sample() -> Design {
  design_of([picture(8, 0, 5), cued(3, 1, 100, 23), picture(1, 0, 200, 25)])
}

test "the BIDS file has a line for each step, and numbers the trials by their order" {
  expect bids(sample(), sample().run).lines() == [
    "onset\tduration\ttrial_type\tcondition\ttrial",
    "0.5\t1.0\tPlain\tPlain\t1",
    "10.0\t0.5\tCued cue\tCued\t2",
    "12.8\t1.0\tCued\tCued\t2",
    "20.0\t2.5\tPlain\tPlain\t3",
  ]
}

test "a name with a comma or a quote stays in its cell" {
  var design = sample()
  design.conditions[0].name = `Old, "known"`
  expect csv.rows(spreadsheet(design, design.run), ',')[1]
    == ["0.5", "1.0", `Old, "known"`, `Old, "known"`, "1"]
}

test "an FSL file has only its own signal" {
  expect fsl(sample().run, Signal { condition: 0, kind: :picture }) == "0.5\t1.0\t1\n20.0\t2.5\t1\n"
  expect fsl(sample().run, Signal { condition: 1, kind: :cue }) == "10.0\t0.5\t1\n"
  expect fsl(sample().run, Signal { condition: 2, kind: :cue }) == "0\t0\t0\n"
}
