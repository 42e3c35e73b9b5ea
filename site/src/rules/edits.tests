import ./samples { cued, design_of, locked, picture, starts }

test "a trial that's added at a time pushes the next one along" {
  var design = design_of([picture(1, 0, 20), picture(3, 0, 60)])
  expect add_trial_at(edit design.runs[0], design, 1, 40) == 2
  expect starts(design.runs[0]) == [(1, 20), (2, 40), (3, 75)]
}

test "a trial that's just added goes in the middle of the widest gap before the ending" {
  var design = design_of([picture(1, 0, 20), picture(2, 0, 140)])
  _ = add_trial(edit design.runs[0], design, 0)
  expect starts(design.runs[0]) == [(1, 20), (3, 80), (2, 140)]
}

test "the blank start isn't counted as part of a gap" {
  var design = design_of([picture(1, 0, 130)])
  design.scanner.discarded = 3
  _ = add_trial(edit design.runs[0], design, 0)
  _ = add_trial(edit design.runs[0], design, 0)
  expect starts(design.runs[0]) == [(3, 90), (1, 130), (2, 175)]
}

test "a trial that's too long for the first gap pushes the next along, and not into the start" {
  var design = design_of([picture(1, 0, 110, 110)])
  design.scanner.discarded = 5
  _ = add_trial(edit design.runs[0], design, 1)
  expect starts(design.runs[0]) == [(2, 100), (1, 135)]
}

test "the blank start takes a trial if nowhere else can, or if she puts it there" {
  var design = design_of([locked(picture(1, 0, 100, 200))])
  design.scanner.discarded = 5
  _ = add_trial(edit design.runs[0], design, 0)
  _ = add_trial_at(edit design.runs[0], design, 0, 20)
  expect starts(design.runs[0]) == [(3, 20), (2, 90), (1, 100)]
}

test "a gap between locks that's too narrow is passed over" {
  var design = design_of([
    locked(picture(1, 0, 0, 100)), locked(picture(2, 0, 130, 70)), picture(3, 0, 210, 10),
  ])
  _ = add_trial(edit design.runs[0], design, 1)
  expect starts(design.runs[0]) == [(1, 0), (2, 130), (4, 200), (3, 235)]
}

test "a full scan refuses another trial, and is left as it was" {
  full = design_of([picture(1, 0, 0, 295)])
  var design = copy full
  expect add_trial(edit design.runs[0], design, 0) fails Refusal.no_room
  expect add_trial_at(edit design.runs[0], design, 0, 100) fails Refusal.no_room
  expect design == full
}

test "a scan has a limit on its trials" {
  var design = design_of([])
  design.runs[0] = fitted(9000, List.filled_by(run.most_trials, i => picture(u32(i), 0, 0)))
  expect add_trial(edit design.runs[0], design, 0) fails Refusal.too_many_trials
}

test "a refusal for too many says how many there can be" {
  expect [Refusal.too_many_trials, :too_many_runs, :too_many_comparisons].map(it => it.message())
    == [
      "A scan can have at most 400 trials.",
      "A design can have at most 8 runs.",
      "A design can have at most 8 comparisons.",
    ]
}

test "a shorter scan pulls its last trials in, unless they're locked" {
  var design = design_of([])
  design.runs[0] = fitted(600, [picture(1, 0, 20), picture(2, 0, 400), picture(3, 0, 500)])
  var held = copy design
  set_length(edit design.runs[0], 300)
  expect starts(design.runs[0]) == [(1, 20), (2, 280), (3, 290)]
  set_locked(edit held.runs[0], [2], true)
  expect set_length(edit held.runs[0], 300) fails Refusal.no_room
}

test "a locked trial can't be moved, changed or removed" {
  var design = design_of([locked(picture(1, 0, 20))])
  expect move_trial(edit design.runs[0], 1, 50) fails Refusal.locked
  expect retime_step(edit design.runs[0], 1, 0, 0, 20) fails Refusal.locked
  expect set_condition(edit design.runs[0], design, 1, 1) fails Refusal.locked
  expect remove_trial(edit design.runs[0], 1) fails Refusal.locked
  set_locked(edit design.runs[0], [1], false)
  remove_trial(edit design.runs[0], 1)
  expect remove_trial(edit design.runs[0], 1) fails Refusal.gone
}

test "a longer step, or a condition with more steps, pushes the next trial along" {
  var design = design_of([cued(1, 1, 0, 20), picture(2, 0, 40), picture(3, 0, 60)])
  retime_step(edit design.runs[0], 1, 1, 25, 15)
  expect starts(design.runs[0]) == [(1, 0), (2, 45), (3, 60)]
  set_condition(edit design.runs[0], design, 2, 1)
  expect starts(design.runs[0]) == [(1, 0), (2, 45), (3, 80)] and design.is_coherent()
}
