import ./samples { cued, locked, picture, run_of }

const tight = Limits {
  gaps: Range { low: 10, high: 30 },
  waits: Range { low: 5, high: 20 },
  most_in_a_row: 2,
  ending: 100,
}

const keeps_all = Scanner {}

// Its first kept image is at 4.5 s.
const discards_three = Scanner { interval: 15, discarded: 3 }

test "a run that just meets every limit has no strain" {
  run = run_of(300, [picture(1, 0, 95), picture(2, 0, 115), cued(3, 1, 155, 20)])
  expect tight.strain(run, keeps_all) == 0 and tight.broken_by(run, keeps_all).is_empty()
  expect tight.strain(Run.empty(300), keeps_all) == 0
}

test "strain is how far each gap is too short or too long" {
  run = run_of(300, [picture(1, 0, 0), picture(2, 1, 17), picture(3, 0, 62)])
  expect tight.strain(run, keeps_all) == 3 + 5 and tight.broken_by(run, keeps_all) == [:gaps]
}

test "waits count only if the search may vary them" {
  run = run_of(300, [cued(1, 0, 0, 27)])
  expect tight.strain(run, keeps_all) == 7 and tight.broken_by(run, keeps_all) == [:waits]
  expect Limits { ..tight, varies_waits: false }.strain(run, keeps_all) == 0
}

test "each trial past the longest streak counts, unless there's only one condition" {
  streak = List.filled_by(4, i => picture(u32(i), 0, i * 20))
  expect tight.strain(run_of(300, streak), keeps_all) == 0
  run = run_of(300, streak + [picture(9, 1, 80)])
  expect tight.strain(run, keeps_all) == 2 * streak_strain
    and tight.broken_by(run, keeps_all) == [:most_in_a_row]
}

test "the last trial has to leave the ending blank" {
  run = run_of(300, [picture(1, 0, 194)])
  expect tight.strain(run, keeps_all) == 4 and tight.broken_by(run, keeps_all) == [:blank_ending]
}

test "the first trial has to wait for the first kept image" {
  run = run_of(300, [picture(1, 0, 41)])
  expect tight.strain(run, discards_three) == 4
    and tight.broken_by(run, discards_three) == [:blank_start]
  expect tight.strain(run_of(300, [picture(1, 0, 45)]), discards_three) == 0
  expect tight.strain(Run.empty(300), discards_three) == 0
}

test "a trial of her own in the blank start lets through one as early, but none that's earlier" {
  (hers, earliest) = each((20, 20), (100, 45))
  allowed = [earliest - 1, earliest].map(start => {
    tight.allows(
      run_of(300, [picture(1, 0, start)]),
      run_of(300, [picture(1, 0, hers)]),
      discards_three,
    )
  })

  expect allowed == [false, true]
}

test "a locked trial in blank time breaks the limit, and doesn't hide the trial next to it" {
  roomy = Limits { ..tight, gaps: Range { low: 0, high: 300 } }
  (first, last) = (locked(picture(1, 0, 5)), locked(picture(4, 1, 280)))
  (clear, crowded) = (
    run_of(300, [first, picture(2, 1, 45), picture(3, 0, 190), last]),
    run_of(300, [first, picture(2, 1, 42), picture(3, 0, 194), last]),
  )

  expect roomy.broken_by(clear, discards_three) == [:blank_start, :blank_ending]
  expect [clear, crowded].map(run => roomy.strain(run, discards_three))
    == [40 + 90, 40 + 3 + 4 + 90]
  expect not roomy.allows(crowded, clear, discards_three)
}

test "a run's gaps, waits and streaks are all listed, and its unlocked trials' starts and endings" {
  trials: List<Trial> = [cued(1, 0, 10, 20), cued(2, 0, 50, 3), picture(3, 1, 100)]
  run = run_of(300, trials)
  expect gaps_in(run) == [5, 32] and waits_in(run) == [20, 3] and streaks_in(run) == [2, 1]
  expect unlocked_starts_in(run) == [10, 50, 100] and unlocked_endings_in(run) == [255, 232, 190]

  held = run_of(300, [trials[0], locked(trials[1]), trials[2]])
  expect unlocked_starts_in(held) == [10, 100] and unlocked_endings_in(held) == [255, 190]
}

test "a gap of her own that's too long lets through one as long, but none that's too short" {
  own = run_of(300, [picture(1, 0, 0), picture(2, 1, 60)])
  allowed = [9, 10, 50, 51].map(gap => {
    tight.allows(run_of(300, [picture(1, 0, 0), picture(2, 1, 10 + gap)]), own, keeps_all)
  })

  expect allowed == [false, true, true, false]
}
