import json
import ./samples { cued, picture, run_of }

test "trials may touch each other and the end of the scan, but may not overlap them" {
  expect Run.of(300, [picture(1, 0, 0), picture(2, 0, 10), picture(3, 0, 290)]) is not none
  expect Run.of(300, [picture(1, 0, 0), picture(2, 0, 9)]) is none
  expect Run.of(300, [picture(1, 0, 50), picture(2, 0, 0)]) is none
  expect Run.of(300, [picture(1, 0, 291)]) is none
}

test "the screen shows a step from its start until just before its end" {
  run = run_of(300, [cued(1, 0, 20, 10)])
  shown = [19, 20, 24, 25, 34, 35, 44, 45].map(time => run.event_at(time)?.kind)
  expect shown == [none, :cue, :cue, none, none, :picture, :picture, none]
}

test "there's a gap before each trial, and one at the end" {
  run = run_of(300, [picture(1, 0, 20), picture(2, 1, 100)])
  expect [0, 1, 2].map(i => run.gap_before(i)) == [(0, 20), (30, 100), (110, 300)]
  expect Run.empty(300).gap_before(0) == (0, 300)
}

test "a saved run whose trials overlap can't be read" {
  run = run_of(300, [picture(1, 0, 20), picture(2, 1, 100)])
  expect json.try_decode<Run>(json.encode(run)) == run
  expect json.try_decode<Run>(json.encode(run).replace(`"start":100`, `"start":25`)) is none
}
