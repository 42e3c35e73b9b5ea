import json
import ./examples { Example }
import ./samples

fn example() -> Design { Example.faces_and_houses.design() }

test "signals and comparisons are named after their conditions" {
  expect example().signals().map(it => example().signal_name(it))
    == ["Faces cue", "Faces", "Houses cue", "Houses"]
  expect example().comparisons.map(it => example().comparison_name(it))
    == ["Faces vs Houses", "Faces + Houses vs baseline"]
}

test "a design reads back as it was saved" {
  design = each(Example.all).design()
  expect read(json.encode(design)) == design
}

test "every run of a design reads back, and each has to agree with its conditions" {
  design = Design { ..example(), runs: [example().runs[0], Run.empty(300), example().runs[0]] }
  expect read(json.encode(design)) == design
  stray = samples.run_of(300, [samples.picture(1, 5, 0)])
  expect read(json.encode(Design { ..design, runs: design.runs + [stray] })) is none
}

test "a file with no runs, or with nine, is refused" {
  one = json.encode(example().runs[0])
  count = each(0, 1, 8, 9)
  saved = json.encode(example()).replace(one, List.filled(count, one).join(","))
  expect read(saved)?.runs.size == if count is 1 | 8 { some(count) } else { none }
}

// This is what the page saved before a design could have several runs.
const saved_with_one_run: Str = embed "../golden/design.json"

test "a design that was saved before there were runs opens as one run, with its own settings" {
  expect read(saved_with_one_run) == example()
  changed =
    saved_with_one_run.replace(`"interval":20`, `"interval":8`).replace(`"ending":80`, `"ending":5`)
  expect read(changed)
    == Design { ..example(), scanner: Scanner { interval: 8 }, limits: Limits { ending: 5 } }
}

const saved_with_two_runs: Str = embed "../golden/two_runs/design.json"

test "the examples, and designs from before images could be discarded, discard none" {
  expect Example.all.all(it => it.design().scanner.discarded == 0)
  expect read(each(saved_with_one_run, saved_with_two_runs))?.scanner.discarded == 0
}

test "a file whose parts disagree is refused" {
  (good, bad) = each(
    (`{"id":2,"condition":1`, `{"id":1,"condition":1`),
    (`{"id":2,"condition":1`, `{"id":2,"condition":5`),
    (`{"id":2,"condition":1`, `{"id":2,"condition":7`),
    (`"those":[{"condition":1`, `"those":[{"condition":7`),
    (`"these":[{"condition":0,"kind":"picture"}]`, `"these":[]`),
    (`"those":[{"condition":1`, `"those":[{"condition":0`),
    (`"name":"Houses"`, `"name":"Faces"`),
    (`"name":"Houses"`, `"name":"Hou\tses"`),
    (`"interval":20`, `"interval":0`),
    (`"discarded":0`, `"discarded":21`),
    (`"discarded":0`, `"discarded":-1`),
    (`"discarded":0`, `"discarded":1.5`),
  )

  saved = json.encode(example())
  expect saved.contains(good) and read(saved.replace(good, bad)) is none
}

test "any kind of space is trimmed from a name, and isn't a name by itself" {
  space = each(" ", "\u{a0}", "\u{3000}")
  expect tidy_name(space) is none and tidy_name("{space}Faces{space}") == "Faces"
}
