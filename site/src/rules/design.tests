import json
import ./examples { Example }

fn example() -> Design { Example.faces_and_houses.design() }

test "signals and comparisons are named after their conditions" {
  expect example().signals().map(it => example().signal_name(it))
    == ["Faces cue", "Faces", "Houses cue", "Houses"]
  expect example().comparisons.map(it => example().comparison_name(it))
    == ["Faces vs Houses", "Faces + Houses vs baseline"]
}

test "a design reads back as it was saved" {
  design = each(Example.all).design()
  expect read(json.encode(design)) == design
}

test "a file whose parts disagree is refused" {
  (good, bad) = each(
    (`{"id":2,"condition":1`, `{"id":1,"condition":1`),
    (`{"id":2,"condition":1`, `{"id":2,"condition":5`),
    (`{"id":2,"condition":1`, `{"id":2,"condition":7`),
    (`"those":[{"condition":1`, `"those":[{"condition":7`),
    (`"these":[{"condition":0,"kind":"picture"}]`, `"these":[]`),
    (`"those":[{"condition":1`, `"those":[{"condition":0`),
    (`"name":"Houses"`, `"name":"Faces"`),
    (`"name":"Houses"`, `"name":"Hou\tses"`),
    (`"interval":20`, `"interval":0`),
  )

  saved = json.encode(example())
  expect saved.contains(good) and read(saved.replace(good, bad)) is none
}

test "any kind of space is trimmed from a name, and isn't a name by itself" {
  space = each(" ", "\u{a0}", "\u{3000}")
  expect tidy_name(space) is none and tidy_name("{space}Faces{space}") == "Faces"
}
