import ./design { Name }
import ./examples { Example }

// The first example, whose two conditions each have a cue and a picture, under other names.
fn named(one: Name, other: Name) -> Design {
  var design = Example.faces_and_houses.design()
  (design.conditions[0].name, design.conditions[1].name) = (one, other)
  design
}

// The names that are offered while those in `chosen` are in use, or none if it's already chosen.
fn offered(design: Design, typed: Str, chosen: [Text] = []) -> List<Text>? {
  unused = design.signals().filter(it => not chosen.has(design.signal_name(it)))
  :choices(choices) = offer(design, typed, unused) else return none
  choices.map(it => design.signal_name(it))
}

test "each unused name that has the text in it is offered, in the design's order" {
  design = named("Faces", "Houses")
  expect offered(design, "") == ["Faces cue", "Faces", "Houses cue", "Houses"]
  expect offered(design, "CUE") == ["Faces cue", "Houses cue"]
  expect offered(design, "ous", chosen: ["Houses cue"]) == ["Houses"]
  expect offered(design, "cars") == some([])
}

test "a name that's typed in full comes first, in any case and with spaces round it" {
  typed = each("Häuser", "häuser", " HÄUSER ", "Ha\u{308}user")
  expect offered(named("Alte Häuser", "Häuser"), typed)
    == ["Häuser", "Alte Häuser cue", "Alte Häuser", "Häuser cue"]
}

test "of two names in an old file that differ only in case, the one that's typed comes first" {
  typed = each("Häuser", "HÄUSER")
  expect offered(named("Häuser", "HÄUSER"), typed)?.first() == Text(typed)
}

test "nothing is offered in place of a whole name that's in use" {
  design = named("Faces", "Houses")
  expect offered(design, "houses", chosen: ["Houses"]) is none
  expect offered(design, "house", chosen: ["Houses"]) == ["Houses cue"]
}
