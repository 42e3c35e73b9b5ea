// Designs to start from. Each is spaced evenly, as a first draft usually is.
import ./design { Condition, Design, Name }
import ./limits { Limits, Range }
import ./moves
import ./run { Run, RunLength }
import ./scoring { Comparison }
import ./signals { Signal }
import ./trial { ConditionId, Step, Steps, Trial }

pub table Example  | title: Name              | lesson: Str {
  faces_and_houses | "Faces and houses"       | "Strict turns at a steady beat, which blur together"
  glued_cues       | "Cues glued to pictures" | "A cue that can't be told from its picture"
  four_kinds       | "Four kinds of picture"  | "A quick stream, where the order matters most"
  blank            | "New experiment"         | "One empty condition"
}

pub fn Example.design(self) -> Design {
  match self {
    :faces_and_houses => faces_and_houses()
    :glued_cues => glued_cues()
    :four_kinds => four_kinds()
    :blank => blank()
  }
}

const picture_only: Steps = [Step { kind: :picture, length: 10 }]

const rest = Condition {
  id: 7,
  name: "Rest",
  subject: :shapes,
  steps: [Step { kind: :rest, length: 100 }],
}

fn faces_and_houses() -> Design {
  steps: Steps = [Step { kind: :cue, length: 5 }, Step { kind: :picture, length: 15, wait: 15 }]
  faces = Condition { id: 0, name: "Faces", subject: :faces, steps }
  houses = Condition { id: 1, name: "Houses", subject: :houses, steps }
  half = [faces, houses].repeat(6)
  Design {
    title: Example.faces_and_houses.title,
    conditions: [faces, houses, rest],
    runs: [evenly(2100, half + [rest] + half)],
    comparisons: [
      Comparison { these: [pictures(0)], those: [pictures(1)] },
      Comparison { these: [pictures(0), pictures(1)] },
    ],
  }
}

fn glued_cues() -> Design {
  steps: Steps = [Step { kind: :cue, length: 5 }, Step { kind: :picture, length: 5 }]
  reward = Condition { id: 2, name: "Reward", subject: :money, steps }
  neutral = Condition { id: 3, name: "Neutral", subject: :shapes, steps }
  Design {
    title: Example.glued_cues.title,
    conditions: [reward, neutral],
    runs: [evenly(2400, [reward, neutral, neutral, reward].repeat(6))],
    comparisons: [
      Comparison { these: [cues(2)], those: [cues(3)] },
      Comparison { these: [pictures(2)], those: [pictures(3)] },
    ],
    limits: Limits { waits: Range { low: 0, high: 60 } },
  }
}

fn four_kinds() -> Design {
  kinds = [
    Condition { id: 0, name: "Animals", subject: :animals, steps: picture_only },
    Condition { id: 1, name: "Tools", subject: :tools, steps: picture_only },
    Condition { id: 2, name: "Food", subject: :food, steps: picture_only },
    Condition { id: 3, name: "Vehicles", subject: :vehicles, steps: picture_only },
  ]

  Design {
    title: Example.four_kinds.title,
    conditions: kinds.list() + [rest],
    runs: [evenly(2400, kinds.repeat(6) + [rest] + kinds.repeat(6))],
    comparisons: [
      Comparison { these: [pictures(0)], those: [pictures(1)] },
      Comparison { these: [pictures(2)], those: [pictures(3)] },
      Comparison { these: [pictures(0), pictures(2)], those: [pictures(1), pictures(3)] },
    ],
  }
}

fn blank() -> Design {
  Design {
    title: Example.blank.title,
    conditions: [Condition { id: 0, name: "Faces", subject: :faces, steps: picture_only }],
    runs: [Run.empty(1200)],
    comparisons: [Comparison { these: [pictures(0)] }],
  }
}

fn pictures(condition: ConditionId) -> Signal { Signal { condition, kind: :picture } }

fn cues(condition: ConditionId) -> Signal { Signal { condition, kind: :cue } }

// A trial for each of these conditions in turn. The rests are locked where they fall.
fn evenly(length: RunLength, order: [Condition]) -> Run {
  var trials = List.filled_by(order.size, i => Trial {
    id: u32(i + 1),
    condition: order[i].id,
    start: 0,
    steps: order[i].steps,
  })

  moves.make_fit(edit trials, length)
  packed = Run.of(length, trials) else panic("an example fits in its scan")
  spaced =
    moves.space_evenly(packed, 0, Limits {}.ending) else panic("an example has room to spare")
  Run.of(length, spaced.trials.map(it => Trial { ..it, is_locked: it.condition == rest.id }))
    else panic("locking moves nothing")
}

test "each example is coherent, and keeps its own limits" {
  example = each(Example.all).design()
  expect example.is_coherent() and example.strain(example.runs[0]) == 0
}
