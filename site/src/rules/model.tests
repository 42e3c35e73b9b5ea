// A slow, plain model of the whole score, written from README.md. It calls none of the code that it
// checks, and has its own copy of each number, so that a slip in either shows as a difference.
// scoring.tests has a smaller model, of the fit alone.
import math
import ./design { Design }
import ./scoring { Comparison, Verdict }
import ./trial { ConditionId, Kind }

// One thing on the volunteer's screen, in the trial with this number. Times are tenths of a second.
pub data Showing { name: Text, is_rest: Bool, onset: Int, duration: Int, trial: Int }

pub type Answer = no_data | tangled | score(F64)

pub fn name_of(design: Design, id: ConditionId, kind: Kind) -> Text {
  owner = design.conditions.first_where(it => it.id == id) else panic("the design is coherent")
  match kind {
    :picture => owner.name
    :cue => "{owner.name} cue"
    :rest => if owner.steps.all(it => it.kind == :rest) { owner.name } else { "{owner.name} rest" }
  }
}

// The design with just its run at this position. `showings` and `answer` are about such a design.
pub fn alone(design: Design, position: Int) -> Design {
  Design { ..design, runs: [design.runs[position]] }
}

pub fn showings(design: Design) -> List<Showing> {
  var all = List<Showing>()
  for i, trial in design.runs[0].trials {
    for j, step in trial.steps {
      all.push(Showing {
        name: name_of(design, trial.condition, step.kind),
        is_rest: step.kind == :rest,
        onset: trial.start + trial.steps[..j].sum(it => it.wait + it.length) + step.wait,
        duration: step.length,
        trial: i + 1,
      })
    }
  }

  all
}

// An analysis counts time from the first kept image. This gives its times from the first taken.
pub fn from_first_taken(design: Design, analyzed: [Showing]) -> List<Showing> {
  analyzed.map(it => Showing {
    ..it,
    onset: it.onset + design.scanner.discarded * design.scanner.interval,
  })
}

// SPM's response to an instant, this many seconds later. The divisors are 5! and 15!.
fn impulse(seconds: F64) -> F64 {
  (-seconds).exp() * (seconds.pow(5.0) / 120.0 - seconds.pow(15.0) / 1_307_674_368_000.0 / 6.0)
}

// Its area over each tenth of its 32 seconds, by Simpson's rule.
const slivers: List<F64> = List.filled_by(320, tenth => {
  List
    .filled_by(20, part => {
      from = F64(tenth) / 10.0 + F64(part) / 200.0
      (impulse(from) + 4.0 * impulse(from + 0.0025) + impulse(from + 0.005)) / 1200.0
    })
    .sum()
})

// The response to one second peaks 5.5 s after its start.
const peak: F64 = slivers[45..55].sum()

fn response_to(showing: Showing, time: Int) -> F64 {
  since = time - showing.onset
  slivers[(since - showing.duration).clamp(0, 320)..since.clamp(0, 320)].sum() / peak
}

fn product(a: [F64], b: [F64]) -> F64 { List.filled_by(a.size, i => a[i] * b[i]).sum() }

fn less(a: [F64], times: F64, b: [F64]) -> List<F64> {
  List.filled_by(a.size, i => a[i] - times * b[i])
}

fn square_about_mean(column: [F64]) -> F64 {
  mean = column.sum() / F64(column.size)
  column.sum(level => (level - mean) * (level - mean))
}

// The sum of squares of the part of a column that the others can't explain.
fn unexplained_square(column: [F64], others: [List<F64>], copy_limit: F64) -> F64 {
  var columns = others.list() + [column.list()]
  for i in 0..others.size {
    along = copy columns[i]
    square = product(along, along)
    if square.sqrt() < copy_limit { continue }
    for edit later in columns[i + 1..] {
      later = less(later, product(later, along) / square, along)
    }
  }

  product(columns[others.size], columns[others.size])
}

// The constant, and each cosine whose period is at least 128 seconds.
fn slow_columns(design: Design, images: Size) -> List<List<F64>> {
  var columns: List<List<F64>> = [List.filled(images, 1.0)]
  while design.scanner.has_drift and 2 * images * design.scanner.interval >= 1280 * columns.size {
    turn = math.pi * F64(columns.size) / F64(2 * images)
    columns.push(List.filled_by(images, image => (turn * F64(2 * image + 1)).cos()))
  }

  columns
}

// What a comparison should get if the design's scan showed these things. A column counts as a copy
// of others if they leave less than `copy_limit` of it.
pub fn answer(
  design: Design,
  shown: [Showing],
  comparison: Comparison,
  copy_limit: F64 = 1e-11,
) -> Answer {
  var times = List<Int>()
  for time in 0..design.runs[0].length by design.scanner.interval { times.push(time) }
  times.remove_range(0, min(times.size, design.scanner.discarded))
  if times.is_empty() { return :no_data }

  var columns = Map<Text, List<F64>>(), weights = Map<Text, F64>()
  for name in Set.of(shown.filter(it => not it.is_rest).map(it => it.name)) {
    own = shown.filter(it => it.name == name)
    columns[name] = times.map(time => own.sum(it => response_to(it, time)))
  }

  for (side, sign) in [(comparison.these, 1.0), (comparison.those, -1.0)] {
    for it in side {
      weights[name_of(design, it.condition, it.kind)] = sign / F64(side.size)
    }
  }

  var variance_without_overlap = 0.0
  for name, weight in weights {
    column = columns.get(name) else return :no_data
    if square_about_mean(column) < 0.001 { return :no_data }
    variance_without_overlap += weight * weight / square_about_mean(column)
  }

  score = precision(columns, weights, slow_columns(design, times.size), copy_limit)
  if 10.0 * score * variance_without_overlap < 1.0 { :tangled } else { :score(score) }
}

// This rewrites the fit so that the comparison is the coefficient of one column. All that's known
// of it is then the part of that column which no other explains, and no matrix has to be inverted.
fn precision(
  columns: Map<Text, List<F64>>,
  weights: Map<Text, F64>,
  slow: [List<F64>],
  copy_limit: F64,
) -> F64 {
  first = weights.keys()[0]
  own = columns[first].map(level => level / weights[first])
  var others = slow.list()
  for name, column in columns {
    size = square_about_mean(column).sqrt()
    if name == first or size == 0.0 { continue }

    // Without the division, a faint column would be taken for a copy.
    others.push(less(column, weights.get(name) else 0.0, own).map(level => level / size))
  }

  unexplained_square(own, others, copy_limit)
}

// What a comparison should get from all of the design's runs.
pub fn experiment_answer(design: Design, comparison: Comparison) -> Answer {
  var total = Answer.no_data
  for position in 0..design.runs.size {
    one = alone(design, position)
    total = match (total, answer(one, showings(one), comparison)) {
      (:score(so_far), :score(more)) => :score(so_far + more)
      (:score(only), _) | (_, :score(only)) => :score(only)
      (:tangled, _) | (_, :tangled) => :tangled
      else => :no_data
    }
  }

  total
}

pub fn overall(answers: [Answer]) -> F64? {
  var variance = 0.0
  for it in answers {
    :score(score) = it else return none
    variance += 1.0 / score
  }

  if answers.is_empty() { none } else { F64(answers.size) / variance }
}

pub fn agrees(verdict: Verdict, expected: Answer) -> Bool {
  match expected {
    :no_data => verdict is :unseen(_)
    :tangled => verdict is :tangled(_, _)
    :score(score) => verdict is :scored(found) and found.is_near(score, 1e-6 * score)
  }
}
