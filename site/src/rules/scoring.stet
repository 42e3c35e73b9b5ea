// How precisely a run could estimate each of the researcher's comparisons, by least squares.
import json { Json }
import ./least_squares { Equations, cosine, dot, remove_part }
import ./run { Run }
import ./signals { Scanner, Signal }

// If overlap multiplies a comparison's variance by more than this, the answer rests on fine details
// of the response's shape, which differ between brains. Ten is the usual limit on this factor.
pub const most_inflation = 10.0

// A signal whose column has a smaller sum of squares than this hasn't been caught by any image.
// Here and below, the images are those that are kept.
const faintest = 1e-3

// The average of `these` less the average of `those`, or less the baseline if there are none.
pub data Comparison { these: List<Signal>, those: List<Signal> = [] }
pub Comparison is Json

// A score is one over a variance, so twice the score is worth twice the scanning.
pub type Score = F64 where 0.0 <= it <= 1e12

pub type Verdict =
  | scored(score: Score)
  // These signals rise and fall too much alike, or too much like the drift.
  | tangled(signals: List<Signal>, inflation: F64)
  // No image has caught this signal.
  | unseen(signal: Signal)
  // The two sides cancel out, or are both empty.
  | empty

pub fn Verdict.score(self) -> Score? {
  if self is :scored(score) { score } else { none }
}

// `combined` is the harmonic mean of those scores that there are, or 0 if there are none.
pub data Report { verdicts: List<Verdict>, combined: Score }

pub fn Report.of(take verdicts: List<Verdict>) -> Report {
  scores = verdicts.filter_map(verdict => verdict.score())
  variance = scores.sum(score => 1.0 / score)
  Report { verdicts, combined: if scores.is_empty() { 0.0 } else { F64(scores.size) / variance } }
}

pub fn Report.scored_count(self) -> Int { @verdicts.count(verdict => verdict is :scored(_)) }

// The score of a whole run or experiment. There's none unless every comparison has one.
pub fn Report.overall(self) -> Score? {
  claim (result is not none)
    == (@verdicts.size > 0 and every verdict in @verdicts { verdict is :scored(_) })
  claim if result is some(score) { score == @combined }

  if @verdicts.is_empty() or @verdicts.any(verdict => verdict is not :scored(_)) { return none }
  @combined
}

pub fn assess(run: Run, scanner: Scanner, comparisons: [Comparison]) -> Report {
  claim result.verdicts.size == comparisons.size

  // A comparison that rests on a signal which the images haven't caught has "No data".
  claim every i, comparison in comparisons {
    every signal in comparison.these + comparison.those {
      if is_on_one_side(signal, comparison) and not is_caught(signal, run, scanner) {
        result.verdicts[i] is :unseen(_)
      }
    }
  }

  // And a signal is blamed only if it's one of the comparison's, and really wasn't caught.
  claim every i, comparison in comparisons {
    if result.verdicts[i] is :unseen(signal) {
      (comparison.these + comparison.those).has(signal) and not is_caught(signal, run, scanner)
    }
  }

  fit = Fit(run, scanner)
  Report.of(comparisons.map(comparison => fit.judge(comparison)))
}

spec fn is_on_one_side(signal: Signal, comparison: Comparison) -> Bool {
  comparison.these.has(signal) != comparison.those.has(signal)
}

// This has its own copy of the limit, so that `faintest` can't be changed unnoticed.
spec fn is_caught(signal: Signal, run: Run, scanner: Scanner) -> Bool {
  sum_of_squares(signal, run, scanner) >= 0.001
}

spec fn sum_of_squares(signal: Signal, run: Run, scanner: Scanner) -> F64 {
  levels = scanner.sample(run.events(), run.length).get(signal) else return 0.0
  column = without_part(levels, cosine(scanner.kept_count(run.length), 0))
  dot(column, column)
}

fn without_part(levels: [F64], along: [F64]) -> List<F64> {
  var column = levels.list()
  remove_part(edit column, along)
  column
}

fn Comparison.weight_of(self, signal: Signal) -> F64 {
  claim if is_on_one_side(signal, self) { result != 0.0 }

  share_of(signal, @these) - share_of(signal, @those)
}

fn share_of(signal: Signal, side: [Signal]) -> F64 {
  if side.is_empty() { 0.0 } else { F64(side.count(it => it == signal)) / F64(side.size) }
}

// The signals that reach any image, of which only those in `caught` can be scored. Each column was
// divided by its size, which is its length once its mean is gone, and then lost whatever drift
// could explain.
type Fit { signals: List<Signal>, caught: List<Signal>, sizes: List<F64>, equations: Equations }

fn Fit.new(run: Run, scanner: Scanner) -> Fit {
  claim every signal: Signal { result.caught.has(signal) == is_caught(signal, run, scanner) }

  // Leaving out a signal, however faint, would credit the others with its part of the images.
  claim every signal: Signal {
    if sum_of_squares(signal, run, scanner) > 0.0 { result.signals.has(signal) }
  }

  baseline = cosine(scanner.kept_count(run.length), 0)
  drifts = scanner.drifts(run.length)
  var seen = List<Signal>(), sizes = List<F64>(), columns = List<List<F64>>()
  var caught = List<Signal>()
  for signal, levels in scanner.sample(run.events(), run.length) {
    var column = without_part(levels, baseline)
    square = dot(column, column)
    if not (square > 0.0) { continue }
    if square >= faintest { caught.push(signal) }
    size = square.sqrt()
    for drift in drifts { remove_part(edit column, drift) }
    seen.push(signal)
    sizes.push(size)
    columns.push(column.map(level => level / size))
  }

  Fit { signals: seen, caught, sizes, equations: Equations(columns) }
}

fn Fit.judge(self, comparison: Comparison) -> Verdict {
  spec named = comparison.these + comparison.those
  claim every signal in named {
    if is_on_one_side(signal, comparison) and not @caught.has(signal) { result is :unseen(_) }
  }

  claim if result is :unseen(signal) { named.has(signal) and not @caught.has(signal) }

  for signal in comparison.these + comparison.those {
    if comparison.weight_of(signal) != 0.0 and not @caught.has(signal) { return :unseen(signal) }
  }

  weights = List.filled_by(@signals.size, i => comparison.weight_of(@signals[i]) / @sizes[i])
  variance_without_overlap = dot(weights, weights)
  if variance_without_overlap == 0.0 { return :empty }
  variance = @equations.variance(weights)
  inflation = variance / variance_without_overlap
  if inflation <= most_inflation { return :scored(1.0 / variance) }
  :tangled(@culprits(@equations.solve(weights)), inflation)
}

// When the variance is inflated, the solution points along the mix of signals that nearly cancels.
fn Fit.culprits(self, solution: [F64]) -> List<Signal> {
  largest = solution.map(part => part.abs()).max() else 0.0
  var found = List<Signal>()
  for i, part in solution {
    if part.abs() >= 0.3 * largest { found.push(@signals[i]) }
  }

  found.sorted_by(signal => (signal.condition, Int(signal.kind)))
}
