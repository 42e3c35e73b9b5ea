// The linear algebra of a least-squares fit. A column has one number for each brain image.
import math

// If the columns before it leave less than this of a column, it's a copy or a sum of them. What
// would then be a division by zero is one by this, so an infinite variance is merely huge.
const least_remainder = 1e-10

pub fn dot(a: [F64], b: [F64]) -> F64 {
  require a.size == b.size

  var total = 0.0
  for i in 0..a.size { total += a[i] * b[i] }
  total
}

// A column of length 1 that goes through this many half cycles. Any two are at right angles.
pub fn cosine(size: Size, half_cycles: Int) -> List<F64> {
  scale = ((if half_cycles == 0 { 1.0 } else { 2.0 }) / F64(size)).sqrt()
  List.filled_by(size, i => scale * (math.pi * F64(half_cycles) * (F64(i) + 0.5) / F64(size)).cos())
}

// Takes from a column all that another, of length 1, can explain, and returns how much that was.
pub fn remove_part(edit column: [F64], along: [F64]) -> ignorable F64 {
  share = dot(column, along)
  for i in 0..column.size { column[i] -= share * along[i] }
  share
}

// The normal equations of some columns X, as the lower triangle L for which L Lᵀ is XᵀX.
pub type Equations { rows: List<List<F64>> }

// The columns should have a length of about 1. This takes them apart by Gram and Schmidt's method,
// since forming XᵀX would lose half the digits of columns that are nearly alike.
pub fn Equations.new(columns: [List<F64>]) -> Equations {
  var rows = List<List<F64>>(), directions = List<List<F64>>()
  for column in columns {
    var remainder = copy column, row = List<F64>()
    for direction in directions { row.push(remove_part(edit remainder, direction)) }
    length = dot(remainder, remainder).sqrt()
    scale = if length < least_remainder { 0.0 } else { 1.0 / length }
    directions.push(remainder.map(part => scale * part))
    row.push(max(length, least_remainder))
    rows.push(row)
  }

  Equations { rows }
}

// The variance of this weighted sum of the estimates, where the noise has a variance of 1.
pub fn Equations.variance(self, weights: [F64]) -> F64 {
  half = @solve_lower(weights)
  dot(half, half)
}

// Gives (XᵀX)⁻¹ w.
pub fn Equations.solve(self, weights: [F64]) -> List<F64> {
  var x = @solve_lower(weights)
  for i, row in reverse @rows {
    x[i] /= row[i]
    for j in 0..i { x[j] -= row[j] * x[i] }
  }

  x
}

// Gives L⁻¹ w.
fn Equations.solve_lower(self, weights: [F64]) -> List<F64> {
  require weights.size == @rows.size

  var x = List<F64>()
  for i, row in @rows { x.push((weights[i] - dot(row[..i], x)) / row[i]) }
  x
}

test "two columns that partly overlap" {
  // XᵀX is [[1, 0.6], [0.6, 1]], whose inverse is [[1, -0.6], [-0.6, 1]] / 0.64.
  x = Equations([[1.0, 0.0], [0.6, 0.8]]).solve([1.0, 0.0])
  expect x[0].is_near(1.5625, 1e-9) and x[1].is_near(-0.9375, 1e-9)
}

test "copies can't be told apart, but their sum and the other columns can still be estimated" {
  equations = Equations([[0.6, 0.8, 0.0], [0.6, 0.8, 0.0], [0.0, 0.0, 1.0]])
  variances = [[1.0, -1.0, 0.0], [1.0, 1.0, 0.0], [0.0, 0.0, 1.0]].map(weights => {
    equations.variance(weights)
  })

  expect variances[0] > 1e10
  expect variances[1].is_near(1.0, 1e-6) and variances[2].is_near(1.0, 1e-6)
}

test "cosines have length 1, and are at right angles" {
  (a, b) = (each(0..4), each(0..4))
  expect dot(cosine(9, a), cosine(9, b)).is_near(if a == b { 1.0 } else { 0.0 }, 1e-12)
}
