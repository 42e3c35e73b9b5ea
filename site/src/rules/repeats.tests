import ./samples { picture, run_of }
import ./trial { ConditionId }

fn in_order(conditions: [ConditionId], gap: Int = 20) -> Run {
  run_of(300, List.filled_by(conditions.size, i => picture(u32(i + gap), conditions[i], gap * i)))
}

test "runs repeat if their conditions come in one order, whatever their times" {
  expect repeats(in_order([0, 1, 1]), in_order([0, 1, 1], gap: 35))
  expect not repeats(in_order([0, 1, 1]), in_order([1, 0, 1]))
  expect not repeats(in_order([0, 1]), in_order([0, 1, 1]))
  expect not repeats(in_order([0, 1, 1]), in_order([0, 1]))
}

test "one condition, or none, has no order to learn" {
  expect groups([in_order([2, 2]), in_order([2, 2]), in_order([]), in_order([])]).is_empty()
}

test "each order that comes twice has one group" {
  (a, b, c) = (in_order([0, 1]), in_order([1, 0]), in_order([1, 2]))
  expect groups([a]).is_empty() and groups([a, b, c]).is_empty()
  expect groups([c, a, b, a, b, a]) == [[1, 3, 5], [2, 4]]
}
