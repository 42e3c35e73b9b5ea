// Volunteers learn an order of conditions that comes twice.
import ./run { Run }

pub fn repeats(one: Run, other: Run) -> Bool {
  claim result == have_one_order(one, other)

  if one.trials.size != other.trials.size { return false }
  for i, trial in one.trials {
    if trial.condition != other.trials[i].condition { return false }
  }

  one.trials.any(trial => trial.condition != one.trials[0].condition)
}

// They have the same sequence of conditions, and there are at least two conditions in it.
pub spec fn have_one_order(one: Run, other: Run) -> Bool {
  one.trials.map(it => it.condition) == other.trials.map(it => it.condition)
    and any a in one.trials {
      any b in one.trials { a.condition != b.condition }
    }
}

// For each order that comes more than once, the positions of the runs that have it.
pub fn groups(runs: [Run]) -> List<List<Int>> {
  positions = List.filled_by(runs.size, i => i)
  positions.filter_map(first => {
    group = positions.filter(i => repeats(runs[first], runs[i]))
    if group.size > 1 and group[0] == first { group } else { none }
  })
}

pub proof fn order_is_mutual(one: Run, other: Run) {
  claim have_one_order(one, other) == have_one_order(other, one)
}
