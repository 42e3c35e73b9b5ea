// Picks the search's next move at random.
import random { Rng }
import ./limits { Limits }
import ./moves { is_rearrangement, moves_whole_trials }
import ./run { Run }

// Gives none if the move that was picked can't be made.
pub fn propose(run: Run, limits: Limits, edit rng: Rng) -> Run? {
  claim if result is some(next) { is_rearrangement(run, next) }
  claim if result is some(next) and not limits.varies_waits { moves_whole_trials(run, next) }

  prove every next: Run {
    if moves_whole_trials(run, next) { is_rearrangement(run, next) }
  } by {
    moves.moving_whole_trials_keeps(run, next)
  }

  if run.trials.is_empty() { return none }
  (one, other) = (rng.below(run.trials.size), rng.below(run.trials.size))
  (first, last) = (min(one, other), max(one, other))
  match rng.below(8) {
    0 | 1 if first < last => moves.swap(run, first, last)
    2 | 3 => moves.slide(run, first, last, distance(edit rng))
    4 | 5 if limits.varies_waits and run.trials[one].steps.size > 1 => {
      step = 1 + rng.below(run.trials[one].steps.size - 1)
      wait = (run.trials[one].steps[step].wait + distance(edit rng)).clamp(
        limits.waits.low, limits.waits.high,
      )
      moves.set_wait(run, one, step, wait, rng.chance(0.5))
    }
    else => moves.slide(run, one, one, distance(edit rng))
  }
}

// Mostly a few tenths of a second either way, but sometimes several seconds.
fn distance(edit rng: Rng) -> Int {
  size = 1 + rng.below(1 + rng.below(60))
  if rng.chance(0.5) { size } else { -size }
}
