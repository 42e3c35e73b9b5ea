// How the scanner's signal follows one thing that's seen. This is the canonical response of SPM: a
// rise that peaks after about five seconds, less a sixth of a slower one, which makes it
// undershoot.
import ./ticks

// After this long, nothing is left of the response to an instant.
pub const fade_time = 32 * ticks.per_second

// The response so far to something that appeared a number of ticks ago, and is still showing.
const build_up: List<F64> = List.filled_by(fade_time + 1, tick => {
  seconds = F64(tick) / F64(ticks.per_second)
  gamma_area(6, seconds) - gamma_area(16, seconds) / 6.0
})

// Responses are measured against the peak of the response to one second.
const unit: F64 = List.filled_by(fade_time, since => unscaled(since, ticks.per_second)).max()
  else panic("the list isn't empty")

// The area under the gamma density up to `x`, which has a closed form for a whole-number shape.
fn gamma_area(shape: Int, x: F64) -> F64 {
  var term = 1.0, total = 0.0
  for k in 1..=shape {
    total += term
    term *= x / F64(k)
  }

  1.0 - (-x).exp() * total
}

fn unscaled(since: Int, length: Int) -> F64 {
  build_up[since.clamp(0, fade_time)] - build_up[(since - length).clamp(0, fade_time)]
}

// The response `since` ticks after the start of something that's shown for `length`.
pub fn level(since: Int, length: Int) -> F64 { unscaled(since, length) / unit }

test "a second's response peaks at 1 after five and a half seconds, and then undershoots" {
  expect level(55, 10).is_near(1.0, 1e-12)
  expect level(54, 10) < 1.0 and level(56, 10) < 1.0
  expect -0.1 < level(160, 10) < -0.08
}

test "there's no response before a thing is seen, or once it has faded" {
  expect [level(-40, 10), level(0, 10), level(fade_time + 10, 10)] == [0.0, 0.0, 0.0]
}

test "the response to a long picture is the sum of those to its halves" (since: u8) {
  expect level(since, 60).is_near(level(since, 30) + level(Int(since) - 30, 30), 1e-12)
}
