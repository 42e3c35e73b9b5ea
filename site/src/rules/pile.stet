// The responses to a run's events, piled on one another.
import ./response
import ./trial { Event }

pub fn level(event: Event, time: Int) -> F64 {
  if event.kind == :rest { 0.0 } else { response.level(time - event.start, event.length) }
}

// What the scanner would see if there were no noise.
pub fn total(events: [Event], time: Int) -> F64 { events.sum(event => level(event, time)) }

// The events that have any response between these times.
pub fn felt_between(events: [Event], from: Int, to: Int) -> List<Event> {
  events.filter(it => it.kind != :rest and it.start < to and from < it.end() + response.fade_time)
}

// At one time, a layer lies from `base` to `base + level`.
pub data Slice { time: Int, base: F64, level: F64 }

// The part of an event's response that's above zero, or else its undershoot.
pub data Layer { event: Event, slices: List<Slice> }

// Lays each response on those before it, at these times, which are in order. Rises pile upward
// from zero if `sign` is 1, and undershoots pile downward if it's -1.
pub fn layers(events: [Event], times: [Int], sign: F64) -> List<Layer> {
  var heights = List.filled(times.size, 0.0), piled = List<Layer>()
  for event in events {
    first = max(0, times.partition_point(time => time <= event.start) - 1)
    end = min(
      times.size,
      times.partition_point(time => time < event.end() + response.fade_time) + 1,
    )
    var slices = List<Slice>()
    for i in first..end {
      part = sign * max(0.0, sign * level(event, times[i]))
      slices.push(Slice { time: times[i], base: heights[i], level: part })
      heights[i] += part
    }

    piled.push(Layer { event, slices })
  }

  piled
}

// How far the pile reaches from zero anywhere in a scan, upward or downward as for `layers`.
pub fn reach(events: [Event], length: Int, sign: F64) -> F64 {
  piled = layers(events, times_across(0, length, 5), sign)
  piled.flat_map(layer => layer.slices.map(slice => (slice.base + slice.level).abs())).max()
    else 0.0
}

// The multiples of `step` that just cover `from` to `to`.
pub fn times_across(from: Int, to: Int, step: Int) -> List<Int> {
  first = from / step
  List.filled_by(to.ceil_div(step) - first + 1, i => (first + i) * step)
}

// The events that add most to the signal at this time, or take most from it, with the latest first.
pub fn strongest(events: [Event], time: Int, count: Size) -> List<Event> {
  felt = events.filter(event => level(event, time).abs() >= 0.005)
  felt
    .sorted_by(event => -level(event, time).abs())
    .first_items(count)
    .sorted_by(event => -event.start)
}
