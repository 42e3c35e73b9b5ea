import ./examples { Example }
import ./samples { picture, run_of }

test "at every time, the tops of the two piles add up to the total" {
  events = Example.faces_and_houses.design().runs[0].events()
  times = times_across(300, 1000, 7)
  felt = felt_between(events, times[0], times[times.size - 1])
  (rises, dips) = (layers(felt, times, 1.0), layers(felt, times, -1.0))
  for time in times {
    expect (top_at(rises, time) + top_at(dips, time)).is_near(total(events, time), 1e-9)
  }
}

fn top_at(piled: [Layer], time: Int) -> F64 {
  last =
    piled.flat_map(layer => layer.slices).last_where(slice => slice.time == time) else return 0.0
  last.base + last.level
}

test "one second of picture reaches 1, and nothing reaches 0" {
  expect reach(run_of(300, [picture(1, 0, 0)]).events(), 300, 1.0).is_near(1.0, 1e-9)
  expect reach([], 300, 1.0) == 0.0
}

test "an old undershoot counts as strong, and a response that has yet to rise doesn't" {
  events = run_of(300, [
    picture(1, 0, 0), picture(2, 0, 100), picture(3, 1, 130), picture(4, 1, 158),
  ]).events()
  expect strongest(events, 160, 5).map(event => event.trial) == [3, 2, 1]
  expect strongest(events, 160, 1).map(event => event.trial) == [2]
}

expect times_across(12, 31, 10) == [10, 20, 30, 40]
