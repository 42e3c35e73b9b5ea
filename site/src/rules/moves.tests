import ./samples { cued, locked, picture, run_of, starts }

fn three() -> Run {
  run_of(300, [picture(1, 0, 20), picture(2, 1, 50, 30), picture(3, 0, 100)])
}

fn three_with_a_lock() -> Run {
  run_of(300, [picture(1, 0, 20), locked(picture(2, 1, 50, 30)), picture(3, 0, 100)])
}

test "a slide moves its trials together, until one would cover a neighbor" {
  expect slide(three(), 0, 1, 20).map(starts) == [(1, 40), (2, 70), (3, 100)]
  expect slide(three(), 0, 1, 21) is none
  expect slide(three_with_a_lock(), 0, 2, 5).map(starts) == [(1, 25), (2, 50), (3, 105)]
}

test "a swap keeps every gap as long as it was" {
  expect swap(three(), 0, 1).map(starts) == [(2, 20), (1, 70), (3, 100)]
  expect swap(three(), 1, 2).map(starts) == [(1, 20), (3, 50), (2, 80)]
  expect swap(three_with_a_lock(), 0, 2).map(starts) == [(3, 20), (2, 50), (1, 100)]
}

test "a new wait moves the steps after it, or else those before it" {
  run = run_of(300, [cued(1, 0, 50, 20)])
  times = [false, true].map(keeps_end => {
    set_wait(run, 0, 1, 30, keeps_end).map(it => it.events().map(event => event.start))
  })

  expect times == [[50, 85], [40, 75]]
  expect set_wait(run, 0, 1, 240, false) is none
  expect set_wait(run_of(300, [locked(cued(1, 0, 50, 20))]), 0, 1, 30, false) is none
}

test "a placed trial pushes its neighbor, until it has passed that one's middle" {
  expect place(three(), 0, 45).map(starts) == [(1, 45), (2, 55), (3, 100)]
  expect place(three(), 0, 61).map(starts) == [(2, 31), (1, 61), (3, 100)]
  expect place(three(), 2, 0).map(starts) == [(3, 0), (1, 20), (2, 50)]
}

test "a placed trial stays within the scan, and stops beside a locked one" {
  expect place(three(), 0, -50).map(starts) == [(1, 0), (2, 50), (3, 100)]
  expect place(three(), 0, 900).map(starts) == [(2, 50), (3, 100), (1, 290)]
  expect place(three_with_a_lock(), 0, 45).map(starts) == [(1, 40), (2, 50), (3, 100)]
  expect place(three_with_a_lock(), 0, 61).map(starts) == [(2, 50), (1, 80), (3, 100)]
  expect place(three_with_a_lock(), 1, 200) == three_with_a_lock()
}

test "even spacing shares out the blank time on each side of a lock" {
  expect space_evenly(three(), 50).map(starts) == [(1, 50), (2, 110), (3, 190)]
  expect space_evenly(three_with_a_lock(), 0).map(starts) == [(1, 20), (2, 50), (3, 185)]
  expect space_evenly(three(), 300).map(starts) == [(1, 0), (2, 10), (3, 40)]
  expect space_evenly(Run.empty(300), 50) == Run.empty(300)
}
