import random
import ./samples { Sketch, cued, drawn, locked, picture, random_design, run_of, starts }

fn three() -> Run {
  run_of(300, [picture(1, 0, 20), picture(2, 1, 50, 30), picture(3, 0, 100)])
}

fn three_with_a_lock() -> Run {
  run_of(300, [picture(1, 0, 20), locked(picture(2, 1, 50, 30)), picture(3, 0, 100)])
}

test "a slide moves its trials together, until one would cover a neighbor" {
  expect slide(three(), 0, 1, 20).map(starts) == [(1, 40), (2, 70), (3, 100)]
  expect slide(three(), 0, 1, 21) is none
  expect slide(three_with_a_lock(), 0, 2, 5).map(starts) == [(1, 25), (2, 50), (3, 105)]
}

test "a swap keeps every gap as long as it was" {
  expect swap(three(), 0, 1).map(starts) == [(2, 20), (1, 70), (3, 100)]
  expect swap(three(), 1, 2).map(starts) == [(1, 20), (3, 50), (2, 80)]
  expect swap(three_with_a_lock(), 0, 2).map(starts) == [(3, 20), (2, 50), (1, 100)]
}

test "a new wait moves the steps after it, or else those before it" {
  run = run_of(300, [cued(1, 0, 50, 20)])
  times = [false, true].map(keeps_end => {
    set_wait(run, 0, 1, 30, keeps_end).map(it => it.events().map(event => event.start))
  })

  expect times == [[50, 85], [40, 75]]
  expect set_wait(run, 0, 1, 240, false) is none
  expect set_wait(run_of(300, [locked(cued(1, 0, 50, 20))]), 0, 1, 30, false) is none
}

test "a placed trial pushes its neighbor, until it has passed that one's middle" {
  expect place(three(), 0, 45).map(starts) == [(1, 45), (2, 55), (3, 100)]
  expect place(three(), 0, 61).map(starts) == [(2, 31), (1, 61), (3, 100)]
  expect place(three(), 2, 0).map(starts) == [(3, 0), (1, 20), (2, 50)]
}

test "a placed trial stays within the scan, and stops beside a locked one" {
  expect place(three(), 0, -50).map(starts) == [(1, 0), (2, 50), (3, 100)]
  expect place(three(), 0, 900).map(starts) == [(2, 50), (3, 100), (1, 290)]
  expect place(three_with_a_lock(), 0, 45).map(starts) == [(1, 40), (2, 50), (3, 100)]
  expect place(three_with_a_lock(), 0, 61).map(starts) == [(2, 50), (1, 80), (3, 100)]
  expect place(three_with_a_lock(), 1, 200) == three_with_a_lock()
}

test "even spacing shares out the blank time on each side of a lock" {
  expect space_evenly(three(), 0, 50).map(starts) == [(1, 50), (2, 110), (3, 190)]
  expect space_evenly(three_with_a_lock(), 0, 0).map(starts) == [(1, 20), (2, 50), (3, 185)]
  expect space_evenly(three(), 0, 300).map(starts) == [(1, 0), (2, 10), (3, 40)]
  expect space_evenly(Run.empty(300), 0, 50) == Run.empty(300)
}

test "even spacing leaves the start blank, on either side of a lock" {
  expect space_evenly(three(), 40, 50).map(starts) == [(1, 80), (2, 130), (3, 200)]
  expect space_evenly(three_with_a_lock(), 20, 0).map(starts) == [(1, 30), (2, 50), (3, 185)]
  expect space_evenly(three_with_a_lock(), 100, 0).map(starts) == [(1, 40), (2, 50), (3, 195)]
}

test "even spacing leaves the ending blank, though a trial is locked in it" {
  run = run_of(300, [picture(1, 0, 20), picture(2, 1, 50), locked(picture(3, 0, 290))])
  expect space_evenly(run, 0, 130).map(starts) == [(1, 50), (2, 110), (3, 290)]
}

test "with too little room, the blank ending gives way and then the blank start" {
  expect space_evenly(three(), 230, 50).map(starts) == [(1, 230), (2, 240), (3, 270)]
  expect space_evenly(three(), 1000, 50).map(starts) == [(1, 250), (2, 260), (3, 290)]
}

test "even spacing is never refused, and keeps any start and ending that were blank" (
  sketches: List<Sketch>,
  blank_start: u8,
  blank_ending: u8,
  delay: u8,
) {
  early = drawn(sketches, 0)
  run = run_of(early.length + 2 * Int(delay), early.trials.map(it => Trial {
    ..it,
    start: it.start + delay,
  }))

  spaced = space_evenly(run, blank_start, blank_ending) else panic("it was refused")
  if run.trials.all(it => it.start >= blank_start) {
    expect spaced.trials.all(it => it.start >= blank_start)
    if run.trials.all(it => it.end() + blank_ending <= run.length) {
      expect spaced.trials.all(it => it.end() + blank_ending <= run.length)
    }
  }
}

test "even spacing moves no trial into a blank start or ending that held only locked ones" (
  seed: u32,
) {
  loose = random_design(seed).runs[0]
  var rng = random.new(seed)
  (blank_start, blank_ending) = (rng.below(300), rng.below(300))
  ending_begins = loose.length - blank_ending
  run = run_of(
    loose.length,
    loose.trials.map(it => if it.start < blank_start or it.end() > ending_begins {
      locked(it)
    } else {
      it
    }),
  )

  spaced = space_evenly(run, blank_start, blank_ending) else panic("it was refused")
  expect spaced.trials.all(
    it => it.is_locked or (it.start >= blank_start and it.end() <= ending_begins)
  )
}
