import random
import ./design { Condition, Design }
import ./model { Answer }
import ./pile
import ./samples { Sketch, cued, design_of, drawn, picture, random_design, run_of }
import ./trial { Step, Trial }

const a = Signal { condition: 0, kind: :picture }
const a_cue = Signal { condition: 0, kind: :cue }
const b = Signal { condition: 1, kind: :picture }
const b_cue = Signal { condition: 1, kind: :cue }

const a_with_b = Comparison { these: [a], those: [b] }
const a_alone = Comparison { these: [a] }

fn mixed() -> List<Trial> {
  [
    picture(1, 0, 20), cued(2, 1, 130, 40), picture(3, 0, 310), cued(4, 1, 500, 80),
    picture(5, 0, 800, 30), cued(6, 1, 1100, 20),
  ]
}

fn is_about(score: Score?, expected: F64) -> Bool {
  score is some(it) and it.is_near(expected, 1e-5)
}

// These answers come from a separate program, which integrated the response numerically and
// inverted the whole of XᵀX, with its drift columns, in exact fractions.
test "scores match an independent calculation" {
  comparisons = [a_with_b, Comparison { these: [a, b], those: [b_cue] }]
  report = assess(run_of(1500, mixed()), Scanner {}, comparisons)
  expect is_about(report.verdicts[0].score(), 4.376793)
  expect is_about(report.verdicts[1].score(), 1.101169)
  expect is_about(report.overall(), 1.759628)

  steady = assess(run_of(1500, mixed()), Scanner { has_drift: false }, comparisons)
  expect is_about(steady.overall(), 1.769365)

  faster = assess(run_of(1495, mixed()), Scanner { interval: 15 }, [a_alone])
  expect is_about(faster.overall(), 23.457385)
}

test "a rest scores the same as a blank screen" {
  rest = Trial { id: 9, condition: 2, start: 1300, steps: [Step { kind: :rest, length: 100 }] }
  expect assess(run_of(1500, mixed() + [rest]), Scanner {}, [a_with_b])
    == assess(run_of(1500, mixed()), Scanner {}, [a_with_b])
}

test "a picture that's glued to its cue is tangled with it, and spoils the overall score" {
  trials = List.filled_by(12, i => if i % 2 == 0 {
    cued(u32(i), 0, i * 200, 0)
  } else {
    picture(u32(i), 1, i * 200)
  })

  report = assess(run_of(2600, trials), Scanner {}, [a_alone, Comparison { these: [b] }])
  expect report.verdicts[0] is :tangled(found, _) and found == [a_cue, a]
  expect report.verdicts[1] is :scored(_)
  expect report.overall() is none
}

test "signals that only the same image catches are tangled" {
  run = run_of(300, [picture(1, 0, 200), picture(2, 1, 210)])
  report = assess(run, Scanner { interval: 50 }, [a_with_b])
  expect report.verdicts[0] is :tangled(found, inflation) and found == [a, b] and inflation > 1e6
}

test "one long block is tangled with the drift, if there is any" {
  run = run_of(6000, List.filled_by(5, i => picture(u32(i), 0, 1500 + i * 600, 600)))
  expect assess(run, Scanner {}, [a_alone]).verdicts[0] is :tangled(found, _) and found == [a]
  expect assess(run, Scanner { has_drift: false }, [a_alone]).overall() is not none
}

test "a signal with no trials, or none before the last image, is unseen" {
  runs: [List<Trial>] = [[picture(1, 0, 20)], [picture(1, 0, 20), picture(2, 1, 285)]]
  for trials in runs {
    report = assess(run_of(300, trials), Scanner {}, [a_with_b, a_alone])
    expect report.verdicts[0] == :unseen(b) and report.verdicts[1] is :scored(_)
  }

  expect assess(Run.empty(300), Scanner {}, [a_alone]).verdicts == [:unseen(a)]
}

fn verdict_in_half_a_minute(trials: List<Trial>, comparison: Comparison) -> Verdict {
  assess(run_of(300, trials), Scanner {}, [comparison]).verdicts[0]
}

// The last image is at 28 s. By a separate calculation, the sums of squares for these three starts
// are 0.00111055, 0.00060835 and 6e-9.
test "a picture that comes too late for the last image has no data, and not a tiny score" {
  score = verdict_in_half_a_minute([picture(1, 0, 264)], a_alone).score()
  expect score is some(it) and it.is_near(0.00111055, 1e-8)
  expect verdict_in_half_a_minute([picture(1, 0, each(265, 275))], a_alone) == :unseen(a)
}

test "a signal that's too faint takes away the score from either side of a difference" {
  trials: List<Trial> = [picture(1, 0, 20), picture(2, 1, 265)]
  comparison = each(a_with_b, Comparison { these: [b], those: [a] })
  expect verdict_in_half_a_minute(trials, comparison) == :unseen(b)
}

test "a signal is left out of the fit of the others only if it reaches no image" {
  alone = verdict_in_half_a_minute([picture(1, 0, 200)], a_alone)
  expect verdict_in_half_a_minute([picture(1, 0, 200), picture(2, 1, 280)], a_alone) == alone
  late = picture(2, 1, each(264, 265, 279))
  expect verdict_in_half_a_minute([picture(1, 0, 200), late], a_alone) != alone
}

// Only the last image, at 28 s, comes after them, and one number can't be split in two.
test "two signals in one image are tangled, even if one is too faint to be scored itself" {
  trials: List<Trial> = [picture(1, 0, 261, 4), picture(2, 1, 265)]
  expect verdict_in_half_a_minute(trials, Comparison { these: [b] }) == :unseen(b)
  expect verdict_in_half_a_minute(trials, a_alone) is :tangled(found, _) and found == [a, b]
}

// With every image kept, no data is said to mean that the scan ended too soon, so it mustn't be
// said of an early picture.
test "a lone picture has a score from 0.001 up, or else it's in the scan's last ten seconds" {
  for interval in signals.shortest_interval..=signals.longest_interval {
    for length in [1, 10, 50] {
      for start in 0..=300 - length {
        run = run_of(300, [picture(1, 0, start, length)])
        match assess(run, Scanner { interval }, [a_alone]).verdicts[0] {
          :scored(score) => expect score >= 0.001
          :unseen(_) => expect start > 200
          else => panic("one signal has nothing to be tangled with")
        }
      }
    }
  }
}

// By a separate calculation, overlap multiplies these four variances by 12.6, 9.99, 10.5 and 9.04.
test "a comparison is tangled once overlap multiplies its variance by more than 10" {
  expect verdict_in_half_a_minute([cued(1, 0, 50, 0)], a_alone) is :tangled(_, _)
  expect is_about(verdict_in_half_a_minute([cued(1, 0, 50, 1)], a_alone).score(), 0.161793)

  close = verdict_in_half_a_minute([picture(1, 0, 50), picture(2, 1, 62)], a_with_b)
  expect close is :tangled(found, inflation) and found == [a, b] and inflation.is_near(10.503, 1e-3)
  apart = verdict_in_half_a_minute([picture(1, 0, 50), picture(2, 1, 63)], a_with_b)
  expect is_about(apart.score(), 0.089191)
}

test "there's no score for a comparison of a thing with itself, or for no comparisons" {
  run = run_of(1500, mixed())
  expect assess(run, Scanner {}, [Comparison { these: [a], those: [a] }]).verdicts == [:empty]
  expect assess(run, Scanner {}, []).overall() is none
}

test "drift has as many cosines as the kept images allow" {
  run = run_of(1300, [picture(1, 0, 372), picture(2, 0, 655), picture(3, 0, 937)])
  expect Scanner {}.drifts(1300).size == 2 and Scanner { discarded: 5 }.drifts(1300).size == 1
  expect assess(run, Scanner { discarded: 5 }, [a_alone]).overall() is some(it)
    and it.is_near(5.15, 0.005)
}

test "a run with one image left, or none, has no data" {
  scanner = Scanner { interval: 50, discarded: each(5, 6, 7, 20) }
  expect assess(run_of(300, [picture(1, 0, 200)]), scanner, [a_alone]).verdicts == [:unseen(a)]
}

// The first kept image is at 40 s.
test "a trial adds nothing if only discarded images catch it, and counts if a kept one does" {
  scanner = Scanner { discarded: 20 }
  later: List<Trial> = [picture(2, 0, 500), picture(3, 1, 700)]
  without = assess(run_of(1200, later), scanner, [a_with_b])
  expect assess(run_of(1200, [cued(1, 0, 0, 20)] + later), scanner, [a_with_b]) == without
  expect assess(run_of(1200, [picture(1, 0, 360)] + later), scanner, [a_with_b]).combined
    > 1.1 * without.combined
}

test "a run scores exactly as it did if discarded images are put before it" (
  seed: u32,
  discarded: signals.Discarded,
) {
  design = random_design(seed)
  (run, scanner) = (design.runs[0], Scanner { ..design.scanner, discarded: 0 })
  delay = discarded * scanner.interval
  delayed =
    run_of(run.length + delay, run.trials.map(it => Trial { ..it, start: it.start + delay }))
  expect assess(delayed, Scanner { ..scanner, discarded }, design.comparisons)
    == assess(run, scanner, design.comparisons)
}

// A model of the fit alone, for one signal against the baseline. It takes the page's own responses
// and drift, so it checks only the least squares. model.tests has the model of the whole score.
// What's known of a signal is just the part of its column that no other can explain, and the square
// of that part's length is its score.
fn score_by_fit_model(run: Run, scanner: Scanner, wanted: Signal) -> F64 {
  images = scanner.kept_count(run.length)
  sampled = List.filled_by(4, i => {
    own = run.events().filter(event => signals.signal_of(event) == [a, a_cue, b, b_cue][i])
    List.filled_by(images, image => pile.total(own, (scanner.discarded + image) * scanner.interval))
  })

  position = [a, a_cue, b, b_cue].find(wanted) else panic("it's one of the four")
  var columns = [List.filled(images, 1.0)] + scanner.drifts(run.length) + sampled
  columns.push(columns.remove(columns.size - 4 + position))
  for i in 0..columns.size - 1 {
    along = copy columns[i]
    square = along.sum(x => x * x)
    if square < 1e-18 { continue }
    for edit later in columns[i + 1..] {
      share = List.filled_by(images, k => later[k] * along[k]).sum() / square
      for k in 0..images { later[k] -= share * along[k] }
    }
  }

  columns[columns.size - 1].sum(x => x * x)
}

// A generated scanner often discards most of a short run, so each is tried with none discarded too.
fn each_way(scanner: Scanner) -> Scanner {
  if each(false, true) { scanner } else { Scanner { ..scanner, discarded: 0 } }
}

test "one signal's score is the fit model's, and a tangle is where that leaves little" (
  sketches: List<Sketch>,
  generated: Scanner,
) {
  scanner = each_way(generated)
  run = drawn(sketches, 200)
  wanted = each(a, a_cue, b)
  expected = score_by_fit_model(run, scanner, wanted)
  match assess(run, scanner, [Comparison { these: [wanted] }]).verdicts[0] {
    :scored(score) => expect score.is_near(expected, 1e-6 * expected)
    :tangled(_, _) => {
      column = scanner.sample(run.events(), run.length).get(wanted) else panic("it was seen")
      mean = column.sum() / F64(column.size)
      expect expected < 0.1001 * column.sum(x => (x - mean) * (x - mean))
    }
    else => expect expected < 1e-3
  }
}

test "a score isn't overstated when two other signals are nearly the same" {
  run = run_of(342, [cued(1, 0, 63, 49), cued(2, 1, 127, 0)])
  scanner = Scanner { interval: 42, has_drift: false }
  score = assess(run, scanner, [Comparison { these: [a_cue] }]).overall() else panic("it has one")
  expect score.is_near(score_by_fit_model(run, scanner, a_cue), 1e-9)
}

// From here on, "the model" is that of the whole score, in model.tests.
fn modeled(design: Design) -> List<Answer> {
  design.comparisons.map(it => model.answer(design, model.showings(design), it))
}

fn expect_as_modeled(design: Design) {
  (report, answers) = (design.assess(design.runs[0]), modeled(design))
  for i, verdict in report.verdicts {
    expect model.agrees(verdict, answers[i])
    if verdict is :tangled(blamed, _) {
      expect not blamed.is_empty() and blamed.all(it => design.signals().has(it))
    }
  }

  variances = answers.filter_map(it => if it is :score(score) { 1.0 / score } else { none })
  if variances.is_empty() or variances.size < answers.size {
    expect report.overall() is none
  } else {
    mean = variances.sum() / F64(variances.size)
    expect report.overall() is some(overall) and (overall * mean).is_near(1.0, 1e-6)
  }
}

test "differences and averages get the model's verdicts and scores, and so does the whole" (
  seed: u32,
) {
  expect_as_modeled(random_design(seed))
}

// Generated seeds could all give one kind of answer, so this counts the kinds that it has tried.
test "the model agrees on many differences of each kind" {
  var differences = List<(Comparison, Answer)>()
  for seed in 0..400 {
    design = random_design(seed)
    expect_as_modeled(design)
    for i, answer in modeled(design) {
      comparison = design.comparisons[i]
      if not comparison.those.is_empty() { differences.push((comparison, answer)) }
    }
  }

  scored = differences.filter(it => it.1 is :score(_)).map(it => it.0)
  expect scored.count(it => it.these.size == 1 and it.those.size == 1) >= 20
  expect scored.count(it => it.these.size != it.those.size) >= 20
  expect differences.count(it => it.1 == :tangled) >= 20
  expect differences.count(it => it.1 == :no_data) >= 5
}

fn two_cued_conditions(run: Run, scanner: Scanner) -> Design {
  var design = Design { ..design_of([]), runs: [run], scanner }
  design.conditions[0].steps = design.conditions[1].steps
  design.comparisons = [
    a_with_b,
    Comparison { these: [a], those: [a_cue] },
    Comparison { these: [a, b], those: [b_cue] },
    Comparison { these: [a, a_cue], those: [b, b_cue] },
  ]

  design
}

test "the model agrees on differences in small and crowded designs" (
  sketches: List<Sketch>,
  scanner: Scanner,
  ending: samples.Gap,
) {
  expect_as_modeled(two_cued_conditions(drawn(sketches, ending), each_way(scanner)))
}

test "a faint picture that's within 2e-8 of its cue isn't a copy of it" {
  run = run_of(399, [cued(1, 0, 45, 79), cued(2, 0, 184, 79), cued(3, 1, 351, 33)])
  expect_as_modeled(two_cued_conditions(run, Scanner { interval: 44, has_drift: false }))
}

// Generated designs seldom have a signal this faint.
test "the model agrees wherever a condition's only trial comes in the last five seconds" (
  generated: Scanner,
  lead: samples.Gap,
) {
  scanner = each_way(generated)
  for start in 250..=290 {
    design = design_of([picture(1, 0, start - 10 - lead), picture(2, 2, start)])
    late = Condition { ..design.conditions[0], id: 2, name: "Late" }
    expect_as_modeled(Design {
      ..design,
      conditions: design.conditions + [late],
      comparisons: [a_alone],
      scanner,
    })
  }
}

// Eight cued conditions with one trial each, in half a minute.
fn packed(seed: Int, scanner: Scanner) -> Design {
  var rng = random.new(seed), design = Design { ..design_of([]), scanner, conditions: [] }
  var trials = List<Trial>()
  for id in 0..trial.most_conditions {
    trials.push(cued(u32(id), id, 37 * id + rng.below(10), rng.below(13)))
    design.conditions.push(Condition { id, name: "{id}", subject: :food, steps: trials[id].steps })
  }

  design.runs[0] = run_of(300, trials)
  design.comparisons = [a_alone, a_with_b, Comparison { these: design.signals()[..12].list() }]
  design
}

// With about as many signals as images, one can be a mix of the others to within rounding. Floats
// can't tell whether it's a copy, so the model tries both ways, and only a bound holds if they
// differ.
fn expect_within_model(design: Design) {
  for i, verdict in design.assess(design.runs[0]).verdicts {
    [strict, lenient] = [1e-15, 1e-7].map(copy_limit => {
      model.answer(design, model.showings(design), design.comparisons[i], copy_limit: copy_limit)
    }) else panic("there are two")

    if strict == lenient {
      expect model.agrees(verdict, strict)
    } else if verdict is :scored(score) {
      expect lenient is :score(most) and score <= 1.000001 * most
    }
  }
}

test "the model agrees when there are as many signals as images, or more" (
  seed: u32,
  scanner: Scanner,
) {
  expect_within_model(packed(seed, each_way(scanner)))
}

test "a signal that's within 3e-13 of a mix of the others counts as a copy of them" {
  expect_within_model(packed(929425500, Scanner { interval: 17, has_drift: false }))
}
