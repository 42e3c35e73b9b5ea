// The researcher's limits on what the search may do. Her own design is free to break them.
// The blank start is the one that she sets on the scanner, as a number of images to discard.
import json { Json }
import ./moves { is_rearrangement }
import ./run { Run }
import ./signals { Scanner }
import ./ticks
import ./trial { Trial, Wait }

pub data Range { low: Wait, high: Wait } where low <= high

pub const longest_streak = 99

pub type Streak = Int where 1 <= it <= longest_streak, "must be from 1 to 99"

pub data Limits {
  // The blank time between one trial and the next.
  gaps: Range = Range { low: 10, high: 120 },
  // The blank time between the steps of a trial, which is left alone unless `varies_waits`.
  waits: Range = Range { low: 10, high: 60 },
  varies_waits: Bool = true,
  // A volunteer starts to expect a condition that keeps coming.
  most_in_a_row: Streak = 3,
  // The blank ending, which the last response needs before the scanner stops.
  ending: Wait = 80,
}

pub Limits is Json

// One trial too many in a row is as bad as a gap that's this far out.
const streak_strain = 2 * ticks.per_second

pub table Limit | label: Str {
  gaps          | "the gaps between trials"
  waits         | "the waits inside trials"
  most_in_a_row | "the number in a row"
  blank_start   | "the blank start for discarded images"
  blank_ending  | "the blank ending"
}

fn Range.distance_to(self, time: Int) -> Int { max(0, max(@low - time, time - @high)) }

// What it means to keep the limits, said without measuring anything.
pub spec fn keeps_limits(run: Run, limits: Limits, scanner: Scanner) -> Bool {
  Limit.all.all(limit => keeps(run, limits, scanner, limit))
}

spec fn keeps(run: Run, limits: Limits, scanner: Scanner, limit: Limit) -> Bool {
  trials = run.trials
  match limit {
    :gaps => every i in 1..trials.size {
      limits.gaps.low <= trials[i].start - trials[i - 1].end() <= limits.gaps.high
    }
    :waits => not limits.varies_waits or every trial in trials {
      every i in 1..trial.steps.size {
        limits.waits.low <= trial.steps[i].wait <= limits.waits.high
      }
    }
    :most_in_a_row => {
      streaks = trials.chunks_by(trial => trial.condition)
      streaks.size <= 1 or every streak in streaks { streak.size <= limits.most_in_a_row }
    }
    :blank_start => every trial in trials { trial.start >= scanner.discarded * scanner.interval }
    :blank_ending => every trial in trials { trial.end() + limits.ending <= run.length }
  }
}

// Wherever `run` is past a limit, her own run is at least as far past it somewhere. For the blank
// start and ending, that's between their unlocked trials.
pub spec fn goes_no_further(run: Run, own: Run, limits: Limits, scanner: Scanner) -> Bool {
  is_covered(gaps_in(run), gaps_in(own), limits.gaps.low, limits.gaps.high)
    and is_covered(waits_in(run), waits_in(own), limits.waits.low, limits.waits.high)
    and is_covered(streaks_in(run), streaks_in(own), 0, limits.most_in_a_row)
    and is_covered(
      unlocked_starts_in(run),
      unlocked_starts_in(own),
      scanner.discarded * scanner.interval,
      ticks.most,
    )
    and is_covered(unlocked_endings_in(run), unlocked_endings_in(own), limits.ending, ticks.most)
}

spec fn is_covered(values: [Int], own: [Int], low: Int, high: Int) -> Bool {
  every value in values {
    (value >= low or any hers in own { hers <= value })
      and (value <= high or any hers in own { hers >= value })
  }
}

// A trial that's in the blank start or ending is no further in than one of her own. Locked trials
// are compared with locked, and unlocked with unlocked.
pub spec fn intrudes_no_further(run: Run, own: Run, limits: Limits, scanner: Scanner) -> Bool {
  every trial in run.trials {
    (trial.start >= scanner.discarded * scanner.interval or any hers in own.trials {
      hers.is_locked == trial.is_locked and hers.start <= trial.start
    })
      and (trial.end() + limits.ending <= own.length or any hers in own.trials {
        hers.is_locked == trial.is_locked and hers.end() >= trial.end()
      })
  }
}

// What that means for the researcher. No trial is moved into a blank start or ending that held no
// trials, or only locked ones.
pub proof fn blank_time_stays_blank(run: Run, own: Run, limits: Limits, scanner: Scanner) {
  require intrudes_no_further(run, own, limits, scanner)

  spec blank_start = scanner.discarded * scanner.interval
  claim if own.trials.all(it => it.is_locked or it.start >= blank_start) {
    every trial in run.trials { trial.is_locked or trial.start >= blank_start }
  }

  spec ending_begins = own.length - limits.ending
  claim if own.trials.all(it => it.is_locked or it.end() <= ending_begins) {
    every trial in run.trials { trial.is_locked or trial.end() <= ending_begins }
  }
}

// The limits hold back the unlocked trials, and the locked ones stay where she put them.
pub proof fn rearranging_intrudes_no_further(run: Run, own: Run, limits: Limits, scanner: Scanner) {
  require is_rearrangement(own, run) and goes_no_further(run, own, limits, scanner)
  claim intrudes_no_further(run, own, limits, scanner)

  moves.rearranging_keeps(run, own)
  prove every trial in run.trials {
    if not trial.is_locked {
      unlocked_starts_in(run).has(trial.start)
        and unlocked_endings_in(run).has(run.length - trial.end())
    }
  }

  prove every start in unlocked_starts_in(own) {
    any hers in own.trials { not hers.is_locked and hers.start == start }
  }

  prove every ending in unlocked_endings_in(own) {
    any hers in own.trials { not hers.is_locked and own.length - hers.end() == ending }
  }
}

// Each limit gives way just enough to let her own run through, and binds any other from there.
pub fn Limits.allows(self, run: Run, own: Run, scanner: Scanner) -> Bool {
  claim result == goes_no_further(run, own, self, scanner)

  are_within(gaps_in(run), gaps_in(own), @gaps.low, @gaps.high)
    and are_within(waits_in(run), waits_in(own), @waits.low, @waits.high)
    and are_within(streaks_in(run), streaks_in(own), 0, @most_in_a_row)
    and are_within(
      unlocked_starts_in(run),
      unlocked_starts_in(own),
      scanner.blank_start(),
      ticks.most,
    )
    and are_within(unlocked_endings_in(run), unlocked_endings_in(own), @ending, ticks.most)
}

fn are_within(values: [Int], own: [Int], low: Int, high: Int) -> Bool {
  claim result == is_covered(values, own, low, high)

  (least, most) = (min(low, own.min() else low), max(high, own.max() else high))
  values.all(value => least <= value <= most)
}

fn gaps_in(run: Run) -> List<Int> {
  List.filled_by(max(0, run.trials.size - 1), i => run.trials[i + 1].start - run.trials[i].end())
}

fn waits_in(run: Run) -> List<Int> {
  run.trials.flat_map(trial => trial.steps[1..].map(step => Int(step.wait)))
}

fn streaks_in(run: Run) -> List<Int> {
  run.trials.chunks_by(trial => trial.condition).map(streak => Int(streak.size))
}

// A lock in blank time doesn't open it to other trials, so only the unlocked ones are compared.
fn unlocked_starts_in(run: Run) -> List<Int> {
  run.trials.filter_map(trial => if trial.is_locked { none } else { Int(trial.start) })
}

// The time that's left in the scan after each unlocked trial.
fn unlocked_endings_in(run: Run) -> List<Int> {
  run.trials.filter_map(trial => if trial.is_locked { none } else { run.length - trial.end() })
}

// How far a run is outside all the limits.
pub fn Limits.strain(self, run: Run, scanner: Scanner) -> Int {
  claim result >= 0 and (result == 0) == keeps_limits(run, self, scanner)

  Limit.all.sum(limit => @strain_on(limit, run, scanner))
}

pub fn Limits.broken_by(self, run: Run, scanner: Scanner) -> List<Limit> {
  claim every limit: Limit { result.has(limit) == not keeps(run, self, scanner, limit) }

  Limit.all.filter(limit => @strain_on(limit, run, scanner) > 0)
}

fn Limits.strain_on(self, limit: Limit, run: Run, scanner: Scanner) -> Int {
  claim result >= 0 and (result == 0) == keeps(run, self, scanner, limit)

  match limit {
    :gaps => @strain_on_gaps(run.trials)
    :waits => if @varies_waits { run.trials.sum(trial => @strain_on_waits(trial)) } else { 0 }
    :most_in_a_row => streak_strain * @count_past_streak(run.trials)
    :blank_start => strain_on_blank_start(run.trials, scanner.blank_start())
    :blank_ending => strain_on_blank_ending(run.trials, run.ending_begins(@ending))
  }
}

// How early the first trial is, and the first after each lock. A lock and those before it may be
// stuck in the blank start, and the search should still gain by moving the rest out.
fn strain_on_blank_start(trials: [Trial], blank_start: Int) -> Int {
  claim result >= 0
  claim if trials.all(trial => trial.start >= blank_start) { result == 0 }
  claim if result == 0 and trials.first() is some(first) { first.start >= blank_start }

  var total = 0
  for i, trial in trials {
    if i == 0 or trials[i - 1].is_locked { total += max(0, blank_start - trial.start) }
  }

  total
}

// Likewise, how late the last trial is, and the last before each lock.
fn strain_on_blank_ending(trials: [Trial], ending_begins: Int) -> Int {
  claim result >= 0
  claim if trials.all(trial => trial.end() <= ending_begins) { result == 0 }
  claim if result == 0 and trials.last() is some(last) { last.end() <= ending_begins }

  var total = 0
  for i, trial in trials {
    if i + 1 == trials.size or trials[i + 1].is_locked {
      total += max(0, trial.end() - ending_begins)
    }
  }

  total
}

fn Limits.strain_on_gaps(self, trials: [Trial]) -> Int {
  var total = 0
  for i in 1..trials.size {
    total += @gaps.distance_to(trials[i].start - trials[i - 1].end())
  }

  total
}

fn Limits.strain_on_waits(self, trial: Trial) -> Int {
  trial.steps[1..].sum(step => @waits.distance_to(step.wait))
}

// A run with only one condition has nothing to break its streak with, so it has none too long.
fn Limits.count_past_streak(self, trials: [Trial]) -> Int {
  streaks = trials.chunks_by(trial => trial.condition)
  if streaks.size <= 1 { return 0 }
  streaks.sum(streak => max(0, streak.size - @most_in_a_row))
}
