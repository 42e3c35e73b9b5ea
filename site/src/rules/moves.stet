// The ways to rearrange a run. The search can make no other changes, and nor can a drag, so the
// claims here cover both. A move gives none if its trials wouldn't fit.
import ./run { Run }
import ./ticks { Ticks }
import ./trial { Step, Trial, Wait }

// All of a trial but its start, and for a locked trial that too.
pub spec fn unplaced(trial: Trial) -> Trial {
  if trial.is_locked { trial } else { Trial { ..trial, start: 0 } }
}

// All of a trial that rearranging has to keep. That's everything but its start and its waits, and
// for a locked trial it's those too.
pub spec fn essence(trial: Trial) -> Trial {
  if trial.is_locked { return trial }
  Trial { ..trial, start: 0, steps: trial.steps.map(step => Step { ..step, wait: 0 }) }
}

pub spec fn is_rearrangement(before: Run, after: Run) -> Bool {
  after.length == before.length
    and is_permutation(after.trials.map(essence), before.trials.map(essence))
}

// The stricter kind of rearrangement, in which every trial keeps its waits too.
pub spec fn moves_whole_trials(before: Run, after: Run) -> Bool {
  after.length == before.length
    and is_permutation(after.trials.map(unplaced), before.trials.map(unplaced))
}

// What moving whole trials means for the researcher.
pub proof fn moving_whole_trials_keeps(before: Run, after: Run) {
  claim if moves_whole_trials(before, after) { is_rearrangement(before, after) }
  claim if moves_whole_trials(before, after) {
    every was in before.trials {
      any now in after.trials { identical(now, Trial { ..was, start: now.start }) }
    }
  }

  permutation_map(after.trials.map(unplaced), before.trials.map(unplaced), essence)
  prove before.trials.map(unplaced).map(essence) == before.trials.map(essence)
  prove after.trials.map(unplaced).map(essence) == after.trials.map(essence)
}

// What a rearrangement means for the researcher, in the words of the brief.
pub proof fn rearranging_keeps(before: Run, after: Run) {
  require is_rearrangement(before, after)

  claim after.length == before.length
  claim every condition: trial.ConditionId {
    after.count_of(condition) == before.count_of(condition)
  } by {
    essences_count_alike(before.trials, condition)
    essences_count_alike(after.trials, condition)  // An essence has its trial's condition.
    (was, now) = (before.trials.map(essence), after.trials.map(essence))
    permutation_filter(now, was, it => it.condition == condition)
  }

  claim every kept in before.trials {
    if kept.is_locked { after.trials.has(kept) }
  }

  claim every was in before.trials {
    any now in after.trials { shows_the_same(was, now) }
  }
}

proof fn essences_count_alike(trials: [Trial], condition: trial.ConditionId) {
  claim trials.map(essence).count(it => it.condition == condition)
    == trials.count(it => it.condition == condition)
}

spec fn shows_the_same(a: Trial, b: Trial) -> Bool {
  a.id == b.id
    and a.condition == b.condition
    and a.steps.size == b.steps.size
    and every i in 0..a.steps.size {
      a.steps[i].kind == b.steps[i].kind and a.steps[i].length == b.steps[i].length
    }
}

// Every move sets its starts through this, which leaves a locked trial where it is.
fn start_at(edit trials: [Trial], position: Int, start: Int) {
  require 0 <= position < trials.size
  claim trials.map(unplaced) == (old trials).map(unplaced)

  if not trials[position].is_locked { trials[position].start = start.clamp(0, ticks.most) }
}

fn trade(edit trials: [Trial], first: Int, second: Int) {
  require 0 <= first < second < trials.size
  claim is_permutation(trials.map(unplaced), (old trials).map(unplaced))

  trials.swap(first, second)
}

// Slides the unlocked trials from `first` to `last` together, which takes time from the gap on one
// side of them and gives it to the gap on the other.
pub fn slide(run: Run, first: Int, last: Int, distance: Int) -> Run? {
  require 0 <= first <= last < run.trials.size
  claim if result is some(slid) { moves_whole_trials(run, slid) }

  var trials = run.trials
  for i in first..=last { start_at(edit trials, i, run.trials[i].start + distance) }
  Run.of(run.length, trials)
}

// Two trials trade places. If their lengths differ, those between them move to keep their gaps.
pub fn swap(run: Run, first: Int, second: Int) -> Run? {
  require 0 <= first < second < run.trials.size
  claim if result is some(swapped) { moves_whole_trials(run, swapped) }

  difference = run.trials[second].length() - run.trials[first].length()
  var trials = run.trials
  trade(edit trials, first, second)
  start_at(edit trials, first, run.trials[first].start)
  for i in first + 1..=second { start_at(edit trials, i, run.trials[i].start + difference) }
  Run.of(run.length, trials)
}

// Changes the wait before one of a trial's steps. The trial keeps its end if `keeps_end` is true,
// and otherwise its start.
pub fn set_wait(run: Run, position: Int, step: Int, wait: Wait, keeps_end: Bool) -> Run? {
  require 0 <= position < run.trials.size
  require 1 <= step < run.trials[position].steps.size
  claim if result is some(changed) { is_rearrangement(run, changed) }

  before = run.trials[position]
  if before.is_locked { return none }
  var trials = run.trials
  trials[position].steps[step].wait = wait
  spec waited = trials

  // Neither the new wait nor a new start changes an essence.
  prove waited[position].steps.map(it => Step { ..it, wait: 0 })
    == before.steps.map(it => Step { ..it, wait: 0 })
  prove waited.map(essence) == run.trials.map(essence)
  if keeps_end {
    start_at(edit trials, position, before.start + before.steps[step].wait - wait)
  }

  prove trials.map(essence) == waited.map(essence)
  Run.of(run.length, trials)
}

// Puts a trial at a new time. It passes each trial whose middle its own has passed, and pushes
// aside any that it would cover.
pub fn place(run: Run, position: Int, start: Int) -> Run? {
  require 0 <= position < run.trials.size
  claim if result is some(placed) { moves_whole_trials(run, placed) }

  var trials = copy run.trials, at = position
  start_at(edit trials, at, min(start, run.length - trials[at].length()))
  while at > 0 and middle(trials[at]) < middle(trials[at - 1]) {
    trade(edit trials, at - 1, at)
    at -= 1
  }

  while at + 1 < trials.size and middle(trials[at]) > middle(trials[at + 1]) {
    trade(edit trials, at, at + 1)
    at += 1
  }

  push_earlier(edit trials, at, trials[at].start)
  make_fit(edit trials, run.length)
  Run.of(run.length, trials)
}

fn middle(trial: Trial) -> Int { trial.start + trial.length() / 2 }

// Moves unlocked trials as little as it can, so that none covers another or ends after `length`.
pub fn make_fit(edit trials: [Trial], length: Int) {
  claim trials.map(unplaced) == (old trials).map(unplaced)

  for i in 1..trials.size {
    start_at(edit trials, i, max(trials[i].start, trials[i - 1].end()))
  }

  push_earlier(edit trials, trials.size, length)
}

// Has the first `count` trials end in turn by `deadline`, as far as their locks allow.
fn push_earlier(edit trials: [Trial], count: Int, deadline: Int) {
  require 0 <= count <= trials.size
  claim trials.map(unplaced) == (old trials).map(unplaced)

  for i in reverse 0..count {
    next_start: Int = if i + 1 == count { deadline } else { trials[i + 1].start }
    start_at(edit trials, i, min(trials[i].start, next_start - trials[i].length()))
  }
}

// Keeps the order, and shares out the blank time equally between one locked trial and the next.
// The blank start is left blank if there's room, and then so is the blank ending.
pub fn space_evenly(run: Run, blank_start: Ticks, blank_ending: Ticks) -> Run? {
  claim if result is some(spaced) { moves_whole_trials(run, spaced) }

  // Each stretch of unlocked trials, at `first..end`, stops at a lock or at the end of the scan.
  var trials = copy run.trials, first = 0
  for end in 0..=run.trials.size {
    if end < run.trials.size and not run.trials[end].is_locked { continue }
    (earliest, _) = run.gap_before(first)
    (_, deadline) = run.gap_before(end)
    from = max(earliest, min(blank_start, latest_start(run.trials[first..end], deadline)))
    spread(edit trials, first, end, from, min(deadline, run.ending_begins(blank_ending)))
    first = end + 1
  }

  Run.of(run.length, trials)
}

// How late these trials could start, with no gaps between them, and still end by `deadline`.
fn latest_start(trials: [Trial], deadline: Int) -> Int {
  deadline - trials.sum(trial => trial.length())
}

// Spreads the trials at `first..end` over the time `from..to`, with a gap before and after each.
fn spread(edit trials: [Trial], first: Int, end: Int, from: Int, to: Int) {
  require 0 <= first <= end <= trials.size
  claim trials.map(unplaced) == (old trials).map(unplaced)

  blank = max(0, to - from - trials[first..end].sum(trial => trial.length()))
  var busy = 0
  for i in first..end {
    start_at(edit trials, i, from + busy + blank * (i - first + 1) / (end - first + 1))
    busy += trials[i].length()
  }
}
