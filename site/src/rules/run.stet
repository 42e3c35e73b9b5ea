// A run is one scan, with its trials in the order that they're shown.
import json { Json }
import ./ticks
import ./trial { ConditionId, Event, Trial, TrialId }

pub const most_trials = 400
pub const shortest_run = 30 * ticks.per_second

pub type RunLength = Int
  where shortest_run <= it <= ticks.most, "must be from 30 seconds to 30 minutes"

pub type Run { pub readonly length: RunLength, pub readonly trials: List<Trial> }
  // No trial starts before the last one has ended, or ends after the scan.
  claim every i in 1..@trials.size { @trials[i - 1].end() <= @trials[i].start }
  claim every trial in @trials { trial.end() <= @length }
  claim @trials.size <= most_trials

pub Run is Json

// Returns none unless the trials follow one another, and all end within the scan.
pub fn Run.of(length: RunLength, take trials: List<Trial>) -> Run? {
  claim if result is some(run) { run.length == length and identical(run.trials, trials) }
  claim (result is not none)
    == (trials.size <= most_trials
      and (every i in 1..trials.size { trials[i - 1].end() <= trials[i].start })
      and (every trial in trials { trial.end() <= length }))

  if trials.size > most_trials { return none }
  var last_end = 0
  for trial in trials {
    if trial.start < last_end { return none }
    last_end = trial.end()
    if last_end > length { return none }
  }

  Run { length, trials }
}

pub fn Run.empty(length: RunLength) -> Run { Run { length, trials: [] } }

pub fn Run.count_of(self, condition: ConditionId) -> Int {
  @trials.count(trial => trial.condition == condition)
}

pub fn Run.position_of(self, id: TrialId) -> Int? { @trials.find_where(trial => trial.id == id) }

pub fn Run.events(self) -> List<Event> { @trials.flat_map(trial => trial.events()) }

// What's on the screen at this time, which is none in a gap or a wait.
pub fn Run.event_at(self, time: Int) -> Event? {
  trial = try @trials.last_where(it => it.start <= time)
  trial.events().first_where(event => event.start <= time < event.end())
}

// A scan's blank ending is its last `blank_ending`, which the last response needs.
pub fn Run.ending_begins(self, blank_ending: ticks.Ticks) -> Int { @length - blank_ending }

// The blank time before the trial at this position. The last gap, at `trials.size`, ends the scan.
pub fn Run.gap_before(self, position: Int) -> (Int, Int) {
  require 0 <= position <= @trials.size

  from = if position == 0 { 0 } else { @trials[position - 1].end() }
  to: Int = if position == @trials.size { @length } else { @trials[position].start }
  (from, to)
}
