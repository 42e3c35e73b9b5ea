// A trial is a few things that the volunteer sees, one after another.
import json { Json }
import ./ticks { Ticks }

pub const most_conditions = 8
pub const most_steps = 4
pub const longest_step = 60 * ticks.per_second
pub const longest_wait = 30 * ticks.per_second

pub type ConditionId = Int where 0 <= it < most_conditions
pub type TrialId = u32
pub type Length = Int where 1 <= it <= longest_step, "must be from 0.1 to 60 seconds"
pub type Wait = Int where 0 <= it <= longest_wait, "must be from 0 to 30 seconds"

pub table Kind | label: Str {
  cue          | "Cue"
  picture      | "Picture"
  rest         | "Rest"
}

// The screen is blank for `wait`, and then shows the step for `length`.
pub data Step { kind: Kind, length: Length, wait: Wait = 0 }
pub Step is Json

// A trial starts with its first step, so there's no wait before that one.
pub type Steps = List<Step> where 1 <= it.size <= most_steps and it[0].wait == 0

pub data Trial {
  key id: TrialId,
  condition: ConditionId,
  start: Ticks,
  steps: Steps,
  is_locked: Bool = false,
}

pub Trial is Json

// One step of one trial, at its time in the scan.
pub data Event { trial: TrialId, condition: ConditionId, kind: Kind, start: Int, length: Length }

pub fn Event.end(self) -> Int { @start + @length }

pub fn length_of(steps: [Step]) -> Int { steps.sum(step => step.wait + step.length) }

pub fn Trial.length(self) -> Int { length_of(@steps) }

pub fn Trial.end(self) -> Int { @start + @length() }

pub fn Trial.events(self) -> List<Event> {
  // The steps are shown in their order and for their lengths, one at a time, within the trial.
  claim result.size == @steps.size
  claim every i, event in result {
    event.kind == @steps[i].kind and event.length == @steps[i].length
  }

  claim every event in result { event.trial == @id and event.condition == @condition }
  claim every i in 1..result.size { result[i].start == result[i - 1].end() + @steps[i].wait }
  claim result[0].start == @start and result[result.size - 1].end() == @end()

  var events = List<Event>(), time: Int = @start
  for step in @steps {
    start = time + step.wait
    events.push(Event {
      trial: @id,
      condition: @condition,
      kind: step.kind,
      start,
      length: step.length,
    })

    time = start + step.length
  }

  events
}

test "each step starts when the one before it and its own wait are over" {
  steps: Steps = [Step { kind: :cue, length: 5 }, Step { kind: :picture, length: 15, wait: 20 }]
  trial = Trial { id: 7, condition: 1, start: 100, steps }
  expect trial.events().map(event => (event.kind, event.start)) == [(:cue, 100), (:picture, 125)]
  expect trial.end() == 140
}
