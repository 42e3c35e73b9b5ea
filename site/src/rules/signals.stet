// What the analysis looks for in the scan. Each condition has one signal for its pictures and
// another for its cues. A rest has none, since it's the baseline that they're measured from.
import json { Json }
import ./least_squares
import ./response
import ./ticks
import ./trial { ConditionId, Event, Kind }

// Anything slower than this is taken for the scanner's drift. It's SPM's usual cutoff.
pub const drift_period = 128 * ticks.per_second

pub data Signal { condition: ConditionId, kind: Kind }
pub Signal is Json

pub const shortest_interval = 5
pub const longest_interval = 50

pub type Interval = Int
  where shortest_interval <= it <= longest_interval, "must be from 0.5 to 5 seconds"

pub const most_discarded = 20

pub type Discarded = Int where 0 <= it <= most_discarded, "must be from 0 to 20"

// The scanner takes an image of the brain at the start of each interval. A run's first images are
// too bright to use, so some may be discarded.
pub data Scanner { interval: Interval = 20, has_drift: Bool = true, discarded: Discarded = 0 }
pub Scanner is Json

pub fn signal_of(event: Event) -> Signal? {
  if event.kind == :rest { none } else { Signal { condition: event.condition, kind: event.kind } }
}

pub fn Scanner.image_count(self, length: Int) -> Int { length.ceil_div(@interval) }

// A short run of slow images may have none left.
pub fn Scanner.kept_count(self, length: Int) -> Int {
  claim result >= 0 and every i: Int {
    if i >= 0 { (i < result) == ((@discarded + i) * @interval < length) }
  }

  max(0, @image_count(length) - @discarded)
}

// The time that the discarded images take, which ends as the first kept image is taken.
pub fn Scanner.blank_start(self) -> ticks.Ticks { @discarded * @interval }

// The shapes that drift can take over the kept images, from the slowest up.
pub fn Scanner.drifts(self, length: Int) -> List<List<F64>> {
  images = @kept_count(length)
  count = if @has_drift { 2 * images * @interval / drift_period } else { 0 }
  List.filled_by(count, i => least_squares.cosine(images, i + 1))
}

// The level of each signal in each kept image.
pub fn Scanner.sample(self, events: [Event], length: Int) -> Map<Signal, List<F64>> {
  // A score is fitted to these levels alone, so a discarded image adds nothing to it.
  claim every signal, levels in result { @are_kept_levels(levels, signal, events, length) }

  var columns = Map<Signal, List<F64>>()
  for i, event in events {
    invariant every signal, levels in columns {
      @are_kept_levels(levels, signal, events[..i], length)
    }

    invariant every earlier in events[..i] {
      if signal_of(earlier) is some(signal) { columns.has(signal) }
    }

    proof level_takes_in(events, i)
    signal = signal_of(event) else continue
    if not columns.has(signal) { columns[signal] = List.filled(@kept_count(length), 0.0) }
    edit column = columns.get(signal) else panic("it was just added")
    prove @are_kept_levels(column, signal, events[..i], length)
    @add_response(edit column, event)
    prove @are_kept_levels(column, signal, events[..i + 1], length)
  }

  columns
}

fn Scanner.add_response(self, edit levels: [F64], event: Event) {
  claim every i, level in levels {
    time = (@discarded + i) * @interval
    identical(
      level,
      if is_felt(event, time) {
        (old levels)[i] + response.level(time - event.start, event.length)
      } else {
        (old levels)[i]
      },
    )
  }

  first = max(0, event.start.ceil_div(@interval) - @discarded)
  end = min(levels.size, (event.end() + response.fade_time).ceil_div(@interval) - @discarded)
  for i in first..end {
    levels[i] += response.level((@discarded + i) * @interval - event.start, event.length)
  }
}

spec fn Scanner.are_kept_levels(
  self,
  levels: [F64],
  signal: Signal,
  events: [Event],
  length: Int,
) -> Bool {
  levels.size == @kept_count(length) and every i, level in levels {
    identical(level, level_at((@discarded + i) * @interval, signal, events))
  }
}

spec fn level_at(time: Int, signal: Signal, events: [Event]) -> F64 {
  events
    .filter(it => signal_of(it) == signal and is_felt(it, time))
    .sum(it => response_at(time, it))
}

spec fn is_felt(event: Event, time: Int) -> Bool {
  0 <= time - event.start < event.length + response.fade_time
}

spec fn response_at(time: Int, event: Event) -> F64 {
  if is_felt(event, time) { response.level(time - event.start, event.length) } else { 0.0 }
}

proof fn level_takes_in(events: [Event], i: Int) {
  require 0 <= i < events.size
  claim every signal: Signal {
    every time: Int {
      before = level_at(time, signal, events[..i])
      is_added = signal_of(events[i]) == signal and is_felt(events[i], time)
      identical(
        level_at(time, signal, events[..i + 1]),
        if is_added { before + response_at(time, events[i]) } else { before },
      )
    }
  }
}
