// What the analysis looks for in the scan. Each condition has one signal for its pictures and
// another for its cues. A rest has none, since it's the baseline that they're measured from.
import json { Json }
import ./least_squares
import ./response
import ./ticks
import ./trial { ConditionId, Event, Kind }

// Anything slower than this is taken for the scanner's drift. It's SPM's usual cutoff.
pub const drift_period = 128 * ticks.per_second

pub data Signal { condition: ConditionId, kind: Kind }
pub Signal is Json

pub const shortest_interval = 5
pub const longest_interval = 50

pub type Interval = Int
  where shortest_interval <= it <= longest_interval, "must be from 0.5 to 5 seconds"

pub const most_discarded = 20

pub type Discarded = Int where 0 <= it <= most_discarded, "must be from 0 to 20"

// The scanner takes an image of the brain at the start of each interval. A run's first images are
// too bright to use, so some may be discarded.
pub data Scanner { interval: Interval = 20, has_drift: Bool = true, discarded: Discarded = 0 }
pub Scanner is Json

pub fn signal_of(event: Event) -> Signal? {
  if event.kind == :rest { none } else { Signal { condition: event.condition, kind: event.kind } }
}

pub fn Scanner.image_count(self, length: Int) -> Int { length.ceil_div(@interval) }

// A short run of slow images may have none left.
pub fn Scanner.kept_count(self, length: Int) -> Int { max(0, @image_count(length) - @discarded) }

// When the first kept image is taken.
pub fn Scanner.first_kept_time(self) -> ticks.Ticks { @discarded * @interval }

// The shapes that drift can take over the kept images, from the slowest up.
pub fn Scanner.drifts(self, length: Int) -> List<List<F64>> {
  images = @kept_count(length)
  count = if @has_drift { 2 * images * @interval / drift_period } else { 0 }
  List.filled_by(count, i => least_squares.cosine(images, i + 1))
}

// The level of each signal in each kept image.
pub fn Scanner.sample(self, events: [Event], length: Int) -> Map<Signal, List<F64>> {
  images = @image_count(length)
  var columns = Map<Signal, List<F64>>()
  for event in events {
    signal = signal_of(event) else continue
    if not columns.has(signal) { columns[signal] = List.filled(@kept_count(length), 0.0) }
    edit column = columns.get(signal) else panic("it was just added")
    last = min(images, (event.end() + response.fade_time).ceil_div(@interval))
    for image in max(@discarded, event.start.ceil_div(@interval))..last {
      column[image - @discarded] += response.level(image * @interval - event.start, event.length)
    }
  }

  columns
}
