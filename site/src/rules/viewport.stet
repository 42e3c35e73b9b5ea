// The stretch of the scan that the timeline shows.
import ./run { RunLength }
import ./ticks

pub const narrowest = 15 * ticks.per_second

pub type Viewport { pub readonly start: ticks.Ticks, pub readonly span: ticks.Ticks }
  claim @span >= narrowest

// The nearest viewport to the one that's wanted, in a scan of this length.
pub fn Viewport.new(start: Int, span: Int, length: RunLength) -> Viewport {
  claim result.end() <= length

  fitting = span.clamp(narrowest, length)
  Viewport { start: start.clamp(0, length - fitting), span: fitting }
}

pub fn Viewport.end(self) -> Int { @start + @span }

pub fn Viewport.has(self, time: Int) -> Bool { @start <= time <= @end() }

// How far across the timeline a time is, where its edges are 0 and 100.
pub fn Viewport.percent(self, time: F64) -> F64 { 100.0 * (time - F64(@start)) / F64(@span) }

// The time that's `x` pixels across a timeline of this width.
pub fn Viewport.time_at(self, x: F64, width: F64) -> Int {
  (F64(@start) + F64(@span) * x / max(width, 1.0)).round()
    .to_int_clamped(-ticks.most, 2 * ticks.most)
}

// Changes the span, and keeps `anchor` at the same place on the screen.
pub fn Viewport.zoomed(self, span: Int, anchor: Int, length: RunLength) -> Viewport {
  fitting = span.clamp(narrowest, length)
  Viewport(anchor - (anchor - @start) * fitting / @span, fitting, length)
}

// Round times to label, of which there are at most nine.
pub fn Viewport.marks(self) -> List<Int> {
  seconds =
    [2, 5, 10, 15, 30, 60, 120].first_where(it => it * ticks.per_second * 8 >= @span) else 300
  step = seconds * ticks.per_second
  first = Int(@start).ceil_div(step)
  List.filled_by(@end().ceil_div(step) - first, i => (first + i) * step)
}

test "a viewport slides and shrinks to stay within the scan" {
  expect Viewport(1900, 600, 2100) == Viewport { start: 1500, span: 600 }
  expect Viewport(-5, 9000, 2100) == Viewport { start: 0, span: 2100 }
}

test "zooming leaves the anchor where it was" {
  expect Viewport(400, 800, 2100).zoomed(400, 600, 2100) == Viewport { start: 500, span: 400 }
}

expect Viewport(130, 600, 2100).marks() == [200, 300, 400, 500, 600, 700]
expect Viewport(400, 800, 2100).time_at(250.0, 1000.0) == 600
