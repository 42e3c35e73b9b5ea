// Times are whole tenths of a second, so that adding them up never rounds.

pub const per_second = 10

// The longest scan is half an hour.
pub const most = 30 * 60 * per_second

pub type Ticks = Int where 0 <= it <= most, "must be from 0 to 30 minutes"

// A time as a person types it.
pub type Seconds = Decimal(1)

// Gives "12.5" or "12.0".
pub fn decimal(time: Int) -> Text { "{Seconds.units(time)}" }

// Gives "12.5 s" or "12 s".
pub fn label(time: Int) -> Text {
  if time % per_second == 0 { "{time / per_second} s" } else { "{decimal(time)} s" }
}

// Gives minutes and whole seconds, such as "3:05".
pub fn clock(time: Int) -> Text {
  seconds = time / per_second
  "{seconds / 60}:{(seconds % 60).zero_pad(2)}"
}

expect [decimal(0), decimal(125), decimal(120), decimal(-5)] == ["0.0", "12.5", "12.0", "-0.5"]
expect [label(5), label(120)] == ["0.5 s", "12 s"]
expect [clock(0), clock(599), clock(1850)] == ["0:00", "0:59", "3:05"]
