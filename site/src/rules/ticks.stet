// The rules count time in whole ticks, so the same cues always give the same performance.

pub const ticks_per_second = 20

// Writes a time as minutes and seconds, rounded down.
pub fn clock_text(ticks: Int) -> Text {
  seconds = ticks / ticks_per_second
  "{seconds / 60}:{(seconds % 60).zero_pad(2)}"
}

// Rounds up to a tenth of a second, so that the shortest hole doesn't read as nothing.
pub fn seconds_text(ticks: Int) -> Text {
  tenths = (ticks * 10).ceil_div(ticks_per_second)
  "{tenths / 10}.{tenths % 10} s"
}

expect clock_text(19) == "0:00" and clock_text(1300) == "1:05"
expect seconds_text(0) == "0.0 s" and seconds_text(1) == "0.1 s" and seconds_text(50) == "2.5 s"
