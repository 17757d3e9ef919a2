// The game's time passes in whole ticks, so the same moves always give the same shift.

pub const per_second = 30

// Whole seconds, rounded up, so that a countdown only shows 0 once it's over.
pub fn to_seconds(ticks: Int) -> Int { ticks.ceil_div(per_second) }

// A time as a clock shows it, such as "2:05".
pub fn clock_text(ticks: Int) -> Text {
  seconds = to_seconds(ticks)
  "{seconds / 60}:{(seconds % 60).zero_pad(2)}"
}

expect clock_text(0) == "0:00" and clock_text(1) == "0:01" and clock_text(125 * 30) == "2:05"
