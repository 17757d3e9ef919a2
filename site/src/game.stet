// The game's state, and the loop that moves it on.
import ./rules/shift { Shift }
import ./rules/ticks

// A hidden tab gets no frames, so a longer gap between two only counts as this many milliseconds.
const longest_frame = 250.0

pub var current = Shift(:sunday, Random.below(1_000_000))

// How far the picture is from the last tick to the next, from 0 to 1.
pub var tick_share = 0.0

task run {
  var last_frame = await Window.next_frame()
  loop {
    now = await Window.next_frame()
    @tick_share += min(now - last_frame, longest_frame) * F64(ticks.per_second) / 1000.0
    last_frame = now
    while @tick_share >= 1.0 {
      @tick_share -= 1.0
      @current.idle()
    }
  }
}
