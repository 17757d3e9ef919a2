// The traffic lights. The avenue and the street take turns, and one arm of each gets its green a
// little sooner, which is when it can turn left.
import ./roads { Arm }
import ./ticks

pub type Light = red | amber | green | green_with_left_turn

const turn_seconds = 12

table light_during(second: Int, is_favored: Bool) -> Light {
  0..=2 | true => :green_with_left_turn
  3     | true => :green
  4..=9 | _    => :green
  10    | _    => :amber
  _     | _    => :red
}

pub fn light(arm: Arm, now: u32) -> Light {
  seconds = Int(now) / ticks.per_second
  favored = Arm.all[seconds / turn_seconds % 4]
  if arm.is_avenue() != favored.is_avenue() { return :red }
  light_during(seconds % turn_seconds, arm == favored)
}

pub proof fn lights_never_conflict(arm: Arm, other: Arm, now: u32) {
  claim if arm.is_avenue() != other.is_avenue() {
    light(arm, now) == :red or light(other, now) == :red
  }

  claim if light(arm, now) == :green_with_left_turn and other != arm { light(other, now) == :red }
}

expect Arm.all.map(arm => light(arm, 5 * 30)) == [:green, :red, :green, :red]
expect Arm.all.map(arm => light(arm, 13 * 30)) == [:red, :green_with_left_turn, :red, :red]
