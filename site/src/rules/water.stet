// A shift's water for scrubbing. Each load is left, set aside for a square, or used.

pub const supply = 12

// Other files can't write these fields, so no order or calling off can lose a load or make one.
pub type Water { pub readonly left: Int, pub readonly set_aside: Int, pub readonly used: Int }
  claim @left + @set_aside + @used == 12
  claim @left >= 0 and @set_aside >= 0 and @used >= 0

pub fn Water.new() -> Water { Water { left: supply, set_aside: 0, used: 0 } }

pub fn Water.set_one_aside(edit self) {
  proved require @left > 0

  @left -= 1
  @set_aside += 1
}

pub fn Water.use_one(edit self) {
  proved require @set_aside > 0

  @set_aside -= 1
  @used += 1
}

pub fn Water.put_back(edit self, loads: Int) {
  proved require 0 <= loads <= @set_aside

  @set_aside -= loads
  @left += loads
}
