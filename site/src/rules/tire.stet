// A tire is a rubber stamp. Each spot of its tread lifts the wet paint that it touches, and prints
// a little of it every time that it comes round again.
import ./grid { Cell }
import ./pavement { Layer, Pavement, pigment_count }
import ./vector { Vector }

const circumference = 44
const widest = 6
const spot_count = circumference * widest

// The most paint of one color that a spot can hold.
const capacity = 120

// A spot prints one part in this many of what it holds.
const fade = 6

pub type TireWidth = Int where 1 <= it <= widest
type Spot = Int where 0 <= it < spot_count

// The paint of one color that's on a tire.
type Film { spots: [u8; spot_count] = [0; spot_count], picked_up: Int = 0, printed: Int = 0 }
  claim @picked_up == @printed + @spots.sum(load => Int(load))
  claim 0 <= @printed <= @picked_up

spec fn Film.carried(self) -> Int { @picked_up - @printed }

// Presses one spot of the tread on one cell of the road.
fn Film.press(edit self, spot: Spot, edit layer: Layer, cell: Cell, now: u32) {
  claim @picked_up == old @picked_up
    or (@picked_up > old @picked_up and old layer.is_wet(cell, now))
  claim 0 <= @printed - old @printed <= old @spots[spot]
  claim layer.depth(cell) + @carried() == old layer.depth(cell) + old @carried()
  claim layer.total() + @carried() == old layer.total() + old @carried()
  claim every other: Cell {
    other == cell or layer.depth(other) == (old layer).depth(other)
  }

  (load, depth) = (Int(@spots[spot]), Int(layer.depth(cell)))
  if load == 0 and depth == 0 { return }
  if layer.is_wet(cell, now) {
    amount = min(depth / 2, max(capacity - load, 0))
    layer.set_depth(cell, u8(depth - amount))
    @spots[spot] = u8(load + amount)
    @picked_up += amount
  } else if load > 0 {
    amount = min(load.ceil_div(fade), 255 - depth)
    layer.set_depth(cell, u8(depth + amount))
    @spots[spot] = u8(load - amount)
    @printed += amount
  }
}

pub type Tire {
  width: TireWidth,
  films: [Film; pigment_count],
  // The middle of the row of the tread that touched the road last, and which row that was.
  contact: Vector,
  row: Int = 0,
}

pub spec fn Tire.picked_up(self, pigment: Int) -> Int { @films[pigment].picked_up }
pub spec fn Tire.printed(self, pigment: Int) -> Int { @films[pigment].printed }

// The paint of one color that these tires have picked up, and not yet printed.
pub spec fn paint_on(tires: [Tire], pigment: Int) -> Int {
  require 0 <= pigment < pigment_count
  claim result >= 0

  tires.sum(one => one.picked_up(pigment) - one.printed(pigment))
}

pub fn Tire.new(width: TireWidth, contact: Vector) -> Tire {
  claim every pigment in 0..pigment_count { result.picked_up(pigment) == 0 }

  Tire { width, contact, films: [Film {}, Film {}, Film {}, Film {}] }
}

pub fn Tire.has_touched_wet_paint(self) -> Bool { @films.any(film => film.picked_up > 0) }

// Rolls in a straight line to within a pixel of `goal`, one row of the tread at a time.
pub fn Tire.roll(edit self, goal: Vector, edit road: Pavement, now: u32) {
  // In each color, the road gains just what the tire prints, and loses just what it picks up.
  claim every pigment in 0..pigment_count {
    paint_between(self, road, pigment) == paint_between(old self, old road, pigment)
  }

  forward = (goal - @contact).unit()
  for _ in 0..@contact.distance_to(goal).floor().to_int_clamped(0, grid.width) {
    @contact += forward
    @row = (@row + 1) % circumference
    for rib in 0..@width {
      across = F64(rib) - F64(@width - 1) / 2.0
      cell = grid.cell_at(@contact + forward.right() * across) else continue
      @press(@row * widest + rib, edit road, cell, now)
    }
  }
}

fn Tire.press(edit self, spot: Spot, edit road: Pavement, cell: Cell, now: u32) {
  claim every pigment in 0..pigment_count {
    paint_between(self, road, pigment) == paint_between(old self, old road, pigment)
  }

  for pigment in 0..pigment_count {
    @films[pigment].press(spot, edit road.layers[pigment], cell, now)
  }
}

// All the paint of one color that's on the road or on this tire.
pub spec fn paint_between(tire: Tire, road: Pavement, pigment: Int) -> Int {
  road.layers[pigment].total() + tire.picked_up(pigment) - tire.printed(pigment)
}
