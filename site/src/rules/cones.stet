// The crew's cones. Each one is either on the road or on the truck.
import ./vector { Vector }

pub const supply = 10
pub const radius = 7.0

// Other files can't write these fields, so no move of the player's or a driver's can lose a cone.
pub type Cones { pub readonly on_road: List<Vector>, pub readonly on_truck: Int }
  claim @on_road.size + @on_truck == supply
  claim @on_truck >= 0

pub fn Cones.new() -> Cones {
  claim result.on_road.is_empty()

  Cones { on_road: [], on_truck: supply }
}

// Returns false if the truck is empty.
pub fn Cones.set_out(edit self, spot: Vector) -> Bool {
  claim result == (old @on_truck > 0)
  claim if result { identical(@on_road, old @on_road + [spot]) } else { identical(self, old self) }

  if @on_truck == 0 { return false }
  @on_truck -= 1
  @on_road.push(spot)
  true
}

pub fn Cones.move(edit self, index: Int, spot: Vector) {
  require 0 <= index < @on_road.size
  claim identical(@on_road, (old @on_road).with_item_at(index, spot))

  @on_road[index] = spot
}

pub fn Cones.put_back(edit self, index: Int) {
  require 0 <= index < @on_road.size
  claim @on_truck == old @on_truck + 1
  claim identical(@on_road, (old @on_road).without(index))

  _ = @on_road.remove(index)
  @on_truck += 1
}

// The index of the cone that's nearest to `spot`, if any is within `reach` of it.
pub fn Cones.nearest(self, spot: Vector, reach: F64) -> Int? {
  var nearest: Int? = none, least = reach
  for index, cone in @on_road {
    if cone.distance_to(spot) <= least { (nearest, least) = (index, cone.distance_to(spot)) }
  }

  nearest
}
