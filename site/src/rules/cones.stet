// The crew's cones. Each one is either on the road or on the truck. One that's on the road is known
// by its place, since the street lets no two stand on the same spot.
import ./vector { Vector }

pub const supply = 10
pub const radius = 7.0

// Other files can't write these fields, so no move of the player's or a driver's can lose a cone.
pub type Cones { pub readonly on_road: List<Vector>, pub readonly on_truck: Int }
  claim @on_road.size + @on_truck == supply
  claim @on_truck >= 0

pub fn Cones.new() -> Cones {
  claim result.on_road.is_empty()

  Cones { on_road: [], on_truck: supply }
}

// Returns false if the truck is empty.
pub fn Cones.set_out(edit self, spot: Vector) -> Bool {
  claim result == (old @on_truck > 0)
  claim if result { identical(@on_road, old @on_road + [spot]) } else { identical(self, old self) }

  if @on_truck == 0 { return false }
  @on_truck -= 1
  @on_road.push(spot)
  true
}

// Whether a cone stands at just this place. One that did may have been thrown back since.
pub fn Cones.has(self, cone: Vector?) -> Bool { cone is some(place) and @on_road.has(place) }

pub fn Cones.move(edit self, cone: Vector, spot: Vector) {
  require @has(cone)
  claim (old @on_road).find(cone) is some(index)
    and identical(@on_road, (old @on_road).with_item_at(index, spot))

  index = @on_road.find(cone) else panic("it's on the road")
  @on_road[index] = spot
}

// Returns false if no cone stands there.
pub fn Cones.put_back(edit self, cone: Vector) -> Bool {
  claim result == (old self).has(cone)
  claim if (old @on_road).find(cone) is some(index) {
    @on_truck == old @on_truck + 1 and identical(@on_road, (old @on_road).without(index))
  } else {
    identical(self, old self)
  }

  index = @on_road.find(cone) else return false
  _ = @on_road.remove(index)
  @on_truck += 1
  true
}

// The cone that's nearest to `spot`, if any is within `reach` of it.
pub fn Cones.nearest(self, spot: Vector, reach: F64) -> Vector? {
  var nearest: Vector? = none, least = reach
  for cone in @on_road {
    if cone.distance_to(spot) <= least { (nearest, least) = (cone, cone.distance_to(spot)) }
  }

  nearest
}
