// What drivers have to say, and the cones that they throw.
import browser
import math { pi }
import ../rules/shift { Shift }
import ../rules/vector { Vector }
import ./equipment
import ./shapes { Pen, caption, disc, slab }

const flight_time = 24

// A thrown cone counts as on the truck at once, and is only drawn on its way there.
pub data Flight { from: Vector, thrown_at: u32 }

pub fn Flight.has_landed(self, now: u32) -> Bool { now >= @thrown_at + flight_time }

pub fn flying_cone(pen: Pen, flight: Flight, to: Vector, time: F64) {
  share = (time - F64(flight.thrown_at)) / F64(flight_time)
  height = (share * pi).sin()
  at = flight.from.blend(to, share) - Vector(0.0, 70.0 * height)
  shapes.placed(pen, at, Vector(1.0, 0.0).turned(4.0 * pi * share), () => {
    equipment.cone(pen, Vector {}, size: 1.0 + height)
  })
}

pub fn remarks(pen: Pen, shown: Shift, share: F64) {
  for index, own in shown.traffic.street.vehicles {
    mind = shown.traffic.drivers[index]
    at = own.last_body.center.blend(own.pose.body.center, share)
    if shown.traffic.is_honking(index, shown.now) {
      bubble(pen, "HONK!", "#ffc824", at + Vector(F64(mind.waited % 2), 0.0))
    } else if shown.is_misled(index) {
      bubble(pen, "?", "#ffffff", at)
    }
  }
}

fn bubble(pen: Pen, words: Str, color: Str, at: Vector) {
  width = 10.0 + 8.0 * F64(words.size)
  disc(pen, color, at.x + 3.0, at.y - 8.0, 2.0)
  slab(pen, color, at.x, at.y - 29.0, width, 18.0, radius: 9.0)
  caption(pen, "#1b1d23", words, at + Vector(width / 2.0, -20.0), 11)
}
