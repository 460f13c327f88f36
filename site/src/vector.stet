// Places and directions in fractions of a unit, for the work that needs angles.
import ./sheet { Point, Scenery }

pub data Vector { x: F64, y: F64 }

pub fn Vector.new(x: F64, y: F64) -> Vector { Vector { x, y } }
pub fn Vector.at(point: Point) -> Vector { Vector(F64(point.x), F64(point.y)) }

pub fn Vector.polar(angle: F64, length: F64) -> Vector {
  Vector(angle.cos() * length, angle.sin() * length)
}

pub fn Vector.plus(self, other: Vector) -> Vector { Vector(@x + other.x, @y + other.y) }
pub fn Vector.minus(self, other: Vector) -> Vector { Vector(@x - other.x, @y - other.y) }
pub fn Vector.times(self, factor: F64) -> Vector { Vector(@x * factor, @y * factor) }
pub fn Vector.length(self) -> F64 { (@x * @x + @y * @y).sqrt() }
pub fn Vector.distance(self, other: Vector) -> F64 { @minus(other).length() }
pub fn Vector.angle_to(self, other: Vector) -> F64 { (other.y - @y).atan2(other.x - @x) }

// The place that's this share of the way to the other.
pub fn Vector.toward(self, other: Vector, share: F64) -> Vector {
  @plus(other.minus(self).times(share))
}

pub fn Vector.rounded(self) -> Point { Point(whole(@x), whole(@y)) }

pub fn Vector.nearest_in_sky(self, scenery: Scenery) -> Point {
  sheet.nearest_in_sky(whole(@x), whole(@y), scenery)
}

pub fn whole(number: F64) -> Int { number.round().to_int() else panic("a length is finite") }

pub fn average(places: [Vector]) -> Vector {
  require not places.is_empty()

  Vector(places.sum(place => place.x), places.sum(place => place.y)).times(1.0 / F64(places.size))
}
