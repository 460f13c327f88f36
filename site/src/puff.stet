// A puff is one of the discs that clouds are made of.
import json { Json }
import ./sheet { Coordinate, Point, Scenery }
import ./vector { Vector }

part proofs/puff

pub const max_radius = 400

pub type Radius = Int where 1 <= it <= max_radius
pub data Puff is Json { center: Point, radius: Radius }

pub fn Puff.new(x: Coordinate, y: Coordinate, radius: Radius) -> Puff {
  Puff { center: Point(x, y), radius }
}

// Two puffs that only touch at a point don't overlap.
pub fn Puff.overlaps(self, other: Puff) -> Bool {
  reach = @radius + other.radius
  @center.squared_distance(other.center) < reach * reach
}

// The claims about clouds share `overlaps` with the code, so this holds it to what it means.
pub proof fn overlap_is_a_shared_place(one: Puff, other: Puff) {
  claim one.overlaps(other) == any place: Place { place.is_inside(one) and place.is_inside(other) }

  if one.overlaps(other) { share_a_place_between(one, other) }
  prove every place: Place {
    if place.is_inside(one) and place.is_inside(other) { one.overlaps(other) }
  } by {
    overlap_at(place, one, other)
  }
}

// The place at (x / scale, y / scale), which may lie between the sheet's whole units.
spec data Place { x: Int, y: Int, scale: Int }

spec fn Place.is_inside(self, disc: Puff) -> Bool {
  (across, down) = (@x - disc.center.x * @scale, @y - disc.center.y * @scale)
  @scale > 0 and across * across + down * down < disc.radius * @scale * disc.radius * @scale
}

pub fn Puff.contains(self, point: Point) -> Bool {
  @center.squared_distance(point) < @radius * @radius
}

pub fn Puff.middle(self) -> Vector { Vector.at(@center) }

// The place on the rim at this angle, or a little way outside it.
pub fn Puff.rim(self, angle: F64, outset: F64 = 0.0) -> Vector {
  @middle().plus(Vector.polar(angle, F64(@radius) + outset))
}

pub fn middle_of(puffs: [Puff]) -> Vector { vector.average(puffs.map(it => it.middle())) }

// Every puff has kept its size, and has moved just as the first one has.
pub spec fn has_same_shape(before: [Puff], after: [Puff]) -> Bool {
  after.size == before.size and every i in 0..before.size {
    after[i].radius == before[i].radius
      and after[i].center.x - before[i].center.x == after[0].center.x - before[0].center.x
      and after[i].center.y - before[i].center.y == after[0].center.y - before[0].center.y
  }
}

// Moves the puffs together, as far as they can go with all of them still in the sky.
pub fn shifted(puffs: [Puff], by: Vector, scenery: Scenery) -> List<Puff> {
  claim result.size == puffs.size
  claim every moved in result { moved.center.is_in_sky(scenery) }
  claim if puffs.all(it => it.center.is_in_sky(scenery)) { has_same_shape(puffs, result) }

  var x = vector.whole(by.x), y = vector.whole(by.y)
  for i, one in puffs {
    invariant if puffs.all(it => it.center.is_in_sky(scenery)) {
      every earlier in puffs[..i] {
        sheet.margin <= earlier.center.x + x <= sheet.width - sheet.margin
          and sheet.margin <= earlier.center.y + y <= scenery.lowest
      }
    }

    x = x.clamp(sheet.margin - one.center.x, sheet.width - sheet.margin - one.center.x)
    y = y.clamp(sheet.margin - one.center.y, scenery.lowest - one.center.y)
  }

  puffs.map(it => Puff {
    ..it,
    center: sheet.nearest_in_sky(it.center.x + x, it.center.y + y, scenery),
  })
}
