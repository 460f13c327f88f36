// Searches the sun's face for a spot that no cloud is over. light.stet asks whether any light gets
// through, and glimpse.stet whether the sun can be seen, and each has a grid of its own.
import ./puff { Puff }
import ./sheet { Coordinate, Point }

part proofs/spots

// A search tries spots of this radius, `stride` apart. Any place is less than `slack` from the
// nearest of them, so a disc that's larger by that much can't be missed.
pub data Grid { stride: u8, spot_radius: u8, slack: u8 }
  where stride > 0
    and spot_radius > 0
    and 2 * Int(stride / 2) * Int(stride / 2) < Int(slack) * Int(slack)

// The disc is all on the face and clear of the covers. If there's a `corner`, it also lies between
// that and the sheet's top left. The proof's file spells this out.
pub spec fn is_bare(place: Point, radius: Int, face: Puff, covers: [Puff], corner: Point?) -> Bool {
  is_bare_at(place.x, place.y, radius, face, covers, corner)
}

// Returns the first spot's center, going row by row.
pub fn Grid.search(self, face: Puff, covers: [Puff], corner: Point? = none) -> Point? {
  proved require face.radius > Int(@spot_radius) + @slack
  claim if result is some(place) { is_bare(place, @spot_radius, face, covers, corner) }
  claim every place: Point {
    if is_bare(place, @spot_radius + @slack, face, covers, corner) { result is not none }
  }

  most = face.radius / @stride
  for row in -most..=most {
    invariant every above in -most..row {
      every column in -most..=most { not @is_spot(column, above, face, covers, corner) }
    }

    for column in -most..=most {
      invariant every left in -most..column { not @is_spot(left, row, face, covers, corner) }

      x: Coordinate = face.center.x + column * @stride
      y: Coordinate = face.center.y + row * @stride
      if is_nearer(x, y, face.center, face.radius - @spot_radius)
          and @fits(x, y, corner)
          and @shows(x, y, covers) {
        return Point(x, y)
      }
    }
  }

  prove every place: Point {
    not is_bare(place, @spot_radius + @slack, face, covers, corner)
  } by {
    if is_bare(place, @spot_radius + @slack, face, covers, corner) {
      disc_holds_a_spot(self, place, face, covers, corner)
    }
  }

  none
}

// No cloud is over the spot at this place. Making a Point for each of thousands would be slower.
pub fn Grid.shows(self, x: Coordinate, y: Coordinate, covers: [Puff]) -> Bool {
  for one in covers {
    if is_nearer(x, y, one.center, one.radius + @spot_radius) { return false }
  }

  true
}

fn Grid.fits(self, x: Coordinate, y: Coordinate, corner: Point?) -> Bool {
  far = corner else return true
  @spot_radius <= x <= far.x - @spot_radius and @spot_radius <= y <= far.y - @spot_radius
}

// With these bounds, the sums need no guard against overflow.
type Reach = Int where 0 <= it <= 2 * puff.max_radius

fn is_nearer(x: Coordinate, y: Coordinate, to: Point, than: Reach) -> Bool {
  (x - to.x) * (x - to.x) + (y - to.y) * (y - to.y) < than * than
}
