// Whether the sun can be found by its face. This has no say in the light, which only clouds stop.
import ./light { face_of, face_radius }
import ./puff { Puff, Radius }
import ./sheet { Point, Scenery }

part proofs/glimpse

// The sun is seen if a spot this large shows. That leaves some of it clear of the clouds' outlines.
const spot_radius = 11

// The face is searched at places this far apart.
const stride = 4

// The hills never rise above this.
const skyline = 2400

// A disc that's all on the face and on the sheet, above any hills, and clear of every cloud.
spec fn is_in_view(
  place: Point,
  radius: Radius,
  sky: [Puff],
  sun: Point,
  scenery: Scenery,
) -> Bool {
  bottom = if scenery == :hills { 2400 } else { 3000 }
  place.squared_distance(sun) < (190 - radius) * (190 - radius)
    and radius <= place.x <= 4800 - radius
    and radius <= place.y <= bottom - radius
    and every one in sky { not one.overlaps(Puff { center: place, radius }) }
}

pub fn is_sun_lost(sky: [Puff], sun: Point, scenery: Scenery) -> Bool {
  claim result or any place: Point { is_in_view(place, 6, sky, sun, scenery) }

  // A disc that's 30 units across holds one of these, wherever its center is.
  claim every place: Point {
    if is_in_view(place, 14, sky, sun, scenery) { not result }
  }

  covers = sky.filter(it => it.overlaps(face_of(sun)))
  most = face_radius / stride
  for row in -most..=most {
    invariant every above in -most..row {
      every column in -most..=most { not is_spot(column, above, covers, sun, scenery) }
    }

    for column in -most..=most {
      invariant every left in -most..column { not is_spot(left, row, covers, sun, scenery) }

      place = Point(sun.x + column * stride, sun.y + row * stride)
      if shows(place, covers, sun, scenery) {
        proof spot_is_in_view(place, covers, sky, sun, scenery)
        return false
      }
    }
  }

  prove every place: Point { not is_in_view(place, 14, sky, sun, scenery) } by {
    if is_in_view(place, 14, sky, sun, scenery) {
      view_holds_a_spot(place, covers, sky, sun, scenery)
    }
  }

  true
}

fn shows(place: Point, covers: [Puff], sun: Point, scenery: Scenery) -> Bool {
  spot = Puff { center: place, radius: spot_radius }
  bottom = if scenery == :hills { skyline } else { sheet.height }
  Puff { center: sun, radius: face_radius - spot_radius }.contains(place)
    and spot_radius <= place.x <= sheet.width - spot_radius
    and spot_radius <= place.y <= bottom - spot_radius
    and not covers.any(it => it.overlaps(spot))
}
