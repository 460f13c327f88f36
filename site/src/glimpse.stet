// Whether the sun can be found by its face. This has no say in the light, which only clouds stop.
import ./light { face_of }
import ./puff { Puff, Radius }
import ./sheet { Point, Scenery }
import ./spots { Grid }

part proofs/glimpse

// The sun is seen if a spot this large shows. That leaves some of it clear of the clouds' outlines.
const grid = Grid { stride: 4, spot_radius: 11, slack: 3 }

// The hills never rise above this.
const skyline = 2400

// A disc that's all on the face and on the sheet, above any hills, and clear of every cloud.
spec fn is_in_view(
  place: Point,
  radius: Radius,
  sky: [Puff],
  sun: Point,
  scenery: Scenery,
) -> Bool {
  bottom = if scenery == :hills { 2400 } else { 3000 }
  place.squared_distance(sun) < (190 - radius) * (190 - radius)
    and radius <= place.x <= 4800 - radius
    and radius <= place.y <= bottom - radius
    and every one in sky { not one.overlaps(Puff { center: place, radius }) }
}

pub fn is_sun_lost(sky: [Puff], sun: Point, scenery: Scenery) -> Bool {
  claim result or any place: Point { is_in_view(place, 6, sky, sun, scenery) }

  // A disc that's 30 units across holds one of these, wherever its center is.
  claim every place: Point {
    if is_in_view(place, 14, sky, sun, scenery) { not result }
  }

  covers = sky.filter(it => it.overlaps(face_of(sun)))
  place = grid.search(face_of(sun), covers, corner: corner_of(scenery)) else return true
  proof spot_is_in_view(place, covers, sky, sun, scenery)
  false
}

// The bottom right of the part of the sheet where the sun can be seen.
fn corner_of(scenery: Scenery) -> Point {
  Point(sheet.width, if scenery == :hills { skyline } else { sheet.height })
}
