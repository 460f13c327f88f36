// Whether the sun can be found by its face. This has no say in the light, which only clouds stop.
import ./light { Light }
import ./puff { Puff, Radius }
import ./sheet { Point, Scenery }

// A disc that's all on the face and on the sheet, above any hills, and clear of every cloud.
spec fn is_in_view(
  place: Point,
  radius: Radius,
  sky: [Puff],
  sun: Point,
  scenery: Scenery,
) -> Bool {
  bottom = if scenery == :hills { 2400 } else { 3000 }
  place.squared_distance(sun) < (190 - radius) * (190 - radius)
    and radius <= place.x <= 4800 - radius
    and radius <= place.y <= bottom - radius
    and every one in sky { not one.overlaps(Puff { center: place, radius }) }
}

pub fn is_sun_lost(sky: [Puff], sun: Point, scenery: Scenery) -> Bool {
  claim result or any place: Point { is_in_view(place, 6, sky, sun, scenery) }

  // A disc that's 30 units across holds one of these, wherever its center is.
  claim every place: Point {
    if is_in_view(place, 14, sky, sun, scenery) { not result }
  }

  Light(sky, sun).phase == :hidden
}
