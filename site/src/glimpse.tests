import random
import ./samples { clearance, mound, ring_of }
import ./vector { Vector }

// The width of the largest disc of face that can be seen, less up to 3 units.
fn widest_view(sky: [Puff], sun: Point, bottom: F64) -> F64 {
  var most = -1000.0
  for y in -190..=190 by 2 {
    for x in -190..=190 by 2 {
      place = Vector(F64(sun.x + x), F64(sun.y + y))
      to_edge = min(min(place.x, 4800.0 - place.x), min(place.y, bottom - place.y))
      room = min(190.0 - place.distance(Vector.at(sun)), to_edge)
      if room > most { most = max(most, min(room, clearance(place, sky))) }
    }
  }

  2.0 * most
}

test "by any edge or corner, the sun is lost just when next to none of its face is seen" (
  seed: Int,
) {
  var rng = random.new(seed)
  (scenery, bottom) = [(Scenery.hills, 2400.0), (Scenery.artwork, 3000.0)][rng.below(2)]
  x = [100, 2400, 4700][rng.below(3)] + rng.between(-80, 80)
  y = [100, 1400, scenery.lowest][rng.below(3)] + rng.between(-80, 80)
  sun = sheet.nearest_in_sky(x, y, scenery)
  sky = List.filled_by(rng.between(1, 6), _ => Puff {
    center: sheet.nearest_in_sky(x + rng.between(-250, 250), y + rng.between(-250, 250), scenery),
    radius: rng.between(150, 330),
  })

  width = widest_view(sky, sun, bottom)
  if width < 12.0 { expect is_sun_lost(sky, sun, scenery) }
  if width >= 27.0 { expect not is_sun_lost(sky, sun, scenery) }
}

test "a sliver or a hole of 30 units can be seen on any side, and one of 11 can't" {
  angle = F64(7 * each(0..52)).to_radians()
  middle = Point(2400, 1200)
  expect not is_sun_lost([mound], mound.rim(angle, outset: 30.0 - 190.0).rounded(), :hills)
  expect is_sun_lost([mound], mound.rim(angle, outset: 11.0 - 190.0).rounded(), :hills)

  sun = Vector.at(middle).plus(Vector.polar(angle, each(0.0, 61.0, 170.0))).rounded()
  expect not is_sun_lost(ring_of(12, middle, 415.0, 400), sun, :hills)
  expect is_sun_lost(ring_of(12, middle, 405.0, 400), sun, :hills)
}

// A hidden sun's hint says that nothing is sewn, and it's given only with the ring.
test "a hidden sun is always lost, and a clear one never" (seed: Int, place: Point) {
  scenery = each(Scenery.all)
  expect not is_sun_lost([], sheet.nearest_in_sky(place.x, place.y, scenery), scenery)
  (sky, sun) = (samples.strewn(seed, 70), Point(2400, 1200))
  if light.Light(sky, sun).phase == :hidden { expect is_sun_lost(sky, sun, scenery) }
}
