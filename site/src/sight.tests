import random
import ./samples { clearance, strewn }
import ./sheet { Point }
import ./sunlight

// A place is inside if a ray from it, straight to the right, crosses an odd number of sides.
fn encloses(corners: [Vector], place: Vector) -> Bool {
  var is_inside = false
  for i, from in corners {
    to = corners[(i + 1) % corners.size]
    if (from.y > place.y) == (to.y > place.y) { continue }
    if from.toward(to, (place.y - from.y) / (to.y - from.y)).x > place.x {
      is_inside = not is_inside
    }
  }

  is_inside
}

test "open sky is inside the shape just when it has a clear line to the source" (seed: Int) {
  var rng = random.new(seed)
  source = Point(rng.between(1000, 3800), rng.between(500, 1900))
  sky = strewn(seed, 20).filter(it => not it.contains(source))
  corners = around(Vector.at(source), sky)
  slimmer = sky.map(it => Puff { ..it, radius: it.radius - 1 })
  for _ in 0..200 {
    place = Point(rng.between(0, sheet.width), rng.between(0, sheet.height))
    if clearance(Vector.at(place), sky) < 1.0 { continue }
    is_inside = encloses(corners, Vector.at(place))
    expect sunlight.is_lit(place, source, if is_inside { slimmer } else { sky }) == is_inside
  }
}

test "a source on a puff's very rim lights half of the sky, out to the sheet's corners" {
  corners = around(Vector(400.0, 100.0), [Puff(100, 100, 300)])
  expect [Vector(4800.0, 3000.0), Vector(410.0, 3000.0)].all(it => encloses(corners, it))
  expect not encloses(corners, Vector(390.0, 3000.0))
}
