import ./samples { clearance, strewn, wreath }
import ./vector { Vector }

fn stitch_counts(sky: [Puff], sun: Point) -> List<Int> {
  compose(sky, sun).map(cloud => cloud.stitches.size)
}

// This rim has room for 30 stitches, one to each 12 degrees. A sun that's two radii from its center
// lights 60 degrees to either side, which holds five whole stitches.
const ball = Puff(2000, 1000, 200)

test "only the side that faces the sun is sewn" {
  [cloud] = compose([ball], Point(2400, 1000)) else panic("one cloud")
  expect cloud.stitches.size == 10
  expect cloud.stitches.all(stitch => stitch.from.x > 2100 and stitch.to.x > 2100)
}

test "a lining runs from its upper end to its lower, whichever side the sun is on" {
  [cloud] = compose([ball], Point(each(1600, 2400), 1000)) else panic("one cloud")
  heights = cloud.stitches.map(stitch => stitch.from.y)
  expect heights.size == 10 and heights == heights.sorted()
}

test "a cloud in another's shadow has no lining" {
  sky: List<Puff> = [ball, Puff(1000, 1000, 200)]
  expect stitch_counts(sky, Point(2400, 1000)) == [10, 0]
  expect stitch_counts(sky, Point(600, 1000)) == [0, 10]
}

test "a sun behind a cloud sews nothing anywhere" {
  expect stitch_counts([ball, Puff(1000, 1000, 200)], Point(1900, 1000)) == [0, 0]
}

test "a sun in a hole has that hole sewn all round, and none of the outside" {
  sun = Point(2400, 1200)
  [cloud] = compose(wreath, sun) else panic("one cloud")
  expect cloud.chains.map(chain => chain.is_hole()).sorted() == [false, true]
  expect cloud.stitches.all(stitch => stitch.from.squared_distance(sun) < 330 * 330)

  // A side's arc is 464 long, which holds eleven stitches, and a corner's 71 holds two.
  counts =
    wreath.map(puff => cloud.stitches.count(it => clearance(Vector.at(it.from), [puff]) < 2.0))
  expect counts == [2, 11, 2, 11, 2, 11, 2, 11]
}

// This walks to the sun in strides that are too short to cross into a puff.
fn can_walk_to(sun: Vector, from: Vector, sky: [Puff]) -> Bool {
  var place = from
  while place.distance(sun) > 2.0 {
    room = clearance(place, sky)
    if room < -1e-6 { return false }
    place = place.toward(sun, min(max(room, 2.0) / place.distance(sun), 1.0))
  }

  true
}

test "every stitch is on its cloud's edge, with open sky all the way to the sun" (
  seed: Int,
  sun: Point,
) {
  sky = strewn(seed, 16)
  for cloud in compose(sky, sun) {
    for stitch in cloud.stitches {
      for hole in [Vector.at(stitch.from), Vector.at(stitch.to)] {
        expect 0.0 <= clearance(hole, cloud.puffs) < 2.0
        expect can_walk_to(Vector.at(sun), hole, sky)
      }
    }
  }
}
