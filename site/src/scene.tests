import math { tau }
import random
import ./samples { clearance, mound, ring_of, strewn, wreath }
import ./vector { Vector }

fn stitch_counts(sky: [Puff], sun: Point) -> List<Int> {
  compose(sky, sun).map(cloud => cloud.stitches.size)
}

// This rim has room for 30 stitches, one to each 12 degrees. A sun that's two radii from its center
// lights 60 degrees to either side, which holds five whole stitches.
const ball = Puff(2000, 1000, 200)

test "only the side that faces the sun is sewn" {
  [cloud] = compose([ball], Point(2400, 1000)) else panic("one cloud")
  expect cloud.stitches.size == 10
  expect cloud.stitches.all(stitch => stitch.from.x > 2100 and stitch.to.x > 2100)
}

test "a lining runs from its upper end to its lower, whichever side the sun is on" {
  [cloud] = compose([ball], Point(each(1600, 2400), 1000)) else panic("one cloud")
  heights = cloud.stitches.map(stitch => stitch.from.y)
  expect heights.size == 10 and heights == heights.sorted()
}

test "a cloud in another's shadow has no lining" {
  sky: List<Puff> = [ball, Puff(1000, 1000, 200)]
  expect stitch_counts(sky, Point(2400, 1000)) == [10, 0]
  expect stitch_counts(sky, Point(600, 1000)) == [0, 10]
}

test "a hidden sun sews nothing anywhere" {
  expect stitch_counts([ball, Puff(1000, 1000, 200)], Point(1995, 1000)) == [0, 0]
}

test "a sun in a hole has that hole sewn all round, and none of the outside" {
  sun = Point(2400, 1200)
  [cloud] = compose(wreath, sun) else panic("one cloud")
  expect cloud.chains.map(chain => chain.is_hole()).sorted() == [false, true]
  expect cloud.stitches.all(stitch => stitch.from.squared_distance(sun) < 330 * 330)

  // A side's arc is 464 long, which holds eleven stitches, and a corner's 71 holds two.
  counts =
    wreath.map(puff => cloud.stitches.count(it => clearance(Vector.at(it.from), [puff]) < 2.0))
  expect counts == [2, 11, 2, 11, 2, 11, 2, 11]
}

test "no stitch is sewn across a shadow that's narrower than itself" {
  sun = Point(4000, 1200)
  unshaded = compose([ball], sun)[0].stitches
  expect unshaded.count(it => it.from == Point(2201, 1004)) == 1
  shaded = compose([ball, Puff(2260, 1026, each(1, 8))], sun)[0].stitches
  expect shaded == unshaded.filter(it => it.from != Point(2201, 1004))
}

test "a speck's one stitch would go round its dark side, so it has none" {
  expect stitch_counts([Puff(2000, 1000, 8)], Point(4000, 1000)) == [0]
}

// This walks to the sun in strides that are too short to cross into a puff.
fn can_walk_to(sun: Vector, from: Vector, sky: [Puff]) -> Bool {
  var place = from
  while place.distance(sun) > 2.0 {
    room = clearance(place, sky)
    if room < -1e-6 { return false }
    place = place.toward(sun, min(max(room, 2.0) / place.distance(sun), 1.0))
  }

  true
}

// The light of a clear face comes from its center, and that of any other from somewhere on it.
fn sees_sun(from: Vector, sun: Point, sky: [Puff], obstacles: [Puff]) -> Bool {
  center = Vector.at(sun)
  if clearance(center, sky) >= 190.0 { return can_walk_to(center, from, obstacles) }
  places = [from] + Light(sky, sun).sources.map(Vector.at)
  places.any(it => it.distance(center) < 190.0 and can_walk_to(it, from, obstacles))
    or (from.distance(center) < 230.0 and sees_face_nearby(from, center, obstacles))
}

// A stitch that's half on the face may see just the part of it that's along its own edge.
fn sees_face_nearby(from: Vector, center: Vector, sky: [Puff]) -> Bool {
  List.filled_by(81 * 81, i => from.plus(Vector(F64(i % 81 - 40), F64(i / 81 - 40)))).any(it => {
    it.distance(center) < 190.0 and clearance(it, sky) >= 0.0 and can_walk_to(it, from, sky)
  })
}

test "every stitch is on its cloud's edge, with open sky all the way to the sun" (
  seed: Int,
  sun: Point,
) {
  expect_stitches_see_sun(strewn(seed, 16), sun)
}

test "so is every stitch of a sun that's among the clouds" (seed: Int) {
  expect_stitches_see_sun(strewn(seed, 24), Point(2400, 1200))
}

fn expect_stitches_see_sun(sky: [Puff], sun: Point) {
  for cloud in compose(sky, sun) {
    for stitch in cloud.stitches {
      for hole in [Vector.at(stitch.from), Vector.at(stitch.to)] {
        expect 0.0 <= clearance(hole, cloud.puffs) < 2.0
        expect sees_sun(hole, sun, sky, sky)
      }
    }
  }
}

test "among specks, the middle of every stitch sees the sun too" (seed: Int, sun: Point) {
  specks = strewn(seed, 60).map(it => Puff { ..it, radius: 2 + it.radius % 10 })

  // The places that this tries aren't rounded as a stitch's path is, so they may be a unit from it.
  cores = specks.map(it => Puff { ..it, radius: it.radius - 1 })
  for stitch in compose([ball] + specks, sun)[0].stitches {
    // A speck on the ball's rim has stitches of its own, which don't bite so deep.
    if clearance(Vector.at(stitch.bite), [ball]) > -40.0 { continue }
    for share in [0.2, 0.4, 0.6, 0.8] {
      angle = ball.middle().angle_to(Vector.at(stitch.from).toward(Vector.at(stitch.to), share))
      expect sees_sun(ball.rim(angle, outset: 1.0), sun, [ball] + specks, cores)
    }
  }
}

// This looks only at the puffs' rims, so it owes nothing to the arcs or to how they're marked out.
// A stitch takes under 63 of an edge, so one is due wherever a rim is lit for 66 to either side.
fn expect_edges_sewn(sky: [Puff], sun: Point, is_in_light: fn(Vector, Puff) -> Bool) {
  stitches = compose(sky, sun).flat_map(cloud => cloud.stitches)
  holes = stitches.flat_map(it => [Vector.at(it.from), Vector.at(it.to)])
  for puff in sky {
    steps = vector.whole((tau * F64(puff.radius) / 3.0).floor())
    rim = List.filled_by(steps, step => puff.rim(tau * F64(step) / F64(steps)))
    is_lit = rim.map(place => is_in_light(place, puff))
    for step, place in rim {
      is_due = List.filled_by(45, i => is_lit[(step + i - 22).floor_mod(steps)]).all(it => it)
      if is_due { expect holes.any(hole => hole.distance(place) < 27.0) }
    }
  }
}

fn expect_sunlit_edges_sewn(sky: [Puff], sun: Point) {
  expect_edges_sewn(sky, sun, (place, own) => is_well_lit(place, own, sun, sky))
}

// The place faces the sun, and would see it even if the other puffs were a little larger.
fn is_well_lit(place: Vector, own: Puff, sun: Point, sky: [Puff]) -> Bool {
  (ray, outward) = (Vector.at(sun).minus(place), place.minus(own.middle()))
  dot(ray, outward) > 0.0 and sky.all(other => {
    share = dot(other.middle().minus(place), ray) / dot(ray, ray)
    nearest = place.plus(ray.times(share.clamp(0.0, 1.0)))
    other == own or nearest.distance(other.middle()) > F64(other.radius) + 4.0
  })
}

fn dot(one: Vector, other: Vector) -> F64 { one.x * other.x + one.y * other.y }

test "no sunlit stretch of edge is left without silver" (seed: Int, sun: Point) {
  expect_sunlit_edges_sewn(strewn(seed, 16), sun)
}

test "a cloud of some ninety arcs is sewn from end to end" {
  row = List.filled_by(45, i => Puff(200 + 100 * i, 2000, 120))
  sun = Point(2400, 100)
  expect_sunlit_edges_sewn(row, sun)
  [cloud] = compose(row, sun) else panic("one cloud")
  expect row.all(puff => cloud.stitches.any(it => (it.from.x - puff.center.x).abs() < 50))
}

fn stitches_of(sky: [Puff], sun: Point) -> List<Stitch> {
  compose(sky, sun).flat_map(cloud => cloud.stitches)
}

test "a sun that sinks behind a puff lines the top of it, until it's hidden" {
  expect stitch_counts([mound], Point(2400, 900)) == [16]
  for (y, least) in [(1090, 8), (1150, 8), (1250, 6)] {
    stitches = stitches_of([mound], Point(2400, y))
    expect stitches.count(it => [it.from, it.to].all(end => 2210 <= end.x <= 2590)) >= least
    expect stitches.all(it => it.from.y < 1300)
  }

  expect stitch_counts([mound], Point(2400, 1300)) == [0]
  expect stitch_counts([Puff(2250, 1500, 300), Puff(2550, 1500, 300)], Point(2400, 1500)) == [0]
}

test "a peeping sun lines the clouds that can see it, and not one that's behind its own" {
  sky = [mound, Puff(1200, 600, 200), Puff(1450, 600, 200), Puff(2400, 2300, 200)]
  [_, above, below] = stitch_counts(sky, Point(2400, 1150)) else panic("three clouds")
  expect above >= 12 and below == 0
}

test "a face that shows all round a small cloud lines that, and clouds on every side" {
  sun = Point(2400, 1200)
  sky = [Puff(2400, 1200, 160)] + ring_of(9, sun, 900.0, 150)
  counts = stitch_counts(sky, sun)
  expect counts[0] == 24 and counts.all(it => it >= 7)
}

test "a face that shows on both sides of a thin cloud lights both, wherever its center is" {
  bar = List.filled_by(100, i => Puff(400 + 40 * i, 1200, 40))
  sky = bar + [Puff(2400, 500, 150), Puff(2400, 1900, 150)]
  expect stitch_counts(sky, Point(2400, 1200 + each(-130, -60, 0, 60, 130))).all(it => it >= 7)
}

test "a sun that shows only through a hole lines all of that, and nothing else" {
  hole = Point(2400, 1200)
  sky = ring_of(4, hole, 430.0, 400) + [Puff(4000, 1200, 200)]
  stitches = stitches_of(sky, Point(2400 + each(0, 60, 120), 1200))
  expect stitches.size == 4 and stitches.all(it => it.from.squared_distance(hole) < 50 * 50)
}

test "no stretch of edge that crosses the face is left without silver" (seed: Int) {
  (sky, sun) = (strewn(seed, 30), Point(2400, 1200))
  if Light(sky, sun).phase == :hidden { return }
  expect_edges_sewn(sky, sun, (place, own) => {
    place.distance(Vector.at(sun)) < 188.0 and clearance(place, sky.filter(it => it != own)) > 4.0
  })
}

test "the same puffs have the same stitches in any order" (seed: Int) {
  var sky = strewn(seed, 24), rng = random.new(seed)
  before = stitches_of(sky, Point(2400, 1200))
  rng.shuffle(edit sky)
  after = stitches_of(sky, Point(2400, 1200))
  expect after.size == before.size and before.all(it => after.has(it))
}
