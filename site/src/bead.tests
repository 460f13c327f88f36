import math { tau }
import random
import ./light { Light }
import ./picture
import ./puff { Puff }
import ./samples { clearance, strewn }
import ./scene
import ./scribble { Puffiness }
import ./sheet { Point }
import ./thread
import ./vector { Vector }

// A bead is 36 units in radius, and a cloud's line reaches about 4 past its puffs.
const touching = 40.0

fn is_well_on_sheet(place: Vector, margin: F64) -> Bool {
  margin <= place.x <= F64(sheet.width) - margin and margin <= place.y <= F64(sheet.height) - margin
}

// Looks all round a lining's end for a place that would hold a bead with some to spare.
fn has_room_near(end: Vector, sky: [Puff], beads: [Vector]) -> Bool {
  for ring in 1..=15 {
    for turn in 0..48 {
      place = end.plus(Vector.polar(tau * F64(turn) / 48.0, 22.0 * F64(ring)))
      is_free = clearance(place, sky) > 55.0 and beads.all(it => it.distance(place) > 100.0)
      if is_free and is_well_on_sheet(place, 70.0) { return true }
    }
  }

  false
}

fn expect_beads_in_place(sky: [Puff], sun: Point) {
  clouds = scene.compose(sky, sun)
  light = Light(sky, sun)
  threads = thread.hanging_from(clouds, light)
  face: List<Puff> = if light.phase == :peeping { [Puff(sun.x, sun.y, 190)] } else { [] }
  beads = threads.filter_map(it => it?.bead).map(Vector.at)
  for i, cloud in clouds {
    expect (threads[i] is none) == (cloud.stitches.is_empty() or cloud.puffs.size == 1)
    bead = Vector.at(threads[i]?.bead else continue)
    end = Vector.at(cloud.stitches[cloud.stitches.size - 1].from)
    expect clearance(bead, sky.filter(it => not cloud.puffs.has(it))) >= 0.0
    expect is_well_on_sheet(bead, touching)
    if clearance(bead, cloud.puffs) < 0.0 {
      expect not has_room_near(end, sky + face, beads)
      if clearance(bead, face) < 36.0 {
        expect cloud.puffs.all(it => clearance(it.middle(), face) < 36.0)
      }
    } else {
      expect clearance(bead, sky + face) > touching and bead.distance(end) < 400.0
      neighbors = beads.filter(it => it.distance(bead) < 2.0 * touching)
      expect neighbors.count(it => clearance(it, sky) > 0.0) == 1
    }
  }
}

test "among scribbles, each bead hangs in open sky near its lining, before and after a pull" (
  seed: Int,
  sun: Point,
  puffiness: Puffiness,
) {
  var rng = random.new(seed)
  var work = picture.first_visit()
  work.clear()
  work.move_sun(Vector.at(sun).minus(Vector.at(work.sun)))
  for _ in 0..7 {
    middle = Vector(F64(rng.between(300, 4500)), F64(rng.between(200, 2300)))
    line = scribble.zigzag(middle, F64(rng.between(300, 900)), 200.0)
    _ = work.add(scribble.swell(line, puffiness, seed, work.puffs, :hills))
  }

  expect_beads_in_place(work.puffs, work.sun)
  _ = work.unravel(copy work.puffs[0])
  expect_beads_in_place(work.puffs, work.sun)
}

test "in a crowd, a bead lies on its own cloud only if there's no room nearby" (
  seed: Int,
  sun: Point,
  count: u8,
) {
  sky = strewn(seed, 10 + Int(count) % 70).map(it => Puff { ..it, radius: it.radius / 2 })
  expect_beads_in_place(sky, sheet.nearest_in_sky(sun.x, sun.y, :hills))
}

test "a cloud that's hemmed in by specks keeps its bead" {
  grid = List.filled_by(20 * 20, i => Puff(1700 + i % 20 * 70, 500 + i / 20 * 70, 10))
  twin = Puff(2400, 1200, each(60, 100, 250))
  sky = List.filled(2, twin) + grid.filter(it => not it.overlaps(twin))
  sun = Point(2435, 1100 - twin.radius)
  expect not scene.compose(sky, sun)[0].stitches.is_empty()
  expect_beads_in_place(sky, sun)
}

test "a cloud whose lining ends off the sheet has its bead on it" (sun: Point) {
  for x in [sheet.margin, 2400, sheet.width - sheet.margin] {
    sky = List.filled(2, Puff(x, sheet.margin, puff.max_radius))
    expect_beads_in_place(sky, sheet.nearest_in_sky(sun.x, sun.y, :hills))
  }
}

test "beads keep off the face of a sun that's among the clouds" (seed: Int) {
  expect_beads_in_place(
    strewn(seed, 40).map(it => Puff { ..it, radius: it.radius / 2 }),
    Point(2400, 1200),
  )
}

test "a bead that has to lie on its cloud keeps off the face that shows through it" {
  sun = Point(2400, 1200)
  sky = samples.ring_of(6, sun, 150.0, 100) + samples.ring_of(8, sun, 480.0, 330)
  [some(hung)] =
    thread.hanging_from(scene.compose(sky, sun), Light(sky, sun)) else panic("a thread")
  expect sky[6..].any(it => it.center == hung.bead)
}
