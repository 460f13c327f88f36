import random
import ./samples { clearance, mound, ring_of, strewn }

const middle = Point(2400, 1200)

test "a sun is clear until a cloud is over its face, and hidden once it's over all of it" {
  phases = [900, 910, 911, 1090, 1150, 1250, 1270, 1290, 1300].map(y => {
    Light([mound], Point(2400, y)).phase
  })

  expect phases
    == [:clear, :clear, :peeping, :peeping, :peeping, :peeping, :peeping, :hidden, :hidden]
}

test "two puffs can hide a face that neither would" {
  (pair, sun) = ([Puff(2250, 1500, 300), Puff(2550, 1500, 300)], Point(2400, 1500))
  expect Light(pair, sun).phase == :hidden
  expect pair.all(it => Light([it], sun).phase == :peeping)
}

test "a sliver of 20 units shows on any side, and one of 5 doesn't" {
  angle = F64(each(0..360)).to_radians()
  expect Light([mound], mound.rim(angle, outset: 20.0 - 190.0).rounded()).phase == :peeping
  expect Light([mound], mound.rim(angle, outset: 5.0 - 190.0).rounded()).phase == :hidden
}

test "a hole of 20 units shows anywhere on the face, and one of 5 only at its center" (
  angle: u8,
  distance: u8,
) {
  sun = Vector.at(middle).plus(Vector.polar(F64(angle), F64(distance % 180))).rounded()
  expect Light(ring_of(12, middle, 410.0, 400), sun).phase == :peeping
  pinhole = ring_of(12, middle, 402.0, 400)
  expect (Light(pinhole, sun).phase == :hidden) == (clearance(Vector.at(sun), pinhole) < 0.0)
}

test "the light spreads from the center little by little, as a cloud comes over the face" {
  sun = Point(2400, each(900..1100))
  top = Light([mound], sun).sources.map(it => it.y).min() else panic("it shows")
  expect (sun.y - top - max(sun.y - 910, 0)).abs() <= 4
}

// How much open face there is round the roomiest place on it, trying every other unit.
fn most_room(sky: [Puff], sun: Point) -> F64 {
  near = sky.filter(it => it.middle().distance(Vector.at(sun)) < F64(it.radius) + 200.0)
  var most = -1000.0
  for y in -190..=190 by 2 {
    for x in -190..=190 by 2 {
      offset = Vector(F64(x), F64(y))
      most = max(most, min(190.0 - offset.length(), clearance(Vector.at(sun).plus(offset), near)))
    }
  }

  most
}

test "in a crowd, the sun is hidden just when next to none of its face shows" (seed: Int) {
  sky = strewn(seed, 70)
  (phase, room) = (Light(sky, middle).phase, most_room(sky, middle))
  if room > 8.5 { expect phase != :hidden }
  if room < -1.5 { expect phase == :hidden }
}

test "the order of the puffs makes no difference" (seed: Int) {
  var sky = strewn(seed, 30), rng = random.new(seed)
  before = Light(sky, middle)
  rng.shuffle(edit sky)
  expect Light(sky, middle) == before
}

test "shade on a path's last line counts too" {
  var sky: List<Puff> = [Puff(100, 600, 1)]
  light = Light(sky, Point(1000, 0))
  expect light.falls_along([Point(0, 0), Point(0, 400)], edit sky)
  expect not light.falls_along([Point(0, 0), Point(0, 400), Point(0, 800)], edit sky)
}

test "a hole that shows the rim doesn't take the light from an opening that's right beside it" {
  // A wall runs out along y = 1208. Above it there's a pocket, and below it a way out.
  wall = List.filled_by(24, i => Puff(2560 + 5 * i, 1208, 8))
  pocket = [Puff(2586, 880, 300), Puff(2680, 1150, 60), Puff(2380, 1200, 190)]
  sky = wall + pocket + [Puff(2586, 1550, 300)]
  expect Light(sky, middle).sources.any(it => sunlight.is_lit(Point(4000, 1232), it, sky))
}
