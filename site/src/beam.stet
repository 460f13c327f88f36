// Whether light can reach the whole of a short line, and not just its ends. A source is any place
// on the sun's face that gives light.
//
// The light that falls on a line fills a triangle, between the line's ends and the source.
import ./puff { Puff, Radius }
import ./sheet { Coordinate, Point }
import ./sunlight { blocks, passes_through }

part proofs/beam

// This is what shade on a line means: some place in that triangle is inside the puff.
pub spec fn shades(puff: Puff, from: Point, to: Point, source: Point) -> Bool {
  any weights: Weights { is_inside_at(puff, from, to, source, weights) }
}

// Each place in a triangle is a weighted average of its corners.
spec data Weights { a: Int, b: Int, c: Int }

// Both sides are scaled by the total weight, to stay in whole numbers.
spec fn is_inside_at(puff: Puff, a: Point, b: Point, c: Point, at: Weights) -> Bool {
  total = at.a + at.b + at.c
  x = (a.x - puff.center.x) * at.a + (b.x - puff.center.x) * at.b + (c.x - puff.center.x) * at.c
  y = (a.y - puff.center.y) * at.a + (b.y - puff.center.y) * at.b + (c.y - puff.center.y) * at.c
  at.a >= 0
    and at.b >= 0
    and at.c >= 0
    and x * x + y * y < puff.radius * puff.radius * total * total
}

// No puff shades any part of the path that joins these points.
pub spec fn is_clear_all_along(path: [Point], source: Point, puffs: [Puff]) -> Bool {
  every i in 1..path.size {
    every puff in puffs { not shades(puff, path[i - 1], path[i], source) }
  }
}

// A puff that shades one line is likely to shade the next, so it's moved to the front of the list.
pub fn lights_line(from: Point, to: Point, source: Point, edit puffs: List<Puff>) -> Bool {
  claim result == is_clear_all_along([from, to], source, old puffs)
  claim is_permutation(puffs, old puffs)

  found = puffs.find_where(puff => is_cut_by(puff, from, to, source)) else return true
  if found > 0 { puffs.insert(0, puffs.remove(found)) }
  false
}

// A puff that reaches into a triangle either crosses a side, or has its center within.
fn is_cut_by(puff: Puff, from: Point, to: Point, source: Point) -> Bool {
  claim result == shades(puff, from, to, source)

  proof shades_if_it_crosses_or_is_within(puff, from, to, source)
  proof misses_if_beside(puff, from, to, source)

  if is_beside(puff, from, to, source) { return false }
  blocks(puff, from, to)
    or blocks(puff, to, source)
    or blocks(puff, source, from)
    or is_within(puff.center, from, to, source)
}

// Most puffs are outside the box that holds the triangle, which is much quicker to see.
fn is_beside(puff: Puff, a: Point, b: Point, c: Point) -> Bool {
  is_beyond(puff.center.x, puff.radius, a.x, b.x, c.x)
    or is_beyond(puff.center.y, puff.radius, a.y, b.y, c.y)
}

fn is_beyond(
  middle: Coordinate,
  reach: Radius,
  a: Coordinate,
  b: Coordinate,
  c: Coordinate,
) -> Bool {
  middle + reach <= min(a, min(b, c)) or middle - reach >= max(a, max(b, c))
}

fn is_within(place: Point, a: Point, b: Point, c: Point) -> Bool {
  (bc, ca, ab) = (turn(place, b, c), turn(place, c, a), turn(place, a, b))
  bc + ca + ab != 0 and ((bc >= 0 and ca >= 0 and ab >= 0) or (bc <= 0 and ca <= 0 and ab <= 0))
}

// Twice the area between three points. Its sign says which way round they go.
fn turn(place: Point, from: Point, to: Point) -> Int {
  (from.x - place.x) * (to.y - place.y) - (from.y - place.y) * (to.x - place.x)
}
