// Sews stitches along the edges that the sun can reach.
import ./arcs { Arc }
import ./beam
import ./light { Light, face_of }
import ./puff { Puff }
import ./sheet { Point }
import ./vector { whole }

// A stitch and the gap after it take about this much of an edge.
const pitch = 42.0
const gap_share = 0.2
const bite_depth = 42.0

// A stitch binds the edge between `from` and `to`, and its needle goes through the felt at `bite`.
// The edge is curved, and `bends` has the points by which a path follows it round.
pub data Stitch { from: Point, bends: List<Point>, to: Point, bite: Point }

spec fn Stitch.path(self) -> [Point] { [@from] + @bends + [@to] }

pub spec fn is_sunlit(stitch: Stitch, light: Light, sky: [Puff]) -> Bool {
  path = stitch.path()
  every i in 1..path.size { light.reaches(path[i - 1], path[i], sky) }
}

// From each line of the stitch's path, some one place on the sun's face is in full view.
pub spec fn sees_face(stitch: Stitch, sun: Point, sky: [Puff]) -> Bool {
  path = stitch.path()
  every i in 1..path.size {
    any place: Point {
      face_of(sun).contains(place) and beam.is_clear_all_along([path[i - 1], path[i]], place, sky)
    }
  }
}

// What it comes to for a stitch to be sunlit, wherever on the face the sources are.
pub proof fn sunlit_means(stitch: Stitch, light: Light, sky: [Puff]) {
  spec path = stitch.path()
  spec is_sewn = is_sunlit(stitch, light, sky)
  spec sees_center = beam.is_clear_all_along(path, light.sun, sky)
  spec lies_open_on_face = every i in 1..path.size {
    face_of(light.sun).contains(path[i - 1])
      and beam.is_clear_all_along([path[i - 1], path[i]], path[i - 1], sky)
  }

  claim if is_sewn { sees_face(stitch, light.sun, sky) }
  claim if light.phase == :clear { is_sewn == sees_center }
  claim if light.sources.has(light.sun) and sees_center { is_sewn }
  claim if light.phase == :peeping and lies_open_on_face { is_sewn }
  claim if light.phase == :hidden { not is_sewn }
}

// Of the stitches that these edges have room for, it has each sunlit one once, and no other.
pub spec fn is_lining_of(stitches: [Stitch], edges: [Arc], light: Light, sky: [Puff]) -> Bool {
  is_permutation(stitches, edges.flat_map(mark_out).filter(it => is_sunlit(it, light, sky)))
}

// The stitches along these edges, in the order that they're sewn. `sky` has the puffs of every
// cloud, including this one, which shades its own far side.
pub fn sew(edges: [Arc], light: Light, sky: [Puff]) -> List<Stitch> {
  claim every stitch in result { is_sunlit(stitch, light, sky) }
  claim is_lining_of(result, edges, light, sky)

  in_sewing_order(keep_sunlit(edges.flat_map(mark_out), light, sky))
}

fn keep_sunlit(marked: [Stitch], light: Light, sky: [Puff]) -> List<Stitch> {
  claim result == marked.filter(it => is_sunlit(it, light, sky))

  var obstacles: List<Puff> = sky
  var kept = List<Stitch>()
  for i, stitch in marked {
    // Trying a stitch only reorders the obstacles.
    invariant is_permutation(obstacles, sky)

    // So each one so far was judged against the whole sky.
    invariant kept == marked[..i].filter(it => is_sunlit(it, light, sky))

    if is_in_light(stitch, light, edit obstacles, sky) { kept.push(stitch) }
  }

  kept
}

fn is_in_light(stitch: Stitch, light: Light, edit obstacles: List<Puff>, sky: [Puff]) -> Bool {
  proved require is_permutation(obstacles, sky)
  claim result == is_sunlit(stitch, light, sky)
  claim is_permutation(obstacles, sky)

  light.falls_along([stitch.from] + stitch.bends + [stitch.to], edit obstacles)
}

// Spaces stitches evenly along an arc. They don't depend on the sun, so they stay put as it moves.
fn mark_out(arc: Arc) -> List<Stitch> {
  claim result.size == whole(arc.length() / pitch)

  count = whole(arc.length() / pitch)
  depth = min(bite_depth, F64(arc.puff.radius) * 0.4)
  List.filled_by(count, i => {
    start = (F64(i) + gap_share / 2.0) / F64(count)
    end = (F64(i + 1) - gap_share / 2.0) / F64(count)
    Stitch {
      from: needle_hole(arc, start),
      bends: bends_between(arc, start, end),
      to: needle_hole(arc, end),
      bite: arc.puff.rim(arc.angle((F64(i) + 0.65) / F64(count)), outset: -depth).rounded(),
    }
  })
}

// With this many, no line of the path sags by over a quarter of a unit, so none cuts its own puff.
fn bends_between(arc: Arc, start: F64, end: F64) -> List<Point> {
  widest_turn = (2.0 / F64(arc.puff.radius + 1)).sqrt()
  lines = max(whole((arc.sweep * (end - start) / widest_turn).ceil()), 1)
  List.filled_by(lines - 1, i => needle_hole(arc, start + (end - start) * F64(i + 1) / F64(lines)))
}

// A hole is one unit outside the rim, so that rounding can't sink it into its own puff's shade.
fn needle_hole(arc: Arc, share: F64) -> Point {
  arc.puff.rim(arc.angle(share), outset: 1.0).rounded()
}

// The thread skips the widest stretch of shade, and finishes at its lower end, from which the
// loose thread can hang.
fn in_sewing_order(ring: [Stitch]) -> List<Stitch> {
  claim is_permutation(result, ring)

  if ring.is_empty() { return [] }
  first = after_widest_gap(ring)
  run = ring[first..] + ring[..first]
  if run[0].from.y > run[run.size - 1].to.y { run.reversed() } else { run }
}

fn after_widest_gap(ring: [Stitch]) -> Int {
  var found = 0, widest = 0
  for i, stitch in ring {
    gap = ring[(i - 1).floor_mod(ring.size)].to.squared_distance(stitch.from)
    if gap > widest { (found, widest) = (i, gap) }
  }

  found
}
