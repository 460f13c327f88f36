import math { tau }
import ./puff { Radius }
import ./samples { clearance }
import ./vector { Vector }
import ./sunlight
import ./beam

test "a stitch's path hugs its rim, too closely for any puff to fit between them" (
  radius: Radius,
  start: u8,
  sweep: u8,
) {
  own = Puff(2000, 1000, radius)
  arc = Arc { puff: own, start: F64(start), sweep: tau * (1.0 - F64(sweep) / 256.0) }
  for stitch in mark_out(arc) {
    path = [stitch.from] + stitch.bends + [stitch.to]
    expect path.all(it => 0.0 < clearance(Vector.at(it), [own]) < 2.0)
    for i in 1..path.size { expect not sunlight.blocks(own, path[i - 1], path[i]) }
    expect own.contains(stitch.bite)
  }
}

// The stitches that the sun's center has a clear line to.
fn lit_from_center(edges: [Arc], sun: Point, sky: [Puff]) -> List<Stitch> {
  var puffs: List<Puff> = sky
  edges.flat_map(mark_out).filter(stitch => {
    path = [stitch.from] + stitch.bends + [stitch.to]
    List
      .filled_by(path.size - 1, i => beam.lights_line(path[i], path[i + 1], sun, edit puffs))
      .all(it => it)
  })
}

test "a sun sews all that its center lights, and no more if its face is clear" (seed: Int) {
  (sky, sun) = (samples.strewn(seed, 12), Point(2400, 1200))
  edges = arcs.exposed(sky)
  (sewn, due) = (sew(edges, Light(sky, sun), sky), lit_from_center(edges, sun, sky))
  expect due.all(it => sewn.has(it))
  if clearance(Vector.at(sun), sky) >= 190.0 { expect sewn == in_sewing_order(due) }
}

test "a sun that's just above a puff keeps its center's six stitches, and has more" {
  (sky, sun) = ([Puff(2400, 1500, 400)], Point(2400, 1090))
  edges = arcs.exposed(sky)
  (sewn, due) = (sew(edges, Light(sky, sun), sky), lit_from_center(edges, sun, sky))
  expect due.size == 6 and due.all(it => sewn.has(it)) and sewn.size >= 8
}
