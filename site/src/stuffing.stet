// Fills the holes that a scribble leaves, so that it swells into a solid cloud.
import ./outline { Chain }
import ./puff { Puff, max_radius }
import ./sheet { Scenery }
import ./vector { Vector, average, whole }

// A hole against an older cloud wasn't meant if it reaches no farther than this from its middle.
const chink_reach = 150.0
const plug_overlap = 10.0

// A plug is never so small that it would be a speck, if its cloud drifted apart.
const least_plug = 55.0

// Puffs that fill whatever a line's puffs enclose. Each reaches nearly `size` into its neighbors.
pub fn fill_loops(line: [Vector], puffs: [Puff], size: F64, scenery: Scenery) -> List<Puff> {
  var loops = holes_among(puffs).map(corners)

  // A line that ends near its start was meant as a loop, even if its puffs don't quite meet.
  if line[0].distance(line[line.size - 1]) < 2.0 * size { loops.push(line) }
  enclosed = grid(whole(size * 0.7), scenery).filter(place => loops.any(it => encloses(it, place)))
  roomiest_first = enclosed.map(place => (place, room_at(place, puffs))).sorted_by(it => -it.1)
  var filling = List<Puff>()
  for (place, room) in roomiest_first {
    if room <= 0.0 or room_at(place, filling) <= 0.0 { continue }
    filling.push(Puff {
      center: place.nearest_in_sky(scenery),
      radius: min(whole(room + 0.8 * size), max_radius),
    })
  }

  filling
}

// Puffs for the narrow bays between the strokes of a zigzag, which would otherwise look like legs.
pub fn fill_bays(puffs: [Puff], size: F64, scenery: Scenery) -> List<Puff> {
  var filling = List<Puff>()
  for later, one in puffs {
    for other in puffs[..later] {
      gap = room_at(one.middle(), [other]) - F64(one.radius)
      if gap <= 0.0 or gap > 1.6 * size { continue }
      place = one.rim(one.middle().angle_to(other.middle()), outset: gap / 2.0)
      if min(room_at(place, puffs), room_at(place, filling)) < 0.1 * size { continue }
      filling.push(Puff {
        center: place.nearest_in_sky(scenery),
        radius: whole(gap / 2.0 + 0.55 * size),
      })
    }
  }

  filling
}

// Puffs for each hole that the new puffs leave among themselves, or small one against the old.
pub fn plug_chinks(puffs: [Puff], sky: [Puff], size: F64, scenery: Scenery) -> List<Puff> {
  var all = sky + puffs
  loop {
    more = holes_among(all).filter_map(hole => next_plug(hole, all[sky.size..], size, scenery))
    if more.is_empty() { return all[sky.size + puffs.size..] }
    all.append(more)
  }
}

fn next_plug(hole: Chain, fresh: [Puff], size: F64, scenery: Scenery) -> Puff? {
  fresh_sides = hole.links.count(link => fresh.has(link.arc.puff))
  if fresh_sides == 0 { return none }
  if fresh_sides < hole.links.size { return plug(hole, chink_reach, scenery) }

  // A slit can be too thin for the grid in `fill_loops` to find, and too long for one plug. Then
  // it's filled from a corner, a puff at a time.
  plug(hole, F64(max_radius) - plug_overlap, scenery)
    else Puff { center: corners(hole)[0].nearest_in_sky(scenery), radius: whole(0.8 * size) }
}

// A hole's sides bulge inward, so a puff that covers its corners covers it all.
fn plug(hole: Chain, longest_reach: F64, scenery: Scenery) -> Puff? {
  center = average(corners(hole)).nearest_in_sky(scenery)
  reach = try corners(hole).map(corner => corner.distance(Vector.at(center))).max()
  if reach > longest_reach { return none }
  Puff { center, radius: whole(max(reach + plug_overlap, least_plug)) }
}

fn holes_among(puffs: [Puff]) -> List<Chain> { outline.around(puffs).filter(it => it.is_hole()) }
fn corners(chain: Chain) -> List<Vector> { chain.links.map(link => Vector.at(link.from)) }

// How far a place is from the nearest puff. It's negative inside one.
pub fn room_at(place: Vector, puffs: [Puff]) -> F64 {
  puffs.map(it => it.middle().distance(place) - F64(it.radius)).min() else F64.infinity()
}

fn grid(pitch: Int, scenery: Scenery) -> List<Vector> {
  (columns, rows) = (sheet.width / pitch + 1, scenery.lowest / pitch + 1)
  List.filled_by(columns * rows, i => Vector(F64(i % columns * pitch), F64(i / columns * pitch)))
}

// A place is inside a polygon if a line from it crosses an odd number of sides.
fn encloses(polygon: [Vector], place: Vector) -> Bool {
  var is_inside = false
  for i, from in polygon {
    to = polygon[(i + 1) % polygon.size]
    if (from.y > place.y) == (to.y > place.y) { continue }
    crossing = from.toward(to, (place.y - from.y) / (to.y - from.y))
    if crossing.x > place.x { is_inside = not is_inside }
  }

  is_inside
}
