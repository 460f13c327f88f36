// Finds a loose thread's bead a place to rest.
import ./puff { Puff }
import ./sheet { Point }
import ./vector { Vector }

const radius = 36
const edge_margin = 60

// A bead needs this much sky round its center, to stay clear of a lining.
const elbow_room = radius + 11

// A thread looks best at about this length, and a bead hangs no farther away than `reach`.
const slack = 220.0
const reach = 350

// Places are tried this far apart.
const stride = 10

pub fn is_on_sheet(place: Point) -> Bool {
  edge_margin <= place.x <= sheet.width - edge_margin
    and edge_margin <= place.y <= sheet.height - edge_margin
}

pub fn nearest_on_sheet(place: Point) -> Point {
  Point(
    place.x.clamp(edge_margin, sheet.width - edge_margin),
    place.y.clamp(edge_margin, sheet.height - edge_margin),
  )
}

// The sky that a bead covers.
pub fn disc_at(place: Point) -> Puff { Puff { center: place, radius } }

pub spec fn hangs_free(place: Point, root: Point, obstacles: [Puff]) -> Bool {
  is_on_sheet(place)
    and place.squared_distance(root) <= reach * reach
    and every obstacle in obstacles { not obstacle.overlaps(disc_at(place)) }
}

pub spec fn lies_on(place: Point, cloud: [Puff]) -> Bool {
  any one in cloud { one.center == place }
}

// A bead hangs at the wished-for place, or close by. Failing that, it lies on its own cloud,
// and if it can, on a part that isn't over anything in `shunned`.
pub fn resting_place(
  wish: Point,
  root: Point,
  own: [Puff],
  obstacles: [Puff],
  shunned: [Puff],
) -> Point {
  require not own.is_empty()
  claim hangs_free(result, root, obstacles) or lies_on(result, own)

  if has_room(wish, root, obstacles) { return wish }
  if room_near(wish, root, obstacles) is some(place) { return place }
  nearest = own.min_by(one => {
    (shunned.any(it => it.overlaps(disc_at(one.center))), one.center.squared_distance(root))
  })

  nearest?.center else panic("a cloud has puffs")
}

fn has_room(place: Point, root: Point, obstacles: [Puff]) -> Bool {
  claim if result { hangs_free(place, root, obstacles) }

  is_on_sheet(place)
    and place.squared_distance(root) <= reach * reach
    and not obstacles.any(it => it.overlaps(Puff { center: place, radius: elbow_room }))
}

fn room_near(wish: Point, root: Point, obstacles: [Puff]) -> Point? {
  claim if result is some(place) { hangs_free(place, root, obstacles) }

  // The search is quicker without the puffs that are out of reach. Its answer is tried on them all.
  nearby = obstacles.filter(it => it.overlaps(Puff { center: root, radius: reach + elbow_room }))
  var best: Point? = none
  var least_cost = F64.infinity()
  for down in -reach..=reach by stride {
    for across in -reach..=reach by stride {
      place = Point(root.x + across, root.y + down)
      at = Vector.at(place)
      cost = at.distance(Vector.at(wish)) + (at.distance(Vector.at(root)) - slack).abs()
      if cost < least_cost and has_room(place, root, nearby) { (best, least_cost) = (place, cost) }
    }
  }

  if has_room(try best, root, obstacles) { best } else { none }
}
