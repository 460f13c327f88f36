// Swells a pencil line into puffs.
import math { pi }
import random { Rng }
import ./frame { Frame }
import ./puff { Puff }
import ./sheet { Scenery }
import ./stuffing
import ./vector { Vector, average, whole }

pub table Puffiness | label: Str | radius: F64 {
  wispy             | "Wispy"    | 100.0
  fluffy            | "Fluffy"   | 165.0
  billowy           | "Billowy"  | 245.0
}

// A line is looked at this often, so a quick hand and a slow one make the same cloud.
const stride = 12.0

// Puffs' centers are this share of their joint radii apart, which sets the scallops' depth.
const spacing = 0.6

// The new puffs for a line. `sky` has those that are there already.
pub fn swell(
  line: [Vector],
  puffiness: Puffiness,
  seed: Int,
  sky: [Puff],
  scenery: Scenery,
) -> List<Puff> {
  require not line.is_empty()

  var rng = random.new(seed)
  size = puffiness.radius
  var puffs =
    puffs_along(evenly_spaced(enlarged_if_dot(line, size, scenery)), size, scenery, edit rng)
  puffs.append(stuffing.fill_bays(puffs, size, scenery))
  puffs.append(stuffing.fill_loops(line, puffs, size, scenery))
  puffs + stuffing.plug_chinks(puffs, sky, size, scenery)
}

// A scribble that goes from left to right, and is tallest in the middle.
pub fn zigzag(middle: Vector, width: F64, height: F64) -> List<Vector> {
  List.filled_by(11, turn => {
    share = F64(turn) / 10.0
    rise = if turn % 2 == 1 { (share * pi).sin() } else { 0.0 }
    middle.plus(Vector(width * (share - 0.5), height * (0.5 - rise)))
  })
}

// A scribble in the roomiest of a few places, which are well inside the page.
pub fn at_random(seed: Int, obstacles: [Puff], page: Frame) -> List<Vector> {
  var rng = random.new(seed)
  left = whole(page.left + min(650.0, page.width() / 3.0))
  (top, bottom) = (whole(page.top + 450.0), whole(page.bottom() - min(950.0, page.height() / 3.0)))
  places = List.filled_by(
    24,
    _ => Vector(F64(rng.between(left, sheet.width - left)), F64(rng.between(top, bottom))),
  )
  roomiest =
    places.max_by(place => stuffing.room_at(place, obstacles)) else panic("there are places")
  width = F64(rng.between(550, 1000))
  zigzag(roomiest, width, width / 4.0)
}

// One puff would look like a ball, so a dot stands for a little scribble.
fn enlarged_if_dot(line: [Vector], size: F64, scenery: Scenery) -> List<Vector> {
  middle = average(line)
  if line.any(place => place.distance(middle) > size) { return line }
  zigzag(Vector.at(middle.nearest_in_sky(scenery)), size * 2.8, size * 0.5)
}

fn evenly_spaced(line: [Vector]) -> List<Vector> {
  var reached = line[0]
  var places: List<Vector> = [reached]
  for next in line {
    while reached.distance(next) >= stride {
      reached = reached.toward(next, stride / reached.distance(next))
      places.push(reached)
    }
  }

  places
}

// Puffs are largest midway across the scribble, and a larger one sits higher. That gives a cloud a
// humped back and a flatter belly.
fn puffs_along(places: [Vector], size: F64, scenery: Scenery, edit rng: Rng) -> List<Puff> {
  across = places.map(place => place.x).sorted()
  (left, width) = (across[0] - stride, across[across.size - 1] - across[0] + 2.0 * stride)
  var puffs = List<Puff>(), whim = rng.float()
  for place in places {
    hump = ((place.x - left) / width * pi).sin()
    radius = size * (0.6 + 0.6 * hump) * (0.75 + 0.5 * whim)
    center = place.minus(Vector(0.0, 0.7 * (radius - size))).nearest_in_sky(scenery)
    next = Puff { center, radius: whole(radius) }
    if puffs.any(other => crowds(other, next)) { continue }
    puffs.push(next)
    whim = rng.float()
  }

  puffs
}

fn crowds(one: Puff, other: Puff) -> Bool {
  one.middle().distance(other.middle()) < spacing * F64(one.radius + other.radius)
}
