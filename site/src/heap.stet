// Heaps puffs into the shape of a cloud. A piece that's cut from a large cloud is only a slice, and
// this gives it a humped back and a flat belly of its own.
import math { tau }
import ./puff { Puff, middle_of }
import ./vector { Vector, average, whole }

const least_radius = 45
const directions = 24

data Disc { at: Vector, radius: F64 }

// The same puffs in the same order, shrunk by `scale` and heaped about their old middle.
pub fn heaped(puffs: [Puff], scale: F64) -> List<Puff> {
  claim result.size == puffs.size

  radii = puffs.map(it => max(whole(F64(it.radius) * scale), min(it.radius, least_radius)))
  var discs = List<Disc>()
  var places = List.filled(puffs.size, Vector(0.0, 0.0))
  for i in List.filled_by(puffs.size, it => it).sorted_by(it => -radii[it]) {
    disc = nestled(F64(radii[i]), discs)
    places[i] = disc.at
    discs.push(disc)
  }

  offset = middle_of(puffs).minus(average(places))
  List.filled_by(puffs.size, i => Puff {
    center: places[i].plus(offset).nearest_in_sky(),
    radius: radii[i],
  })
}

// Tries places all round the larger discs, and takes the free one that sticks out least.
fn nestled(radius: F64, larger: [Disc]) -> Disc {
  var best = Disc { at: Vector(0.0, 0.0), radius }, least = F64.infinity()
  for host in larger {
    for turn in 0..directions {
      step = Vector.polar(tau * F64(turn) / F64(directions), snug_distance(host, radius))
      disc = Disc { at: host.at.plus(step), radius }
      cost = sticking_out(disc, larger[0])
      if cost < least and is_free(disc, larger) { (best, least) = (disc, cost) }
    }
  }

  best
}

// At this distance a smaller disc overlaps its host well, and still shows.
fn snug_distance(host: Disc, radius: F64) -> F64 { 0.9 * host.radius + 0.35 * radius }

fn is_free(disc: Disc, larger: [Disc]) -> Bool {
  larger.all(other => other.at.distance(disc.at) > snug_distance(other, disc.radius) - 1.0)
}

// Spreading sideways counts least, and sagging below the largest disc counts most.
fn sticking_out(disc: Disc, largest: Disc) -> F64 {
  sag = disc.at.y + 0.8 * (disc.radius - largest.radius)
  Vector(disc.at.x, sag * if sag > 0.0 { 10.0 } else { 1.6 }).length()
}
