// Heaps puffs into the shape of a cloud. A piece that's cut from a large cloud is only a slice, and
// this gives it a humped back and a flat belly of its own.
import math { tau }
import ./clouds { is_joined }
import ./outline
import ./puff { Puff, middle_of }
import ./sheet { Scenery }
import ./vector { Vector, average, whole }

const least_radius = 45
const directions = 24

// By this, a heap is little more than one puff of the least radius.
const tightest_squeeze = 0.02

data Disc { at: Vector, radius: F64 }

// The same puffs in the same order, shrunk by `scale` and heaped about their old middle. Each rests
// on an earlier one, so the heap looks best if the largest come first.
pub fn heaped(
  puffs: [Puff],
  scale: F64,
  scenery: Scenery,
  most_area: F64 = F64.infinity(),
) -> List<Puff> {
  require not puffs.is_empty()
  claim result.size == puffs.size and is_joined(result)
  claim every one in result { one.center.is_in_sky(scenery) }

  var discs = List<Disc>()
  for one in puffs { discs.push(nestled(F64(shrunk(one, scale)), discs)) }

  // Puffs that lay hidden under others take more room in a heap, so it may have to shrink further.
  var squeeze = 1.0
  loop {
    heap = laid_out(puffs, discs.map(it => it.at.times(squeeze)), scale * squeeze, scenery)
    if outline.area_of(heap) <= most_area or squeeze < tightest_squeeze { return heap }
    squeeze *= 0.9
  }
}

fn shrunk(one: Puff, scale: F64) -> Int {
  max(whole(F64(one.radius) * scale), min(one.radius, least_radius))
}

fn laid_out(puffs: [Puff], places: [Vector], scale: F64, scenery: Scenery) -> List<Puff> {
  require not puffs.is_empty()
  claim result.size == puffs.size and is_joined(result)
  claim every one in result { one.center.is_in_sky(scenery) }

  offset = middle_of(puffs).minus(average(places))
  var heap = List<Puff>()
  for i, one in puffs {
    var next = Puff {
      center: places[i].plus(offset).nearest_in_sky(scenery),
      radius: shrunk(one, scale),
    }

    // Rounding can shake a speck loose.
    if i > 0 and not heap.any(it => it.overlaps(next)) { next.center = heap[0].center }
    heap.push(next)
  }

  heap
}

// Tries places all round the larger discs, and takes the free one that sticks out least.
fn nestled(radius: F64, larger: [Disc]) -> Disc {
  var best = Disc { at: Vector(0.0, 0.0), radius }, least = F64.infinity()
  for host in larger {
    for turn in 0..directions {
      step = Vector.polar(tau * F64(turn) / F64(directions), snug_distance(host, radius))
      disc = Disc { at: host.at.plus(step), radius }
      cost = sticking_out(disc, larger[0])
      if cost < least and is_free(disc, larger) { (best, least) = (disc, cost) }
    }
  }

  best
}

// At this distance a smaller disc overlaps its host well, and still shows.
fn snug_distance(host: Disc, radius: F64) -> F64 { 0.9 * host.radius + 0.35 * radius }

fn is_free(disc: Disc, larger: [Disc]) -> Bool {
  larger.all(other => other.at.distance(disc.at) > snug_distance(other, disc.radius) - 1.0)
}

// Spreading sideways counts least, and sagging below the largest disc counts most.
fn sticking_out(disc: Disc, largest: Disc) -> F64 {
  sag = disc.at.y + 0.8 * (disc.radius - largest.radius)
  Vector(disc.at.x, sag * if sag > 0.0 { 10.0 } else { 1.6 }).length()
}
