// Finds the stretches of each puff's rim that no other puff covers.
import math { tau }
import ./puff { Puff }
import ./vector { Vector }

// Where three rims cross at one point, rounding can leave an arc of no real length.
const least_sweep = 1e-6

// Part of a puff's rim. Its angles are in radians, and a positive sweep runs clockwise.
pub data Arc { puff: Puff, start: F64, sweep: F64 }

pub fn Arc.angle(self, share: F64) -> F64 { @start + @sweep * share }
pub fn Arc.at(self, share: F64) -> Vector { @puff.rim(@angle(share)) }
pub fn Arc.length(self) -> F64 { @sweep * F64(@puff.radius) }

pub fn exposed(puffs: [Puff]) -> List<Arc> {
  showing = without_swallowed(puffs)
  showing.flat_map(puff => {
    neighbors = showing.filter(other => other.overlaps(puff) and other != puff)
    gaps(puff, neighbors.map(other => covered_by(puff, other)).sorted_by(cover => cover.start))
  })
}

// Leaves out the puffs that lie wholly inside another. Of twins, it keeps one.
fn without_swallowed(puffs: [Puff]) -> List<Puff> {
  var kept = List<Puff>()
  for puff in puffs.sorted_by(it => -it.radius) {
    if not kept.any(larger => swallows(larger, puff)) { kept.push(puff) }
  }

  kept
}

fn swallows(larger: Puff, smaller: Puff) -> Bool {
  slack = larger.radius - smaller.radius
  larger.center.squared_distance(smaller.center) <= slack * slack
}

// The part of a puff's rim that's inside another whose rim crosses it, by the law of cosines.
fn covered_by(puff: Puff, other: Puff) -> Arc {
  (near, far) = (F64(puff.radius), F64(other.radius))
  between = puff.middle().distance(other.middle())
  half = ((near * near + between * between - far * far) / (2.0 * near * between)).acos()
  heading = puff.middle().angle_to(other.middle())
  Arc { puff, start: (heading - half).floor_mod(tau), sweep: 2.0 * half }
}

// What's left of a rim between its covered parts, which come in order of their starts.
fn gaps(puff: Puff, covers: [Arc]) -> List<Arc> {
  last_end =
    covers.map(cover => cover.angle(1.0)).max() else return [Arc { puff, start: 0.0, sweep: tau }]

  // Beginning a turn early lets a cover or a gap wrap past zero in one piece.
  var reached = last_end - tau
  var found = List<Arc>()
  for cover in covers {
    sweep = cover.start - reached
    if sweep > least_sweep { found.push(Arc { puff, start: reached, sweep }) }
    reached = max(reached, cover.angle(1.0))
  }

  found
}
