// Chooses the few inner curves that suggest a cloud's depth. Each is part of a puff's rim that the
// outline dropped, as if that puff stood in front of its neighbors.
import math { pi }
import ./arcs { Arc }
import ./outline { Chain }
import ./puff { Puff }

const puffs_per_fold = 3
const least_spacing = 240.0

// A fold stays this far inside its cloud, where it won't tangle with the stitches.
const least_depth = 60.0

pub fn choose(puffs: [Puff], chains: [Chain]) -> List<Arc> {
  claim result.size * puffs_per_fold <= puffs.size

  creases = chains
    .flat_map(chain => creases_in(chain.arcs()))
    .filter(arc => is_deep(arc, [0.6, 1.0], puffs))
  crowns = puffs.map(crown).filter(arc => is_deep(arc, [0.0, 0.5, 1.0], puffs))
  var chosen = List<Arc>()
  for arc in (creases + crowns).sorted_by(it => -it.puff.radius) {
    if chosen.all(other => are_well_spaced(arc, other)) { chosen.push(arc) }
  }

  chosen.truncate(puffs.size / puffs_per_fold)
  chosen
}

// At each notch in the outline, the lower puff's rim runs on a little way into the cloud.
fn creases_in(ring: [Arc]) -> List<Arc> {
  sweep = 0.85
  List.filled_by(ring.size, i => {
    (before, after) = (ring[i], ring[(i + 1) % ring.size])
    if before.puff.center.y > after.puff.center.y {
      Arc { puff: before.puff, start: before.angle(1.0), sweep }
    } else {
      Arc { puff: after.puff, start: after.start, sweep: -sweep }
    }
  })
}

// The top of a puff. It tilts by an amount that's taken from the radius, so that crowns differ.
fn crown(of: Puff) -> Arc {
  sweep = 1.5
  tilt = F64(of.radius % 5 - 2) * 0.2
  Arc { puff: of, start: tilt - (pi + sweep) / 2.0, sweep }
}

fn is_deep(arc: Arc, shares: [F64], puffs: [Puff]) -> Bool {
  shares.all(share => {
    place = arc.at(share)
    puffs.any(other => other.middle().distance(place) < F64(other.radius) - least_depth)
  })
}

fn are_well_spaced(one: Arc, other: Arc) -> Bool {
  [0.5, 1.0].all(share => one.at(share).distance(other.at(share)) > least_spacing)
}
