// Merges a cloud's puffs into closed chains of arcs.
import ./arcs { Arc }
import ./puff { Puff }
import ./sheet { Point }

// An arc, with the corners that it's drawn between.
pub data Link { arc: Arc, from: Point, to: Point }

pub type Chain { pub readonly links: List<Link> }
  // There are no loose ends. Each link stops where the next starts, and the last meets the first.
  claim @links.size > 0
  claim every i in 1..@links.size { @links[i - 1].to == @links[i].from }
  claim @links[@links.size - 1].to == @links[0].from

pub fn Chain.arcs(self) -> List<Arc> { @links.map(link => link.arc) }

// The area inside the chain. It's negative for a hole, whose chain goes round the other way.
pub fn Chain.area(self) -> F64 {
  // From a far origin, a hairline gap between two arcs could outweigh a pinhole's whole area.
  origin = @links[0].arc.at(0.0)
  @links.sum(link => {
    (from, to) = (link.arc.at(0.0).minus(origin), link.arc.at(1.0).minus(origin))
    sweep = link.arc.sweep
    bulge = F64(link.arc.puff.radius).powi(2) * (sweep - sweep.sin())
    (from.x * to.y - to.x * from.y + bulge) / 2.0
  })
}

// Rounding can give a pinhole's area either sign, but an outer edge holds a puff's area at least.
pub fn Chain.is_hole(self) -> Bool { @area() < 1.0 }

// One chain goes round the outside of a cloud, and there's another for each hole in it.
pub fn around(puffs: [Puff]) -> List<Chain> {
  claim is_outline_of(result, puffs)

  link_up(arcs.exposed(puffs))
}

// How much sky the puffs cover between them.
pub fn area_of(puffs: [Puff]) -> F64 { around(puffs).sum(chain => chain.area()) }

// Every exposed arc is in exactly one of the chains, and they have no other.
pub spec fn is_outline_of(chains: [Chain], puffs: [Puff]) -> Bool {
  is_permutation(arcs_of(chains), arcs.exposed(puffs))
}

pub spec fn arcs_of(chains: [Chain]) -> [Arc] {
  chains.flat_map(chain => chain.links.map(link => link.arc))
}

fn link_up(edges: [Arc]) -> List<Chain> {
  // No arc is left over, and none is used twice.
  claim is_permutation(arcs_of(result), edges)

  var chains = List<Chain>()
  var loose: List<Arc> = edges
  while not loose.is_empty() {
    invariant is_permutation(arcs_of(chains) + loose, edges)

    chains.push(close(take_loop(edit loose)))
  }

  chains
}

// Takes out arcs that follow one another, until they come back to the first. It goes on by the
// nearest arc, so there's no tolerance for rounding to exceed.
fn take_loop(edit loose: List<Arc>) -> List<Arc> {
  require not loose.is_empty()
  claim not result.is_empty()
  claim is_permutation(result + loose, old loose)

  var taken: List<Arc> = [loose.remove(0)]
  home = taken[0].at(0.0)
  var starts = loose.map(arc => arc.at(0.0))
  loop {
    end = taken[taken.size - 1].at(1.0)
    nearest = starts.min_by(start => start.distance(end)) else break
    if home.distance(end) <= nearest.distance(end) { break }
    next = starts.find(nearest) else panic("the nearest start is in the list")
    _ = starts.remove(next)
    taken.push(loose.remove(next))
  }

  taken
}

// Each corner is rounded once, and shared by the two arcs that meet there.
fn close(ring: [Arc]) -> Chain {
  require not ring.is_empty()
  claim identical(result.links.map(link => link.arc), ring)

  corners = ring.map(arc => arc.at(0.0).rounded())
  var links = List<Link>()
  for i, arc in ring {
    next = if i + 1 == ring.size { 0 } else { i + 1 }
    links.push(Link { arc, from: corners[i], to: corners[next] })
  }

  Chain { links }
}
