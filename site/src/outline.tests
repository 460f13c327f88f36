import math { pi, tau }
import random
import ./clouds
import ./samples { clearance, strewn }
import ./vector { Vector }

// On a coarse grid, puffs often coincide, just touch, or cross three at a point.
type Step = Int where 0 <= it <= 8
type Reach = Int where 1 <= it <= 5

fn expect_true_outline(puffs: [Puff]) {
  links = around(puffs).flat_map(chain => chain.links)

  // Each arc really reaches its corners, so closing the chain hid no gap.
  for link in links {
    expect link.arc.at(0.0).distance(Vector.at(link.from)) < 0.71
    expect link.arc.at(1.0).distance(Vector.at(link.to)) < 0.71
    for share in [0.0, 0.3, 0.5, 1.0] { expect clearance(link.arc.at(share), puffs).abs() < 0.001 }
  }

  // Whatever part of a rim is in the open is on some arc.
  for puff in puffs {
    for step in 0..24 {
      angle = 0.1 + tau * F64(step) / 24.0
      if clearance(puff.rim(angle), puffs) < -1e-9 { continue }
      expect links.any(
        link => link.arc.puff == puff and (angle - link.arc.start).floor_mod(tau) <= link.arc.sweep
      )
    }
  }
}

test "a lone puff's outline is its whole rim" {
  [chain] = around([Puff(0, 0, 100)]) else panic("one chain")
  expect chain.links.size == 1
  expect chain.area().is_near(pi * 10_000.0, 0.001)
}

test "two puffs meet at the two points where their rims cross" {
  [chain] = around([Puff(0, 0, 100), Puff(160, 0, 100)]) else panic("one chain")
  expect chain.links.map(link => link.from) == [Point(80, 60), Point(80, -60)]
}

test "twins and swallowed puffs add no arcs" {
  [chain] = around([Puff(50, 0, 50), Puff(0, 0, 100), Puff(0, 0, 100)]) else panic("one chain")
  expect chain.arcs().map(arc => arc.puff) == [Puff(0, 0, 100)]
}

test "a ring of puffs has a chain round its hole too" {
  chains = around([Puff(0, 0, 110), Puff(200, 0, 110), Puff(200, 200, 110), Puff(0, 200, 110)])
  expect chains.map(chain => chain.links.size) == [4, 4]
  expect chains.count(chain => chain.is_hole()) == 1
}

test "a pinhole is still a hole when one of its four sides is too short to count" {
  chains =
    around([Puff(2114, 712, 58), Puff(1988, 776, 118), Puff(2251, 885, 185), Puff(2119, 923, 154)])
  expect chains.any(chain => chain.links.size == 3 and chain.area().is_near(-0.047, 0.005))
  expect chains.count(chain => not chain.is_hole()) == 1
}

test "the outline is the cloud's whole edge, and nothing else" (seed: Int) {
  for cloud in clouds.gather(strewn(seed, 30)) {
    expect_true_outline(cloud.puffs)
    expect around(cloud.puffs).count(chain => not chain.is_hole()) == 1
  }
}

test "ties and tangents leave no loose ends" (spots: List<(Step, Step, Reach)>) {
  expect_true_outline(spots.map(((x, y, reach)) => Puff(x * 50, y * 50, reach * 50)))
}

test "specks on a large rim, as when puffs begin to swell, leave no loose ends" (seed: Int) {
  var rng = random.new(seed)
  large = Puff(0, 0, rng.between(100, 400))
  specks = List.filled_by(20, _ => Puff {
    center: large.rim(0.1 * rng.float() - 0.05, outset: F64(rng.between(-4, 4))).rounded(),
    radius: rng.between(1, 5),
  })

  expect_true_outline([large] + specks)
}

test "a full sky's outline is whole too" {
  expect_true_outline(strewn(1, 500).map(it => Puff { ..it, radius: it.radius / 3 }))
}
