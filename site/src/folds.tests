import ./clouds
import ./samples { clearance, strewn }

test "a lone puff has no folds" {
  puffs = [Puff(0, 0, 300)]
  expect choose(puffs, outline.around(puffs)).is_empty()
}

test "a fold goes on from a notch, along the lower puff" {
  puffs = [Puff(0, 0, 300), Puff(-300, 150, 200), Puff(300, 150, 150)]
  chains = outline.around(puffs)
  [fold] = choose(puffs, chains) else panic("one fold")
  expect fold.puff == puffs[1]
  expect chains[0].links.any(link => link.from == fold.at(0.0).rounded())
}

test "no fold strays outside its cloud" (seed: Int) {
  for cloud in clouds.gather(strewn(seed, 30)) {
    for fold in choose(cloud.puffs, outline.around(cloud.puffs)) {
      expect cloud.puffs.has(fold.puff)
      expect clearance(fold.at(1.0), cloud.puffs) < -50.0
    }
  }
}
