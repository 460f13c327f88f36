// Which puffs make up which cloud.
//
// A puff never records its cloud. The clouds are gathered afresh from where the puffs are, so no
// merge or split can leave a puff in two clouds, or in none.
import ./puff { Puff }

pub data Cloud { puffs: List<Puff> }

// Each puff after the first overlaps an earlier one, so the cloud is all of a piece.
pub spec fn is_joined(puffs: [Puff]) -> Bool {
  puffs.size > 0 and every later in 1..puffs.size {
    any earlier in 0..later { puffs[earlier].overlaps(puffs[later]) }
  }
}

pub spec fn are_apart(these: [Puff], those: [Puff]) -> Bool {
  every this in these {
    every that in those { not this.overlaps(that) }
  }
}

pub spec fn are_all_apart(clouds: [Cloud]) -> Bool {
  every later in 0..clouds.size {
    every earlier in 0..later { are_apart(clouds[earlier].puffs, clouds[later].puffs) }
  }
}

// These puffs of the sky are joined to each other, and to none of the rest.
pub spec fn is_whole_cloud(cloud: [Puff], sky: [Puff]) -> Bool {
  is_joined(cloud) and (every puff in cloud { sky.has(puff) }) and every other in sky {
    cloud.has(other) or every puff in cloud { not puff.overlaps(other) }
  }
}

// The clouds come in the order of their oldest puffs.
pub fn gather(puffs: [Puff]) -> List<Cloud> {
  // No puff is lost, doubled or made up.
  claim is_permutation(result.flat_map(cloud => cloud.puffs), puffs)
  claim every cloud in result { is_whole_cloud(cloud.puffs, puffs) }
  claim are_all_apart(result)

  // Every puff has a cloud, and no puff has two.
  claim every puff in puffs {
    any cloud in result { cloud.puffs.has(puff) }
  }

  claim every later in 0..result.size {
    every earlier in 0..later {
      every puff in result[later].puffs { not result[earlier].puffs.has(puff) }
    }
  }

  var clouds = List<Cloud>()
  var loose: List<Puff> = puffs
  while not loose.is_empty() {
    invariant is_permutation(clouds.flat_map(cloud => cloud.puffs) + loose, puffs)
    invariant every cloud in clouds { is_joined(cloud.puffs) and are_apart(cloud.puffs, loose) }
    invariant are_all_apart(clouds)

    clouds.push(take_cloud(edit loose))
  }

  prove every i in 0..clouds.size { is_whole_cloud(clouds[i].puffs, puffs) } by {
    is_whole_if_apart(clouds, i, puffs)
  }

  clouds
}

proof fn is_whole_if_apart(clouds: [Cloud], i: Int, sky: [Puff]) {
  require 0 <= i < clouds.size, is_joined(clouds[i].puffs), are_all_apart(clouds)
  require is_permutation(clouds.flat_map(cloud => cloud.puffs), sky)
  claim is_whole_cloud(clouds[i].puffs, sky)

  prove every puff in clouds[i].puffs { clouds.flat_map(cloud => cloud.puffs).has(puff) }
  prove every j in 0..clouds.size { j == i or are_apart(clouds[i].puffs, clouds[j].puffs) }
}

// Takes out the first puff, and all that are joined to it.
fn take_cloud(edit loose: List<Puff>) -> Cloud {
  require not loose.is_empty()
  claim is_permutation(result.puffs + loose, old loose)
  claim is_joined(result.puffs)
  claim are_apart(result.puffs, loose)

  var puffs: List<Puff> = [loose.remove(0)]
  var visited = 0
  while visited < puffs.size {
    puff = puffs[visited]
    puffs.append(loose.filter(other => puff.overlaps(other)))
    loose.retain(other => not puff.overlaps(other))
    visited += 1
  }

  Cloud { puffs }
}
