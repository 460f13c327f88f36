// The proof of `each_bead_keeps_to_its_cloud`.
part of thread

proof fn keeps_to_it_if_apart(threads: [Thread?], sewn: [SewnCloud], scenery: Scenery) {
  spec sky = sewn.flat_map(it => it.puffs)

  require every one in sky { one.center.is_in_sky(scenery) }
  require threads.size == sewn.size, every i, cloud in sewn { is_thread_of(threads[i], cloud, sky) }
  require every later in 0..sewn.size {
    every earlier in 0..later { clouds.are_apart(sewn[earlier].puffs, sewn[later].puffs) }
  }

  claim keeps_to_its_cloud(threads, sewn)

  prove every own in 0..sewn.size, other in 0..sewn.size {
    if own != other and threads[own] is some(thread) {
      every one in sewn[other].puffs { not one.contains(thread.bead) }
    }
  } by {
    if own != other and threads[own] is some(thread) {
      is_off(thread.bead, thread.root, sewn[own].puffs, sewn[other].puffs, sky)
    }
  }
}

// In either kind of place, a bead's center is off a cloud that's apart from its own.
proof fn is_off(place: Point, root: Point, own: [Puff], other: [Puff], sky: [Puff]) {
  require bead.hangs_free(place, root, sky) or bead.lies_on(place, own)
  require clouds.are_apart(own, other), every one in other { sky.has(one) }
  claim every one in other { not one.contains(place) }
}
