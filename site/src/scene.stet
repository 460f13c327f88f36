// Puts the three rules together: from puffs and a sun, it makes the clouds that the page draws.
import ./arcs { Arc }
import ./clouds
import ./folds
import ./light { Light }
import ./lining { Stitch }
import ./outline { Chain }
import ./puff { Puff }
import ./sheet { Point }
import ./vector

pub type SewnCloud {
  pub readonly puffs: List<Puff>,
  pub readonly chains: List<Chain>,
  pub readonly folds: List<Arc>,
  pub readonly stitches: List<Stitch>,
}

pub fn compose(sky: [Puff], sun: Point) -> List<SewnCloud> {
  // Each puff is in exactly one cloud.
  claim is_permutation(result.flat_map(cloud => cloud.puffs), sky)
  claim every cloud in result { clouds.is_joined(cloud.puffs) }
  claim every later in 0..result.size {
    every earlier in 0..later { clouds.are_apart(result[earlier].puffs, result[later].puffs) }
  }

  // Each cloud has its whole outline, holes and all. A Chain is always closed.
  claim every cloud in result { outline.is_outline_of(cloud.chains, cloud.puffs) }

  // No puff of any cloud comes between a stitch and the part of the sun that lights it.
  claim every cloud in result {
    every stitch in cloud.stitches { lining.is_sunlit(stitch, Light(sky, sun), sky) }
  }

  // No sunlit stitch is left out, on any of the chains.
  claim every cloud in result {
    lining.is_lining_of(cloud.stitches, outline.arcs_of(cloud.chains), Light(sky, sun), sky)
  }

  light = Light(sky, sun)
  gathered = clouds.gather(sky)
  sewn = gathered.map(cloud => sew_cloud(cloud.puffs, light, sky))
  proof flat_map_same(sewn, cloud => cloud.puffs, gathered, cloud => cloud.puffs)
  sewn
}

fn sew_cloud(puffs: [Puff], light: Light, sky: [Puff]) -> SewnCloud {
  claim result.puffs == puffs
  claim outline.is_outline_of(result.chains, puffs)
  claim every stitch in result.stitches { lining.is_sunlit(stitch, light, sky) }
  claim lining.is_lining_of(result.stitches, outline.arcs_of(result.chains), light, sky)

  chains = outline.around(puffs)
  stitches = lining.sew(chains.flat_map(chain => chain.arcs()), light, sky)
  SewnCloud { puffs, chains, folds: folds.choose(puffs, chains), stitches }
}

// The cloud with only the first part of its lining.
pub fn SewnCloud.partly_sewn(take self, share: F64) -> SewnCloud {
  claim result.stitches.is_prefix_of(old @stitches)
  claim if share == 1.0 { result.stitches == old @stitches }
  claim identical(result, SewnCloud { ..old self, stitches: result.stitches })

  @stitches.truncate(vector.whole((F64(@stitches.size) * share).ceil()))
  self
}
