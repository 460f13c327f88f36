// The loose thread that hangs from the end of a lining.
import math { pi, tau }
import ./bead
import ./clouds
import ./light { Light, face_of }
import ./puff { Puff }
import ./scene { SewnCloud }
import ./sheet { Point, Scenery }
import ./unravel
import ./vector { Vector }

part proofs/thread

// However long a lining is, it's all out once its thread has been pulled this far.
pub const full_pull = 900.0

const segments = 64

pub data Thread { root: Point, bead: Point }

// A cloud has none if it has no lining, or if it's a single puff and so can't part.
spec fn is_thread_of(found: Thread?, cloud: SewnCloud, sky: [Puff]) -> Bool {
  thread = found else return cloud.stitches.is_empty() or cloud.puffs.size < 2
  cloud.puffs.size >= 2
    and cloud.stitches.last()?.from == thread.root
    and (bead.hangs_free(thread.bead, thread.root, sky) or bead.lies_on(thread.bead, cloud.puffs))
}

// Each bead is on the sheet, and its center is on no cloud but its own.
spec fn keeps_to_its_cloud(threads: [Thread?], sewn: [SewnCloud]) -> Bool {
  threads.size == sewn.size and every own in 0..sewn.size {
    if threads[own] is some(thread) {
      bead.is_on_sheet(thread.bead) and every other in 0..sewn.size {
        other == own or every one in sewn[other].puffs { not one.contains(thread.bead) }
      }
    }
  }
}

pub proof fn each_bead_keeps_to_its_cloud(sky: [Puff], sun: Point, scenery: Scenery) {
  require sky.all(it => it.center.is_in_sky(scenery))

  claim if scene.compose(sky, sun) returns sewn {
    if hanging_from(sewn, Light(sky, sun)) returns threads { keeps_to_its_cloud(threads, sewn) }
  }

  if scene.compose(sky, sun) returns sewn {
    if hanging_from(sewn, Light(sky, sun)) returns threads {
      keeps_to_it_if_apart(threads, sewn, scenery)
    }
  }
}

// Each cloud's thread, at rest. A press on a peeping sun's face takes the sun, so beads keep off
// it.
pub fn hanging_from(sewn: [SewnCloud], light: Light) -> List<Thread?> {
  claim result.size == sewn.size
  claim every i, cloud in sewn {
    is_thread_of(result[i], cloud, sewn.flat_map(it => it.puffs))
  }

  shunned: List<Puff> = if light.phase == :peeping { [face_of(light.sun)] } else { [] }
  var obstacles = sewn.flat_map(cloud => cloud.puffs) + shunned
  var threads = List<Thread?>()
  for cloud in sewn {
    thread = hang(cloud, obstacles, shunned)
    if thread is some(hung) { obstacles.push(bead.disc_at(hung.bead)) }
    threads.push(thread)
  }

  threads
}

fn hang(cloud: SewnCloud, obstacles: [Puff], shunned: [Puff]) -> Thread? {
  claim is_thread_of(result, cloud, obstacles)

  if not unravel.can_part(cloud.puffs) { return none }
  last = try cloud.stitches.last()
  root = Vector.at(last.from)
  outward = Vector.polar(Vector.at(last.bite).angle_to(Vector.at(last.to)), 1.0)
  side = if root.x < puff.middle_of(cloud.puffs).x { -1.0 } else { 1.0 }
  droop = Vector(side * 110.0, 120.0 * min(1.0 + outward.y, 1.0))
  wish = bead.nearest_on_sheet(root.plus(outward.times(170.0)).plus(droop).rounded())
  Thread {
    root: last.from,
    bead: bead.resting_place(wish, last.from, cloud.puffs, obstacles, shunned),
  }
}

// Places along the thread. It has a curl while it's slack. As it's pulled, that straightens out,
// and the crimps that the stitches left in it begin to show.
pub fn Thread.curve(self, pulled: F64) -> List<Vector> {
  (from, to) = (Vector.at(@root), Vector.at(@bead))
  heading = from.angle_to(to)
  down = if @bead.x > @root.x { 1.0 } else { -1.0 }
  slack = max(1.0 - 3.0 * pulled, 0.0)
  List.filled_by(segments + 1, i => {
    share = F64(i) / F64(segments)
    (belly, curl) = ((share * pi).sin(), (share * 2.0 - 0.5).clamp(0.0, 1.0) * tau)
    along = slack * 62.0 * curl.sin()
    crimp = (1.0 - slack) * 15.0 * (share * 9.0 * tau).sin()
    across = down * (50.0 * belly + slack * 46.0 * (curl.cos() - 1.0) + crimp)
    from.toward(to, share)
      .plus(Vector.polar(heading, along))
      .plus(Vector.polar(heading + pi / 2.0, across))
  })
}
