// What the sheet shows at this moment, partway through any gesture or motion.
import ./gesture { Gesture }
import ./glimpse
import ./hand
import ./light { Light }
import ./playback
import ./puff { Puff }
import ./scene { SewnCloud }
import ./studio
import ./thread { Thread }
import ./vector { Vector }

// The thread of the cloud that `member` belongs to.
pub data LooseEnd { key member: Puff, thread: Thread, pulled: F64 = 0.0 }

pub fn LooseEnd.bead(self) -> Vector { Vector.at(@thread.bead) }

live handled = if hand.held is some(held) { held.applied_to(studio.work) } else { studio.work }
live moving = playback.playing?.moving() else []

pub live sun = @handled.sun
pub live puffs = playback.playing?.puffs() else @handled.puffs
pub live light = Light(@puffs, @sun)
pub live is_sun_lost = glimpse.is_sun_lost(@puffs, @sun, @handled.scenery())

live composed = scene.compose(@puffs, @sun)
pub live has_stitches = @composed.any(cloud => not cloud.stitches.is_empty())
pub live clouds = @composed.map(cloud => cloud.partly_sewn(sewn_share(cloud)))

// These hang from the whole linings, so that pulling one thread doesn't stir the others.
live threads = thread.hanging_from(@composed, @light)

pub live loose_ends =
  List.filled_by(@clouds.size, i => loose_end(@clouds[i], @threads[i])).filter_map(it => it)

// Where one of the saved picture's clouds is now, in case it's being carried.
pub fn as_carried(cloud: [Puff]) -> List<Puff> {
  if hand.held is some(held) and held.grip is :cloud(member) and cloud.has(member) {
    return puff.shifted(cloud, held.travel(), studio.work.scenery())
  }

  cloud
}

pub fn is_being_sewn(cloud: SewnCloud) -> Bool { cloud.puffs.any(it => @moving.has(it)) }

fn sewn_share(cloud: SewnCloud) -> F64 {
  if playback.playing is some(playing) and is_being_sewn(cloud) { return playing.sewn_share() }
  1.0 - (pull_on(cloud)?.pulled() else 0.0)
}

fn pull_on(cloud: SewnCloud) -> Gesture? {
  held = try hand.held
  if held.grip is :thread(member) and cloud.puffs.has(member) { held } else { none }
}

fn loose_end(cloud: SewnCloud, at_rest: Thread?) -> LooseEnd? {
  if is_being_sewn(cloud) { return none }
  var end = LooseEnd { member: cloud.puffs[0], thread: try at_rest }
  if pull_on(cloud) is some(pull) {
    end.thread = Thread { root: (try cloud.stitches.last()).from, bead: pull.tip().rounded() }
    end.pulled = pull.pulled()
  }

  end
}
