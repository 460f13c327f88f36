// What the sheet shows at this moment, partway through any gesture or motion.
import ./hand
import ./playback
import ./scene { SewnCloud }
import ./studio

live handled = if hand.held is some(held) { held.applied_to(studio.work) } else { studio.work }
live moving = playback.playing?.moving() else []

pub live sun = @handled.sun
pub live puffs = playback.playing?.puffs() else @handled.puffs
pub live is_sun_hidden = @puffs.any(it => it.contains(@sun))

live composed = scene.compose(@puffs, @sun)
pub live clouds = @composed.map(cloud => cloud.partly_sewn(sewn_share(cloud)))

pub fn is_being_sewn(cloud: SewnCloud) -> Bool { cloud.puffs.any(it => @moving.has(it)) }

fn sewn_share(cloud: SewnCloud) -> F64 {
  if playback.playing is some(playing) and is_being_sewn(cloud) { return playing.sewn_share() }
  1.0
}
