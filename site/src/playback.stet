// Plays the latest change. It has been saved already, so this can be cut short at any time.
import ./motion { Motion }

pub var playing: Motion? = none

pub action play(change: Motion) {
  restart if running

  @playing = if prefers_stillness() { none } else { change }
  var last_frame = await Window.next_frame()
  while @playing is some(playing) and playing.sewn_share() < 1.0 {
    now = await Window.next_frame()
    if edit @playing is some(current) { current.advance(now - last_frame) }
    last_frame = now
  }

  finish()
}

pub fn finish() { @playing = none }

fn prefers_stillness() -> Bool { Window.matches_media("(prefers-reduced-motion: reduce)") }
