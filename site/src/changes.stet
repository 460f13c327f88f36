// Each way to change the picture. They all come through `make`, so none gets ready by itself.
import widgets/toasts
import ./artwork { Artwork }
import ./gesture { Gesture }
import ./hand
import ./keepsake { Keepsake }
import ./motion
import ./playback
import ./puff { Puff }
import ./scribble
import ./studio
import ./vector { Vector }
import ./warning { warn }

pub type Change =
  | scribble(List<Vector>)
  | put_down(Gesture)
  | unravel(Puff)
  | random_scribble
  | remove_cloud(Puff)
  | clear_sky
  | use_artwork(Artwork)
  | remove_artwork
  | open(Keepsake)
  | undo
  | redo

pub fn make(change: Change) {
  if not get_ready(change) { return }
  match change {
    :scribble(line) => add_scribble(line)
    :put_down(ended) => put_down(ended)
    :unravel(member) => unravel(member)
    :random_scribble => add_random_scribble()
    :remove_cloud(member) => remove_cloud(member)
    :clear_sky => clear_sky()
    :use_artwork(artwork) => use_artwork(artwork)
    :remove_artwork => remove_artwork()
    :open(kept) => studio.open(kept.picture, kept.finishing)
    :undo => studio.step_back()
    :redo => studio.step_forward()
  }
}

// Deals with a thread that's pulling itself. Returns false if the change has to be dropped, since
// it was meant for an older picture. Storing looks for a missed change too, whatever is done here.
fn get_ready(change: Change) -> Bool {
  match change {
    // These end a gesture. The hand finished any pull before it took hold, and has let go again.
    :scribble(_) | :put_down(_) | :unravel(_) => {}

    // The pull is then the step to undo. If it meets a missed change, there's no history left.
    :undo => hand.finish_tug()

    // A finished pull would be a new step, and leave nothing to redo. So it goes on, unless there
    // is a step, and then storing that stops it.
    :redo => {}

    // If the pull met a missed change, this one would go on to alter the other tab's picture. So
    // that's looked for first.
    else => {
      if studio.has_missed_picture() { return false }
      hand.finish_tug()
    }
  }

  true
}

fn add_scribble(line: [Vector]) {
  var next = copy studio.work
  puffs = scribble.swell(line, hand.puffiness, new_seed(), next.puffs, next.scenery())
  if not next.add(puffs) {
    toasts.show("The sky is too full for that one. Rub out a cloud to make room.")
    return
  }

  swelling = motion.swelling(studio.work.puffs, puffs, line)
  if studio.commit(next) { playback.play(swelling) }
}

fn add_random_scribble() {
  in_the_way = studio.work.puffs + [studio.work.halo()]
  add_scribble(scribble.at_random(new_seed(), in_the_way, studio.page))
}

fn new_seed() -> Int { Random.below(1_000_000) }

fn put_down(ended: Gesture) {
  before = copy studio.work
  next = ended.applied_to(before)
  if not studio.commit(next) { return }

  // The focus goes with a cloud, even into another that it has joined.
  if ended.grip is :cloud(member) and before.puffs.find(member) is some(i) {
    Window.focus(hand.handle_id(next.cloud_of(next.puffs[i])[0]))
  }
}

fn unravel(member: Puff) {
  var next = copy studio.work
  parting = next.unravel(member) else {
    toasts.show("That cloud has no room to drift apart. Move or rub out its neighbors first.")
    return
  }

  if studio.commit(next) {
    playback.play(motion.drifting(parting.others, parting.pieces))
  }
}

fn remove_cloud(member: Puff) {
  var next = copy studio.work
  next.remove(studio.work.cloud_of(member))
  studio.commit(next)
}

fn clear_sky() {
  var next = copy studio.work
  next.clear()
  studio.commit(next)
}

fn use_artwork(artwork: Artwork) {
  var next = copy studio.work
  next.use_artwork(artwork)
  studio.commit(next)
}

fn remove_artwork() {
  var next = copy studio.work
  if not next.remove_artwork() {
    warn(
      "A cloud is too tall to fit above the hills, so nothing was changed. Make it shorter first."
    )

    return
  }

  studio.commit(next)
}
