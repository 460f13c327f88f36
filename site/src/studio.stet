// The picture that's being worked on, and each way to change it.
import json
import storage
import extra/undo { History }
import widgets/toasts
import ./finishing { Finishing }
import ./frame
import ./hand
import ./keeping
import ./motion
import ./artwork { Artwork }
import ./picture { Picture }
import ./playback
import ./portfolio
import ./puff { Puff }
import ./scribble { Puffiness }
import ./vector { Vector }
import ./warning { warn }

const slot_name = "picture"

live saved = storage.slot(slot_name, picture.first_visit(), on.outside_change: start_afresh())
live keeper = keeping.keeper(@saved, slot_name)
pub live work = @saved.value
pub live page = frame.of(@work.artwork)
pub live is_unreadable = @keeper.is_unreadable

// Each file that's opened begins an edition. A step within one leaves the finishing as it is.
pub data Version { picture: Picture, finishing: Finishing, edition: Int }

pub var history = History<Version>.new(max_steps: 200)
var edition = 0
var history_holds_finishing = false

pub var puffiness = Puffiness.fluffy

pub fn choose_puffiness(choice: Puffiness) { @puffiness = choice }

// Undo would erase another tab's work, so a change from there ends the history.
fn start_afresh() {
  end_history()
  hand.let_go()
  playback.finish()
}

pub fn hear_of_new_finishing() {
  if @history_holds_finishing { end_history() }
}

fn end_history() {
  @history.clear()
  @history_holds_finishing = false
  portfolio.forget_others()
}

// For when a change is dropped, because this tab had missed another's.
pub fn give_way() {
  _ = @keeper.catch_up()
  _ = finishing.catch_up()
  start_afresh()
  warn("The picture was changed in another tab, so your last change here was dropped.")
}

// Returns false if the change was dropped.
fn save(next: Picture) -> ignorable Bool {
  // Undo may take away the very thing that's held.
  hand.let_go()
  if next.puffs != @work.puffs { playback.finish() }
  is_saved = @keeper.set(next)
  if not is_saved { give_way() }
  portfolio.keep_stored()
  is_saved
}

// Returns false if the change was dropped.
pub fn commit(next: Picture) -> ignorable Bool {
  if next == @work { return true }
  @history.record(current())
  save(next)
}

// Finishes any pull, ahead of another change. Returns false if that change has to be dropped, since
// it was meant for an older picture.
fn get_ready() -> Bool {
  if @keeper.catch_up() {
    give_way()
    return false
  }

  hand.finish_tug()
  true
}

pub fn step_back() {
  hand.finish_tug()
  var next = current()
  if @history.undo(edit next) { go_to(next) }
}

pub fn step_forward() {
  var next = current()
  if @history.redo(edit next) { go_to(next) }
}

// This is a step even if the file has just what's here already.
pub fn open(picture: Picture, finishing: Finishing) {
  if not get_ready() { return }
  @history.record(current())
  @history_holds_finishing = true
  go_to(Version { picture, finishing, edition: @edition + 1 })
}

fn current() -> Version {
  Version { picture: @work, finishing: finishing.chosen, edition: @edition }
}

fn go_to(next: Version) {
  if next.edition == @edition {
    save(next.picture)
  } else if finishing.catch_up() {
    give_way()
  } else if save(next.picture) {
    @edition = next.edition
    finishing.set(next.finishing)
  }
}

pub fn add_scribble(line: [Vector]) {
  puffs = scribble.swell(line, @puffiness, new_seed(), @work.puffs, @work.scenery())
  var next = copy @work
  if not next.add(puffs) {
    toasts.show("The sky is too full for that one. Rub out a cloud to make room.")
    return
  }

  swelling = motion.swelling(@work.puffs, puffs, line)
  if commit(next) { playback.play(swelling) }
}

pub fn add_random_scribble() {
  if not get_ready() { return }
  add_scribble(scribble.at_random(new_seed(), @work.puffs + [@work.halo()], @page))
}

fn new_seed() -> Int { Random.below(1_000_000) }

pub fn unravel(member: Puff) {
  var next = copy @work
  parting = next.unravel(member) else {
    toasts.show("That cloud has no room to drift apart. Move or rub out its neighbors first.")
    return
  }

  if commit(next) {
    playback.play(motion.drifting(parting.others, parting.pieces))
  }
}

pub fn remove_cloud(member: Puff) {
  if not get_ready() { return }
  var next = copy @work
  next.remove(@work.cloud_of(member))
  commit(next)
}

pub fn clear_sky() {
  if not get_ready() { return }
  var next = copy @work
  next.clear()
  commit(next)
}

// Whether the stored picture may name this artwork. It may be newer than the one that shows here.
pub fn may_have_stored(name: Str) -> Bool {
  text = Storage.get(:local, slot_name) else return false
  stored = json.try_decode<Picture>(text) else return true
  stored.artwork?.name == name
}

pub fn use_artwork(artwork: Artwork) {
  if not get_ready() { return }
  var next = copy @work
  next.use_artwork(artwork)
  commit(next)
}

pub fn remove_artwork() {
  if not get_ready() { return }
  var next = copy @work
  if not next.remove_artwork() {
    warn(
      "A cloud is too tall to fit above the hills, so nothing was changed. Make it shorter first."
    )

    return
  }

  commit(next)
}
