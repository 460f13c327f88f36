// The work in hand: the picture and its finishing, as every tab shares them, and their history.
// The ways to change the picture are in changes.stet.
import json
import storage
import extra/undo { History }
import ./finishing { Finishing }
import ./frame
import ./hand
import ./keeping
import ./picture { Picture }
import ./playback
import ./portfolio
import ./warning { warn }

// Browsers already have work under these names.
const picture_key = "picture"
const finishing_key = "touches"

live picture_slot =
  storage.slot(picture_key, picture.first_visit(), on.outside_change: give_way(:new_picture))

live finishing_slot =
  storage.slot(finishing_key, Finishing {}, on.outside_change: give_way(:new_finishing))

live picture_keeper = keeping.keeper(@picture_slot, picture_key)
live finishing_keeper = keeping.keeper(@finishing_slot, finishing_key)

pub live work = @picture_slot.value
pub live page = frame.of(@work.artwork)
pub live finishing = @finishing_slot.value
pub live caption = @finishing.caption
pub live has_shadows = @finishing.has_shadows
pub live is_picture_unreadable = @picture_keeper.is_unreadable
pub live is_finishing_unreadable = @finishing_keeper.is_unreadable

// Each file that's opened begins an edition. A step within one leaves the finishing as it is.
pub data Version { picture: Picture, finishing: Finishing, edition: Int }

pub var history = History<Version>.new(max_steps: 200)
var edition = 0
var history_has_opening = false

// The browser usually tells this tab of another's change as it's made. If it hasn't, this tab
// comes upon the change that it missed when it's about to store one of its own.
type News = new_picture | new_finishing | missed_change

// This is the whole rule for another tab's change, which always wins.
fn give_way(news: News) {
  if news == :missed_change {
    _ = @picture_keeper.catch_up()
    _ = @finishing_keeper.catch_up()
  }

  // Undo would erase the other tab's work. It reaches the finishing only across a file's opening.
  if news != :new_finishing or @history_has_opening {
    @history.clear()
    @history_has_opening = false
    portfolio.forget_others()
  }

  // Whatever is held or still moving belongs to the older picture.
  if news != :new_finishing {
    hand.let_go()
    playback.finish()
  }

  if news == :missed_change {
    warn("The picture was changed in another tab, so your last change here was dropped.")
  }
}

// Gives way and returns true if another tab has changed the picture unheard.
pub fn has_missed_picture() -> Bool {
  has_missed = @picture_keeper.catch_up()
  if has_missed { give_way(:missed_change) }
  has_missed
}

// Returns false if the change was dropped.
fn store_picture(next: Picture) -> ignorable Bool {
  // Undo may take away the very thing that's held.
  hand.let_go()
  if next.puffs != @work.puffs { playback.finish() }
  is_stored = @picture_keeper.set(next)
  if not is_stored { give_way(:missed_change) }
  portfolio.keep_stored()
  is_stored
}

fn store_finishing(next: Finishing) {
  if not @finishing_keeper.set(next) { give_way(:missed_change) }
}

// Whether the stored picture may name this artwork. It may be newer than the one that shows here.
pub fn may_have_stored(name: Str) -> Bool {
  text = Storage.get(:local, picture_key) else return false
  stored = json.try_decode<Picture>(text) else return true
  stored.artwork?.name == name
}

// These two aren't steps of Undo, and leave the picture and any pull alone.
pub fn write_caption(words: Str) { amend(it => it.caption = words) }
pub fn show_shadows(is_shown: Bool) { amend(it => it.has_shadows = is_shown) }

// A change that this tab missed is no obstacle, unless it's a caption that would be written over.
fn amend(change: fn(edit Finishing)) {
  shown = copy @caption
  has_missed = @finishing_keeper.catch_up()
  var next = copy @finishing
  change(edit next)
  loses_caption = @is_finishing_unreadable or (@caption != shown and next.caption != @caption)
  if has_missed and loses_caption { give_way(:missed_change) } else { store_finishing(next) }
}

// Makes this the picture, as a step of Undo. Returns false if the change was dropped.
pub fn commit(next: Picture) -> ignorable Bool {
  if next == @work { return true }
  @history.record(current())
  store_picture(next)
}

// This is a step even if the file has just what's here already.
pub fn open(picture: Picture, finishing: Finishing) {
  @history.record(current())
  @history_has_opening = true
  go_to(Version { picture, finishing, edition: @edition + 1 })
}

pub fn step_back() {
  var next = current()
  if @history.undo(edit next) { go_to(next) }
}

pub fn step_forward() {
  var next = current()
  if @history.redo(edit next) { go_to(next) }
}

fn current() -> Version {
  Version { picture: @work, finishing: @finishing, edition: @edition }
}

// A step into another edition stores both parts, so neither is stored if the other was missed.
fn go_to(next: Version) {
  if next.edition == @edition {
    store_picture(next.picture)
  } else if @finishing_keeper.catch_up() {
    give_way(:missed_change)
  } else if store_picture(next.picture) {
    @edition = next.edition
    store_finishing(next.finishing)
  }
}
