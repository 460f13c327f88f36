// What makes the picture a page of a book: a caption, which the page calls a line of the story, and
// the choice of shadows.
import json { Json }
import storage
import ./keeping
import ./studio

pub data Finishing is Json {
  caption: Text = "Every morning, the sun got out her sewing.",
  has_shadows: Bool = true,
}

// Browsers already have it under this name.
const slot_name = "touches"

live saved =
  storage.slot(slot_name, Finishing {}, on.outside_change: studio.hear_of_new_finishing())

live keeper = keeping.keeper(@saved, slot_name)
pub live chosen = @saved.value
pub live caption = @chosen.caption
pub live has_shadows = @chosen.has_shadows
pub live is_unreadable = @keeper.is_unreadable

pub fn write_caption(words: Str) { amend(it => it.caption = words) }
pub fn show_shadows(is_shown: Bool) { amend(it => it.has_shadows = is_shown) }

// A change that this tab missed is no obstacle, unless it's a caption that would be written over.
fn amend(change: fn(edit Finishing)) {
  shown = copy @caption
  has_missed = @keeper.catch_up()
  var next = copy @chosen
  change(edit next)
  loses_caption =
    has_missed and (@is_unreadable or (@caption != shown and next.caption != @caption))
  if loses_caption { studio.give_way() } else { set(next) }
}

// Takes in any change to the finishing that this tab has missed, and returns whether there was one.
pub fn catch_up() -> Bool { @keeper.catch_up() }

pub fn set(next: Finishing) {
  if not @keeper.set(next) { studio.give_way() }
}
