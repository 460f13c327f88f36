// What makes the picture a page of a book: a line of the story, and the choice of shadows.
import json { Json }
import storage
import ./keeping
import ./studio

pub data Touches is Json {
  caption: Text = "Every morning, the sun got out her sewing.",
  has_shadows: Bool = true,
}

const slot_name = "touches"

live saved = storage.slot(slot_name, Touches {}, on.outside_change: studio.hear_of_new_touches())
live keeper = keeping.keeper(@saved, slot_name)
pub live touches = @saved.value
pub live caption = @touches.caption
pub live has_shadows = @touches.has_shadows
pub live is_unreadable = @keeper.is_unreadable

pub fn write_caption(words: Str) { retouch(it => it.caption = words) }
pub fn show_shadows(is_shown: Bool) { retouch(it => it.has_shadows = is_shown) }

// A change that this tab missed is no obstacle, unless it's a line that would be written over.
fn retouch(change: fn(edit Touches)) {
  shown = copy @caption
  has_missed = @keeper.catch_up()
  var next = copy @touches
  change(edit next)
  loses_line = has_missed and (@is_unreadable or (@caption != shown and next.caption != @caption))
  if loses_line { studio.give_way() } else { set_touches(next) }
}

// Takes in any change to the touches that this tab has missed, and returns whether there was one.
pub fn catch_up() -> Bool { @keeper.catch_up() }

pub fn set_touches(next: Touches) {
  if not @keeper.set(next) { studio.give_way() }
}
