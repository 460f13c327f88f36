// What makes the picture a page of a book: a line of the story, and a file to take away and
// bring back.
import browser
import json { Json }
import storage
import widgets/toasts
import ./hand
import ./keeping
import ./keepsake { Keepsake }
import ./playback
import ./portfolio
import ./sheet
import ./studio
import ./tracing

pub data Touches is Json {
  caption: Text = "Every morning, the sun got out her sewing.",
  has_shadows: Bool = true,
}

const slot_name = "touches"

live saved = storage.slot(slot_name, Touches {}, on.outside_change: studio.hear_of_new_touches())
live keeper = keeping.keeper(@saved, slot_name)
pub live touches = @saved.value
pub live caption = @touches.caption
pub live has_shadows = @touches.has_shadows
pub live is_unreadable = @keeper.is_unreadable

pub fn write_caption(words: Str) { retouch(it => it.caption = words) }
pub fn show_shadows(is_shown: Bool) { retouch(it => it.has_shadows = is_shown) }

// A change that this tab missed is no obstacle, unless it's a line that would be written over.
fn retouch(change: fn(edit Touches)) {
  shown = copy @caption
  has_missed = @keeper.catch_up()
  var next = copy @touches
  change(edit next)
  loses_line = has_missed and (@is_unreadable or (@caption != shown and next.caption != @caption))
  if loses_line { studio.give_way() } else { set_touches(next) }
}

// Takes in any change to the touches that this tab has missed, and returns whether there was one.
pub fn catch_up() -> Bool { @keeper.catch_up() }

pub fn set_touches(next: Touches) {
  if not @keeper.set(next) { studio.give_way() }
}

fn warn(sentence: Str) { toasts.show(sentence, kind: :warning, duration: 10s) }
fn refuse(why: Str) { warn("{why}, so nothing was changed.") }

pub type Purpose = artwork | saved_picture

// Files take effect in the order that they were chosen, however long each takes to read.
pub action bring_in(file: File, purpose: Purpose) {
  queue if running

  match purpose {
    :artwork => await use_artwork(file) catch why { refuse("That file {why.reason}") }
    :saved_picture => await open(file) catch why { refuse("That file’s artwork {why.reason}") }
  }
}

fn use_artwork(file: File) {
  found = await portfolio.examine_file(file)
  await portfolio.take_in(found)
  studio.use_artwork(found.artwork)
}

fn open(file: File) {
  text = await Files.read_text(file) else ""
  var found = keepsake.found_in(text) else {
    refuse("That file has no picture that this page can open")
    return
  }

  if found.artwork_in(text) is some(bytes) {
    examined = await portfolio.examine(bytes)
    await portfolio.take_in(examined)
    found.picture.use_artwork(examined.artwork)
  }

  await until not portfolio.is_loading
  studio.open(found.picture, Touches { caption: found.line, has_shadows: found.has_shadows })
}

// A file is the very drawing that's on the page, once that has come to rest.
fn come_to_rest() {
  hand.finish_tug()
  hand.let_go()
  playback.finish()
  await next_draw()
}

// The drawing, with any margin cut off.
fn drawing_of_page() -> Element {
  whole = document.element("svg#artwork")
  if studio.work.artwork is none { return whole }
  drawing = whole.clone_node(true).as<Element>() else panic("it's a copy")
  edge = drawing.query_selector("#page > rect") else panic("a drawing is cut to the sheet")
  page = studio.page
  drawing.set_attribute("viewBox", "{page.left} {page.top} {page.width()} {page.height()}")
  edge.set_attribute("x", page.left)
  edge.set_attribute("y", page.top)
  edge.set_attribute("width", page.width())
  edge.set_attribute("height", page.height())
  drawing
}

pub action download() {
  skip if running

  await until not portfolio.is_loading
  await come_to_rest()
  drawing = XMLSerializer().serialize_to_string(drawing_of_page())
  kept = Keepsake { picture: studio.work, line: @caption, has_shadows: @has_shadows }
  bytes = if portfolio.shown is some(file) { await Files.read_bytes(file) } else { none }
  svg = kept.tucked_into(with_plain_colors(drawing), bytes: bytes)
  Files.download(File([svg], "stitched-clouds.svg", type: "image/svg+xml"))
  if kept.picture.artwork is not none and bytes is none {
    warn("Your artwork couldn’t be read, so that file has your clouds on a blank page.")
  }

  // The field's limit doesn't hold for a line that was stored by hand, or is still being composed.
  if kept.line.utf16_size() > keepsake.max_line {
    warn(
      "The line is too long for that file to be opened here again. Shorten it, and save once more."
    )
  }
}

pub action download_clouds() {
  skip if running

  await come_to_rest()
  shown = studio.work.artwork
  (width, height) = (shown?.width else sheet.width, shown?.height else sheet.height)
  png = await tracing.png_of(document.element("g#clouds"), studio.page, width, height) catch _ {
    warn("This browser couldn’t make a PNG of {width} by {height} pixels.")
    return
  }

  Files.download(File([png], "stitched-clouds.png", type: "image/png"))
}

// The page writes a color as #rrggbbaa, which a drawing program that reads SVG 1.1 doesn't know.
fn with_plain_colors(svg: Str) -> Text {
  svg.split('<')
    .list()
    .map(part => {
      (tag, words) = part.cut('>')
      if words is some(text) { "{tag_with_plain_colors(tag)}>{text}" } else { part }
    })
    .join("<")
}

fn tag_with_plain_colors(tag: Str) -> Text {
  tag.split('"')
    .list()
    .map(part => {
      is_opaque_color = part.size == 9 and part.starts_with("#") and part.ends_with("ff")
      if is_opaque_color { part.first_bytes(7) } else { part }
    })
    .join("\"")
}

expect with_plain_colors(`<g fill="#2f74b5ff" stroke="#ffffff">`)
  == `<g fill="#2f74b5" stroke="#ffffff">`
