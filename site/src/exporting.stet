// Makes the files for "Save as SVG" and "Save clouds as PNG".
import browser
import ./hand
import ./keepsake { Keepsake }
import ./plain_colors { with_plain_colors }
import ./playback
import ./portfolio
import ./sheet
import ./studio
import ./tracing
import ./warning { warn }

pub action save_svg() {
  skip if running

  await until not portfolio.is_loading
  await come_to_rest()
  drawing = XMLSerializer().serialize_to_string(drawing_of_page())
  kept = Keepsake { picture: studio.work, finishing: studio.finishing }
  bytes = if portfolio.shown is some(file) { await Files.read_bytes(file) } else { none }
  svg = kept.tucked_into(with_plain_colors(drawing), bytes: bytes)
  Files.download(File([svg], "stitched-clouds.svg", type: "image/svg+xml"))
  if kept.picture.artwork is not none and bytes is none {
    warn("Your artwork couldn’t be read, so that file has your clouds on a blank page.")
  }

  // The field's limit doesn't hold for a caption that was stored by hand, or is being composed.
  if kept.finishing.caption.utf16_size() > keepsake.max_caption {
    warn(
      "The line is too long for that file to be opened here again. Shorten it, and save once more."
    )
  }
}

pub action save_png() {
  skip if running

  await come_to_rest()
  shown = studio.work.artwork
  (width, height) = (shown?.width else sheet.width, shown?.height else sheet.height)
  png = await tracing.png_of(document.element("g#clouds"), studio.page, width, height) catch _ {
    warn("This browser couldn’t make a PNG of {width} by {height} pixels.")
    return
  }

  Files.download(File([png], "stitched-clouds.png", type: "image/png"))
}

// A file is the very drawing that's on the page, once that has come to rest.
fn come_to_rest() {
  hand.finish_tug()
  hand.let_go()
  playback.finish()
  await next_draw()
}

// The drawing, with any margin cut off.
fn drawing_of_page() -> Element {
  whole = document.element("svg#artwork")
  if studio.work.artwork is none { return whole }
  drawing = whole.clone_node(true).as<Element>() else panic("it's a copy")
  edge = drawing.query_selector("#page > rect") else panic("a drawing is cut to the sheet")
  page = studio.page
  drawing.set_attribute("viewBox", "{page.left} {page.top} {page.width()} {page.height()}")
  edge.set_attribute("x", page.left)
  edge.set_attribute("y", page.top)
  edge.set_attribute("width", page.width())
  edge.set_attribute("height", page.height())
  drawing
}
