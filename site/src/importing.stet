// Takes in the files that are chosen by "Use my artwork" and "Open a saved SVG".
import ./changes
import ./keepsake
import ./portfolio
import ./warning { warn }

pub type Purpose = artwork | saved_svg

// Files take effect in the order that they were chosen, however long each takes to read.
pub action bring_in(file: File, purpose: Purpose) {
  queue if running

  match purpose {
    :artwork => await use_artwork(file) catch why { refuse("That file {why.reason}") }
    :saved_svg => await open_svg(file) catch why { refuse("That file’s artwork {why.reason}") }
  }
}

fn use_artwork(file: File) {
  found = await portfolio.examine_file(file)
  await portfolio.take_in(found)
  changes.make(:use_artwork(found.artwork))
}

fn open_svg(file: File) {
  text = await Files.read_text(file) else ""
  var found = keepsake.found_in(text) else {
    refuse("That file has no picture that this page can open")
    return
  }

  if found.artwork_in(text) is some(bytes) {
    examined = await portfolio.examine(bytes)
    await portfolio.take_in(examined)
    found.picture.use_artwork(examined.artwork)
  }

  await until not portfolio.is_loading
  changes.make(:open(found))
}

fn refuse(why: Str) { warn("{why}, so nothing was changed.") }
