// The files of artwork. A picture only names its artwork, so that Undo and tabs needn't copy it.
// A name is only ever given to one file, so no tab can write over another's.
import browser
import page
import storage
import ./artwork { Artwork, Refusal }
import ./keeping
import ./studio

// Browsers already have files under this name.
const folder = "painting/"

// The files that this tab has shown since its history began, by name.
var files = Map<Text, File>()

var unreadable: Artwork? = none
var unstored: Artwork? = none

live wanted = studio.work.artwork
pub live shown: File? = if @wanted is some(it) { @files.get(it.name) } else { none }

live is_missing = @wanted is not none and @shown is none
pub live is_unreadable = @is_missing and @unreadable == @wanted
pub live is_loading = @is_missing and not @is_unreadable
pub live is_unstored = @shown is not none and @unstored == @wanted

// Another tab may store a file after the picture that names it.
var stored_elsewhere = 0
live other_tabs = storage.watch(folder, on.outside_change: @stored_elsewhere += 1)

task load {
  run while @is_missing
  restart on @wanted, @stored_elsewhere

  sought = @wanted else return
  if await stored_file(sought) is some(file) {
    @files[sought.name] = file
  } else {
    @unreadable = sought
  }
}

fn stored_file(sought: Artwork) -> File? {
  :found(file) = await Storage.get_file(folder + sought.name) else return none
  found = await examine_file(file) catch _ { return none }
  if Artwork { ..found.artwork, name: sought.name } == sought { found.file } else { none }
}

pub data Examined { artwork: Artwork, file: File }

pub fn examine_file(file: File) -> Examined fails Refusal {
  // One byte too many is enough to refuse it by.
  start = Files.slice(file, 0, artwork.max_bytes + 1)
  await examine(await Files.read_bytes(start) else fail Refusal.damaged)
}

// The file is a copy, since the original may be painted over while Undo still needs it.
pub fn examine(bytes: [u8]) -> Examined fails Refusal {
  file = Files.from_bytes("artwork", artwork.screen(bytes).media_type, bytes)
  decoded = await window.create_image_bitmap(file) catch _ { fail Refusal.damaged }
  (width, height) = (decoded.width, decoded.height)
  decoded.close()
  Examined { artwork: artwork.sized(page.uuid(), width, height), file }
}

// Makes a file ready for a picture to name. It's stored first, so that a reload or another tab
// finds it, and if that fails `keep_stored` tries again.
pub fn take_in(found: Examined) {
  _ = await keeping.write_file(folder + found.artwork.name, found.file)

  // Nothing may replace artwork that hasn't been shown, since Undo couldn't bring it back.
  await until not @is_loading
  @files[found.artwork.name] = found.file
}

// Stores the file that shows, if it couldn't be before, or if another tab has cleared it away.
pub action keep_stored() {
  queue if running

  (some(current), some(file)) = (@wanted, @shown) else return
  key = folder + current.name
  is_stored = await Storage.get_file(key) is :found(_) or await keeping.write_file(key, file)
  @unstored = if is_stored { none } else { current }
}

// This is done only as the page loads. At a change, it could remove a file that another tab was
// about to name.
task clear_away {
  for (key, _) in await Storage.files(folder) else [] {
    name = key.strip_prefix(folder) else panic("it's in the folder")
    if not @files.has(name) and not studio.may_have_stored(name) {
      _ = await keeping.write_file(key, none)
    }
  }
}

// For when Undo can't bring the others back any more.
pub fn forget_others() {
  name = studio.work.artwork?.name
  @files.retain((other, _) => other == name)
}
