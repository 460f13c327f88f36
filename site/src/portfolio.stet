// The paintings' files. A picture only names its painting, so that Undo and tabs needn't copy it.
import browser
import page
import ./painting { Painting, Refusal }
import ./studio

// The files that this tab has shown since its history began, by their paintings' names.
var files = Map<Text, File>()

pub live shown: File? = if studio.work.painting is some(it) { @files.get(it.name) } else { none }

pub data Examined { painting: Painting, file: File }

pub fn examine_file(file: File) -> Examined fails Refusal {
  // One byte too many is enough to refuse it by.
  start = Files.slice(file, 0, painting.max_bytes + 1)
  await examine(await Files.read_bytes(start) else fail Refusal.damaged)
}

// The file is a copy, since the original may be painted over while Undo still needs it.
pub fn examine(bytes: [u8]) -> Examined fails Refusal {
  file = Files.from_bytes("artwork", painting.screen(bytes).media_type, bytes)
  decoded = await window.create_image_bitmap(file) catch _ { fail Refusal.damaged }
  (width, height) = (decoded.width, decoded.height)
  decoded.close()
  Examined { painting: painting.sized(page.uuid(), width, height), file }
}

// Makes a file ready for a picture to name.
pub fn take_in(found: Examined) { @files[found.painting.name] = found.file }

// For when Undo can't bring the others back any more.
pub fn forget_others() {
  name = studio.work.painting?.name
  @files.retain((other, _) => other == name)
}
