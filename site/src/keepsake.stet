// What a saved SVG carries besides its drawing, so that it can be opened and worked on again.
import json { Json }
import markup
import ./picture { Picture }

// This is in UTF-16 units, as the browser counts what's typed in a field.
pub const max_line = 90

const start_tag = `<metadata id="stitched-clouds">`
const end_tag = "</metadata>"

pub data Keepsake { picture: Picture, line: Text, has_shadows: Bool }

Keepsake is Json { is_saved = true }

// The drawing, with the keepsake where no viewer shows it.
pub fn Keepsake.tucked_into(self, drawing: Str) -> Text {
  (root, some(rest)) = drawing.cut('>') else panic("a drawing starts with a tag")

  // What XML would take for markup, or can't hold at all, is written as one of JSON's escapes.
  escaped = markup.json_for_script(json.encode(self))
    .replace("\u{fffe}", `\ufffe`)
    .replace("\u{ffff}", `\uffff`)
  "{root}>{start_tag}{escaped}{end_tag}{rest}"
}

// Returns none unless the file is a whole SVG, with a keepsake that the page could have made.
pub fn found_in(file: Str) -> Keepsake? {
  claim if result is some(found) { found.line.utf16_size() <= max_line }

  svg = file.trim()
  is_whole = (svg.starts_with("<svg") or svg.starts_with("<?xml")) and svg.ends_with("</svg>")
  if not is_whole { return none }
  (_, some(rest)) = svg.cut_text(start_tag) else return none
  (text, some(_)) = rest.cut_text(end_tag) else return none
  found = try json.try_decode<Keepsake>(text)
  if found.line.utf16_size() <= max_line { found } else { none }
}

// The JSON loses nothing, not even the order of the puffs.
pub proof fn reads_back(keepsake: Keepsake) {
  claim json.try_decode<Keepsake>(json.encode(keepsake)) == keepsake
}
