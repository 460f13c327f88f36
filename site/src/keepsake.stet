// What a saved SVG carries besides its drawing, so that it can be opened and worked on again.
import codec
import json { Json }
import markup
import ./artwork { Artwork, Refusal }
import ./finishing { Finishing }
import ./frame
import ./picture { Picture }

// This is in UTF-16 units, as the browser counts what's typed in a field.
pub const max_caption = 90

const start_tag = `<metadata id="stitched-clouds">`
const end_tag = "</metadata>"

// In a file, the artwork's name says only whether its bytes are there.
const enclosed = "enclosed"
const lost = "lost"

pub data Keepsake { picture: Picture, finishing: Finishing }

// How files spell it. They have their own name for the caption, and may leave nothing out.
data Spelling { picture: Picture, line: Text, has_shadows: Bool }

Spelling is Json { is_saved = true }

fn to_json(kept: Keepsake) -> Text {
  (line, has_shadows) = (kept.finishing.caption, kept.finishing.has_shadows)
  json.encode(Spelling { picture: kept.picture, line, has_shadows })
}

fn from_json(text: Str) -> Keepsake? {
  Spelling { picture, line, has_shadows } = try json.try_decode<Spelling>(text)
  Keepsake { picture, finishing: Finishing { caption: line, has_shadows } }
}

// The drawing, with the keepsake where no viewer shows it, and with any artwork behind it.
// `bytes` has the artwork's file, unless that was lost.
pub fn Keepsake.tucked_into(self, drawing: Str, bytes: List<u8>? = none) -> Text {
  (root, some(rest)) = drawing.cut('>') else panic("a drawing starts with a tag")
  var kept = copy self, behind = ""
  if @picture.artwork is some(shown) {
    kept.picture.use_artwork(Artwork { ..shown, name: if bytes is none { lost } else { enclosed } })

    behind = artwork_page(shown, bytes)
  }

  // What XML would take for markup, or can't hold at all, is written as one of JSON's escapes.
  escaped = markup.json_for_script(to_json(kept))
    .replace("\u{fffe}", `\ufffe`)
    .replace("\u{ffff}", `\uffff`)
  "{root}>{start_tag}{escaped}{end_tag}{behind}{rest}"
}

// A drawing program that reads SVG 1.1 knows only xlink's href.
fn artwork_page(shown: Artwork, bytes: List<u8>?) -> Text {
  page = frame.of(shown)
  place = "x=\"{page.left}\" y=\"{page.top}\" width=\"{page.width()}\" height=\"{page.height()}\""
  paper = "<rect {place} fill=\"#ffffff\"/>"
  file = bytes else return paper
  format = artwork.format_of(file) else panic("artwork has been screened")
  "{paper}<image {place} xmlns:xlink=\"http://www.w3.org/1999/xlink\" "
    + "xlink:href=\"data:{format.media_type};base64,{codec.base64(file)}\"/>"
}

// The bytes of the artwork that this keepsake was found with. There are none if it has the hills,
// or was saved with a blank page.
pub fn Keepsake.artwork_in(self, file: Str) -> List<u8>? fails Refusal {
  if (try @picture.artwork).name == lost { return none }
  (_, some(image)) = file.cut_text("<image ") else fail Refusal.linked
  (_, some(link)) = image.cut('>').0.cut_text(`href="data:`) else fail Refusal.linked
  (_, some(encoded)) = link.cut('"').0.cut_text(";base64,") else fail Refusal.other_format
  codec.from_base64(encoded) else fail Refusal.damaged
}

// Returns none unless the file is a whole SVG, with a keepsake that the page could have made.
pub fn found_in(file: Str) -> Keepsake? {
  claim if result is some(found) { found.finishing.caption.utf16_size() <= max_caption }

  svg = file.trim()
  is_whole = (svg.starts_with("<svg") or svg.starts_with("<?xml")) and svg.ends_with("</svg>")
  if not is_whole { return none }
  (_, some(rest)) = svg.cut_text(start_tag) else return none
  (text, some(_)) = rest.cut_text(end_tag) else return none
  found = try from_json(text)
  if found.finishing.caption.utf16_size() <= max_caption { found } else { none }
}

// The JSON loses nothing, not even the order of the puffs.
pub proof fn reads_back(keepsake: Keepsake) { claim from_json(to_json(keepsake)) == keepsake }
