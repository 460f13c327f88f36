// The illustrator's own artwork.
import json { Json }

pub const max_bytes = 20_000_000
pub const max_side = 8000
pub const max_aspect = 3

pub type Side = Int where 1 <= it <= max_side

// A picture holds just this much of it. `name` says where its bytes are, and the sides are in
// pixels, once it has been turned as its camera recorded.
pub data Artwork is Json { name: Text, width: Side, height: Side }
  where width <= max_aspect * height and height <= max_aspect * width

// Each reason follows "That file", or "That file’s artwork".
pub table Refusal | reason: Str {
  empty           | "is empty"
  too_heavy       | "is over 20,000,000 bytes"
  other_format    | "isn’t a PNG or a JPEG"
  too_large       | "is over 8,000 pixels on a side"
  too_narrow      | "has one side more than three times the other"
  damaged         | "is damaged, or couldn’t be read"
  linked          | "is only a link, or is missing"
}

pub table Format | media_type: Str {
  png            | "image/png"
  jpeg           | "image/jpeg"
}

const png_start: [u8] = [0x89, 'P', 'N', 'G', 13, 10, 26, 10]
const jpeg_start: [u8] = [0xff, 0xd8, 0xff]

pub fn format_of(bytes: [u8]) -> Format? {
  if bytes.starts_with(png_start) { return :png }
  if bytes.starts_with(jpeg_start) { :jpeg } else { none }
}

pub fn sized(name: Str, width: Int, height: Int) -> Artwork fails Refusal {
  claim succeeds
    == (1 <= width <= 8000 and 1 <= height <= 8000 and width <= 3 * height and height <= 3 * width)
  claim if succeeds {
    result.name == name and result.width == width and result.height == height
  }

  if min(width, height) < 1 { fail Refusal.damaged }
  if max(width, height) > max_side { fail Refusal.too_large }
  if max(width, height) > max_aspect * min(width, height) { fail Refusal.too_narrow }
  Artwork { name, width, height }
}

// Refuses whatever can be refused without decoding it, since a small file may unpack to gigabytes.
pub fn screen(bytes: [u8]) -> Format fails Refusal {
  claim if succeeds { 0 < bytes.size <= 20_000_000 }
  claim if succeeds {
    bytes.starts_with(if result == :png { png_start } else { jpeg_start })
  }

  if bytes.is_empty() { fail Refusal.empty }
  if bytes.size > max_bytes { fail Refusal.too_heavy }
  format = format_of(bytes) else fail Refusal.other_format
  sides = if format == :png { png_sides(bytes) } else { jpeg_sides(bytes) }

  // A quarter turn makes no difference to the limits.
  (width, height) = sides else fail Refusal.damaged
  _ = sized("", width, height)
  format
}

fn png_sides(bytes: [u8]) -> (Int, Int)? { (Int(try bytes.be32(16)), Int(try bytes.be32(20))) }

// Steps from segment to segment as far as the frame's, so it isn't misled by a thumbnail. Like a
// browser, it passes over padding and stray bytes between them.
fn jpeg_sides(bytes: [u8]) -> (Int, Int)? {
  var at = 2
  loop {
    match try bytes.be16(at) {
      0xffc0..=0xffc3 | 0xffc5..=0xffc7 | 0xffc9..=0xffcb | 0xffcd..=0xffcf =>
        return (Int(try bytes.be16(at + 7)), Int(try bytes.be16(at + 5)))
      0xffc4 | 0xffcc | 0xffdb..=0xfffe => at += 2 + Int(try bytes.be16(at + 2))
      else => at += 1
    }
  }
}
