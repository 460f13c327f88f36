// The part of the sheet that's the book's page. The rest, if there is any, is its margin.
import ./artwork { Artwork }
import ./sheet

// A pixel of artwork can be smaller than a unit, so its page is fitted in this many parts of one.
const parts = 1000

// In the sheet's units. A page is always centered.
pub data Frame { left: F64, top: F64 }

pub fn Frame.width(self) -> F64 { F64(sheet.width) - 2.0 * @left }
pub fn Frame.height(self) -> F64 { F64(sheet.height) - 2.0 * @top }
pub fn Frame.bottom(self) -> F64 { @top + @height() }

pub fn of(artwork: Artwork?) -> Frame {
  (left, top) = if artwork is some(shown) { margins(shown) } else { (0, 0) }
  Frame { left: F64(left) / F64(parts), top: F64(top) / F64(parts) }
}

// The margin at each side, and that above and below, in parts of a unit.
fn margins(shown: Artwork) -> (Int, Int) {
  spec across = sheet.width * parts - 2 * result.0
  spec down = sheet.height * parts - 2 * result.1

  // The page is whole on the sheet, reaches two of its edges, and has the artwork's shape.
  claim result.0 >= 0 and result.1 >= 0 and (result.0 == 0 or result.1 == 0)
  claim -2 * shown.width < across * shown.height - down * shown.width < 2 * shown.height

  spare = (sheet.width * shown.height - sheet.height * shown.width) * parts
  if spare >= 0 { (spare / (2 * shown.height), 0) } else { (0, -spare / (2 * shown.width)) }
}
