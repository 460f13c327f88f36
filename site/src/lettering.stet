// Fits the caption to its page. SVG text doesn't wrap, so this goes by a generous guess at its
// width.
import unicode
import ./vector { whole }

const full_size = 128

// A caption that would be smaller than this is set in several rows.
const least_size = 72

// The rows, run together, are the whole caption.
pub data Setting { size: Int, rows: List<Text> }

pub fn set(words: Str, page_width: F64, may_wrap: Bool) -> Setting {
  room = whole(page_width * 11.0 / 12.0)
  caption = without_breaks(words)
  size = min(room / ems(words), full_size)
  if size >= least_size or not may_wrap { return Setting { size, rows: [caption] } }
  Setting { size: least_size, rows: wrapped(caption, room / least_size) }
}

// These are named as in HTML.
pub type Direction = ltr | rtl

// A caption reads the way that its first letter does. Digits and marks have no say.
pub fn direction_of(words: Str) -> Direction {
  first = words.chars.list().first_where(unicode.is_letter) else return :ltr
  if is_right_to_left(first) { :rtl } else { :ltr }
}

// Unicode keeps these blocks for the scripts that are written from right to left.
fn is_right_to_left(letter: Char) -> Bool {
  letter is '\u{590}'..='\u{8ff}' | '\u{fb1d}'..='\u{fdff}' | '\u{fe70}'..='\u{feff}'
    or letter is '\u{10800}'..='\u{10fff}' | '\u{1e800}'..='\u{1efff}'
}

// A row ends after its last space, or between two letters if it has none.
fn wrapped(caption: Str, most_ems: Int) -> List<Text> {
  var rows = List<Text>(), row = "", word = ""
  for letter in unicode.graphemes(caption) {
    if not row.is_empty() and ems(row + word + letter) > most_ems {
      rows.push(replace(edit row, ""))
    }

    if not word.is_empty() and ems(word + letter) > most_ems { rows.push(replace(edit word, "")) }
    word += letter
    if letter == " " { row += replace(edit word, "") }
  }

  rows + [row + word]
}

fn ems(words: Str) -> Int {
  narrow = words.bytes.count(byte => byte is 'a'..='l' | 'n'..='v' | 'x'..='z' | ' ' | ',' | '.')
  emoji = words.chars.list().count(is_emoji)
  max(words.char_count() - narrow / 2 + emoji / 4, 1)
}

// An emoji is a quarter wider than the widest letter.
fn is_emoji(sign: Char) -> Bool { sign is '\u{2190}'..='\u{2bff}' | '\u{1f000}'..='\u{1faff}' }

// A file with a control character in it isn't XML, and pasted text may have one for a line break.
fn without_breaks(words: Str) -> Text {
  var caption = ""
  for letter in words.chars {
    caption.push_char(if letter < ' ' or letter is '\u{fffe}' | '\u{ffff}' { ' ' } else { letter })
  }

  caption
}
