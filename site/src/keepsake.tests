import ./puff { Puff }
import ./samples
import ./sheet
import ./vector { Vector }

const drawing = `<svg xmlns="http://www.w3.org/2000/svg"><text>Hello</text></svg>`

fn with_caption(caption: Str) -> Keepsake {
  Keepsake { picture: picture.first_visit(), finishing: Finishing { caption, has_shadows: false } }
}

fn comes_back(keepsake: Keepsake) -> Bool { found_in(keepsake.tucked_into(drawing)) == keepsake }

test "whatever is tucked into a drawing is found there again, just as it was" (
  puffs: List<Puff>,
  sun_move: (i16, i16),
  words: Text,
  has_shadows: Bool,
) {
  var work = picture.first_visit()
  work.clear()
  work.move_sun(Vector(F64(sun_move.0), F64(sun_move.1)))
  _ = work.add(puffs.map(it => Puff { ..it, center: it.middle().nearest_in_sky(:hills) }))
  caption = words.first_bytes(max_caption)
  expect comes_back(Keepsake { picture: work, finishing: Finishing { caption, has_shadows } })
}

test "a line comes back even if it looks like markup, an escape or a keepsake" {
  caption =
    each("", " a\r\n\tb ", "]]> <!-- &lt; &", `\ufffe \u003c \`, end_tag + start_tag, "</svg>")
  expect comes_back(with_caption(caption))
}

test "every character comes back, and is written in a way that XML can hold" {
  for start in [0, 0x2000, 0xd780, 0xff80, 0x1f300] {
    for code in start..start + 0x100 {
      kept = with_caption("{Char.of(u32(code)) else continue}")
      file = kept.tucked_into("<svg></svg>")
      expect found_in(file) == kept
        and not file.contains("&")
        and file.bytes.count(it => it == '<') == 4
      expect not file.chars.list().any(it => it < ' ' or it is '\u{fffe}' | '\u{ffff}')
    }
  }
}

test "a line may be just as long as its field allows, where an emoji counts twice" {
  (letter, most) = each(("a", 90), ("雲", 90), ("🌞", 45))
  expect comes_back(with_caption(letter.repeat(most)))
  expect found_in(with_caption(letter.repeat(most) + "a").tucked_into(drawing)) is none
}

test "a sky of 500 puffs comes back, but one of 501 is refused" {
  var full = with_caption("")
  full.picture.clear()
  expect full.picture.add(samples.strewn(1, 500)) and comes_back(full)
  one_more = `"puffs":[` + json.encode(Puff(500, 500, 100)) + ","
  expect found_in(full.tucked_into(drawing).replace(`"puffs":[`, one_more)) is none
}

test "a keepsake with a part that's missing or out of bounds is refused" {
  file = with_caption("Hi").tucked_into(drawing)
  first = `"puffs":[`
  (part, altered) = each(
    (`"sun":{"x":1900,"y":450}`, `"sun":{"x":5900,"y":100}`),
    (first, first + `{"center":{"x":500,"y":2900},"radius":100},`),
    (first, first + `{"center":{"x":500,"y":500},"radius":401},`),
    (first, first + `{"center":{"x":500,"y":500},"radius":0},`),
    (first, first + `{"center":{"x":500.5,"y":500},"radius":100},`),
    (`,"line":"Hi"`, ""),
    (`,"has_shadows":false`, ""),
    (`"has_shadows":false`, `"has_shadows":null`),
  )
  expect found_in(file) is not none and found_in(file.replace(part, altered)) is none
}

test "a file that's cut short, or that isn't an SVG, is refused" {
  file = with_caption("Hi").tucked_into(drawing)
  for size in 0..file.size { expect found_in(file.first_bytes(size)) is none }
  expect found_in("<html>{file}</html>") is none and found_in(drawing) is none
}

// Illustrators keep their files, so this one has to go on opening.
test "a file in the first format opens, even with a heading and a last line break" {
  file = `<?xml version="1.0"?><svg><metadata id="stitched-clouds">{"picture":{"puffs":[`
    + `{"center":{"x":900,"y":800},"radius":70}],"sun":{"x":300,"y":200}},`
    + `"line":"A \u0026 B","has_shadows":true}</metadata></svg>`
  found = found_in(file + "\n") else panic("it opens")
  expect found.picture.puffs == [Puff(900, 800, 70)] and found.picture.sun == sheet.Point(300, 200)
  expect found.finishing == Finishing { caption: "A & B", has_shadows: true }
}

fn with_artwork(name: Str) -> Keepsake {
  var kept = with_caption(`<image href="data:;base64,AAAA"/>`)
  kept.picture.use_artwork(Artwork { name, width: 1200, height: 1500 })
  kept.picture.move_sun(Vector(0.0, 5000.0))
  kept
}

test "the artwork's bytes come back just as they were, with the rest of the picture" (
  rest: List<u8>,
) {
  bytes = each(samples.small_png, [0xff, 0xd8, 0xff]) + rest
  file = with_artwork("any name").tucked_into(drawing, bytes: bytes)
  found = found_in(file) else panic("it opens")
  expect found == with_artwork(enclosed) and found.artwork_in(file) == bytes
  expect file.contains(if bytes[0] == 0xff { "data:image/jpeg;" } else { "data:image/png;" })
}

test "a picture whose artwork was lost comes back with its blank page" {
  file = with_artwork("any name").tucked_into(drawing)
  found = found_in(file) else panic("it opens")
  expect found == with_artwork(lost) and found.artwork_in(file) is none
}

test "artwork that's only a link, or has been taken out, is refused" {
  file = with_artwork("").tucked_into(drawing, bytes: samples.small_png)
  found = found_in(file) else panic("it opens")
  link = "data:image/png;base64,{codec.base64(samples.small_png)}"
  expect found.artwork_in(
    file.replace(link, each("sky.png", "https://a.example/sky.png", ""))
  ) fails Refusal.linked
  expect found.artwork_in(file.replace("<image ", "<g ")) fails Refusal.linked
  expect found.artwork_in(file.replace(link, link + "!")) fails Refusal.damaged
}

test "an image in a file that has the hills is left there" {
  file = with_caption("").tucked_into(`<svg><image href="data:image/png;base64,AAAA"/></svg>`)
  expect with_caption("").artwork_in(file) is none
}
