import json
import test_tabs { BrowserTab, becomes_true, css, open_tab }
import ./finishing { Finishing }
import ./keepsake { Keepsake }
import ./picture
import ./samples
import ./steps { drawn, hold, saved_file, settle }

with test_tabs

test "a file that's saved while a cloud is swelling has it finished, and has no handles" {
  tab = open_tab("/")
  tab.type("A line of the story", "<Wind> & co")
  hold(tab, [(300, 200), (900, 200)])
  tab.pointer_up()
  tab.click("Save as SVG")
  settle()

  [file] = tab.downloads() else panic("one file")
  svg = file.text()
  expect file.name == "stitched-clouds.svg"
  expect svg.contains(`stop-color="#2f74b5"`)
  expect svg.starts_with(`<svg xmlns="http://www.w3.org/2000/svg"`)
  expect (drawn(tab, "outline") + drawn(tab, "lining")).count(it => svg.contains("d=\"{it}\""))
    == 10
  expect svg.contains("&lt;Wind&gt; &amp; co") and not svg.contains("handle")
}

test "a saved file carries the picture, the line and the choice of shadows" {
  tab = open_tab("/")
  tab.type("A line of the story", "Rain & shine")
  tab.click("Show the shadows")
  expect keepsake.found_in(saved_file(tab)) == Keepsake {
    picture: picture.first_visit(),
    finishing: Finishing { caption: "Rain & shine", has_shadows: false },
  }
}

test "the page warns on saving a line that's too long to be opened again" {
  tab = open_tab("/")
  length = each(90, 91)
  tab.store(:local, "touches", json.encode(Finishing { caption: "a".repeat(length) }))
  expect (keepsake.found_in(saved_file(tab)) is none) == (length == 91)
  expect tab.texts(css(".toast")).any(it => it.contains("too long")) == (length == 91)
}

test "the shadows in a saved file are cut off at the sheet's edge" {
  (before_shadows, _) = saved_file(open_tab("/")).cut_text(`class="shadows"`)
  expect before_shadows.contains("clip-path=")
}

fn saved_caption(tab: BrowserTab) -> Text {
  svg = saved_file(tab)
  (before_end, _) = svg.cut_text("</text>")
  before_end.cut_last('>').1 else panic("a caption has a tag")
}

test "a line break from a word processor is saved as a space" {
  tab = open_tab("/")
  tab.type("A line of the story", "")
  tab.paste("A line of the story", "Up went\u{b}the sun")
  expect saved_caption(tab) == "Up went the sun"
}

test "words that look like a color are saved as they were written" {
  tab = open_tab("/")
  tab.type("A line of the story", `She chose "#c0c0c0ff" thread`)
  expect saved_caption(tab) == `She chose "#c0c0c0ff" thread`
}

// This is the rule for a character in XML 1.0, less the tab and the line breaks, which some drawing
// programs drop.
fn is_safe_in_svg(letter: Char) -> Bool {
  letter is ' '..='\u{d7ff}' | '\u{e000}'..='\u{fffd}' | '\u{10000}'..='\u{10ffff}'
}

test "each character is saved as it was written, or as a space if SVG can't hold it" {
  var words = `<a fill="#102030ff"> &lt; "#102030ff`, expected = copy words
  for start in [0, 0x2000, 0xd780, 0xff80, 0x1f300] {
    for code in start..start + 0x100 {
      letter = Char.of(u32(code)) else continue
      words.push_char(letter)
      expected.push_char(if is_safe_in_svg(letter) { letter } else { ' ' })
    }
  }

  tab = steps.open_with([], sheet.Point(2400, 200))
  tab.store(:local, "touches", json.encode(Finishing { caption: words }))
  found = saved_caption(tab).replace("&lt;", "<").replace("&gt;", ">").replace("&amp;", "&")
  expect found == expected
}

// test/pixels.mjs looks at what's in the PNG.
fn saved_png(tab: BrowserTab) -> List<u8> {
  count = tab.downloads().size
  tab.press_in("Save clouds as PNG", "enter")
  expect becomes_true(10s, () => tab.downloads().size > count)
  expect tab.downloads()[count].name == "stitched-clouds.png"
  tab.downloads()[count].body
}

test "the PNG has the artwork's size in pixels, or the sheet's with the hills" {
  tab = open_tab("/")
  plain = saved_png(tab)
  expect plain.be32(16) == 4800 and plain.be32(20) == 3000
  steps.use_artwork(tab, samples.png(333, 777))
  over_artwork = saved_png(tab)
  expect over_artwork.be32(16) == 333 and over_artwork.be32(20) == 777
}

test "a PNG that's saved while a cloud is swelling has it finished, and has no line or shadows" {
  tab = open_tab("/")
  steps.use_artwork(tab, samples.png(480, 300))
  before = saved_png(tab)
  tab.click("Scribble one for me")
  early = saved_png(tab)
  settle()
  tab.type("A line of the story", "Other")
  tab.click("Show the shadows")
  expect early != before and early == saved_png(tab)
}
