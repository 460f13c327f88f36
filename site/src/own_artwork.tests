// What the page does with the illustrator's artwork. portfolio.tests has how it's stored.
import json
import test_tabs { BrowserTab, css, open_tab }
import ./finishing
import ./puff { Puff }
import ./samples { png }
import ./sheet { Point }
import ./steps { edges_of, open_with, says, stroke, sun_place, tally, use_artwork }

with test_tabs

const artwork = css(".paper img")

fn has_hills(tab: BrowserTab) -> Bool {
  has_them = tab.count(css("#sky, #gingham")) == 2
  expect tab.count(css(".paper")) == Int(not has_them)
  expect tab.is_disabled("Back to the hills") == has_them
  has_them
}

test "artwork takes the hills' place and moves nothing, as one step of Undo" {
  tab = open_tab("/")
  use_artwork(tab, png(3000, 3000))
  expect edges_of(tab, artwork) == [900, 3900, 0, 3000] and not has_hills(tab)
  expect tally(tab) == "4 clouds, 28 puffs, 89 stitches" and sun_place(tab) == [1900, 450]
  use_artwork(tab, png(600, 300))
  expect edges_of(tab, artwork) == [0, 4800, 300, 2700]

  tab.click("Undo")
  expect edges_of(tab, artwork) == [900, 3900, 0, 3000]
  tab.click("Undo")
  expect has_hills(tab) and tab.is_disabled("Undo")
  tab.click("Redo")
  expect edges_of(tab, artwork) == [900, 3900, 0, 3000]
}

test "the margin is worked in, and a cloud there shades the page" {
  tab = open_with([Puff(700, 1500, 300), Puff(2400, 1500, 200)], Point(200, 1500))
  use_artwork(tab, png(1200, 1500))
  expect steps.drawn(tab, "lining").map(it => steps.strokes_of(it).size) == [13, 0]
  tab.click("Rub out")
  stroke(tab, [(700, 1500)])
  expect tally(tab) == "1 cloud, 1 puff, 14 stitches"
}

test "Clear sky picks up the pencil, and leaves a low sun, the artwork and the line" {
  tab = open_tab("/")
  use_artwork(tab, png(1200, 1500))
  tab.type("A line of the story", "Rain")
  tab.click("Move")
  stroke(tab, [(1900, 450), (1900, 2990)])
  expect sun_place(tab) == [1900, 2900]

  tab.click("Clear sky")
  expect steps.cloud_count(tab) == 0 and tab.attribute("Scribble", "aria-pressed") == "true"
  expect sun_place(tab) == [1900, 2900] and edges_of(tab, artwork) == [1200, 3600, 0, 3000]
  expect tab.texts(css(".caption")) == ["Rain"]
}

test "Back to the hills raises what's too low, and one Undo puts it all back" {
  tab = open_with(
    [Puff(2000, 1300, 200), Puff(2250, 1200, 200), Puff(2000, 2100, 150)],
    Point(4000, 400),
  )
  use_artwork(tab, png(300, 300))
  tab.click("Move")
  stroke(tab, [(2000, 1300), (2000, 2800)])
  stroke(tab, [(4000, 400), (4000, 3000)])
  low = tab.stored(:local, "picture")
  expect steps.cloud_count(tab) == 2 and sun_place(tab) == [4000, 2900]

  tab.press_in("Back to the hills", "enter")
  risen = [Puff(2000, 2350, 200), Puff(2250, 2250, 200), Puff(2000, 2100, 150)]
  expect tab.stored(:local, "picture") == steps.stored_form(risen, Point(4000, 2350))
  expect tally(tab) == "1 cloud, 3 puffs, 20 stitches" and has_hills(tab)
  tab.press("ctrl+z")
  expect tab.stored(:local, "picture") == low and tab.is_visible(artwork)
}

test "Back to the hills is refused for a cloud that's too tall, and isn't a step" {
  tab = open_tab("/")
  steps.lay_over_artwork(
    tab,
    List.filled_by(10, i => Puff(1000, 100 + 300 * i, 200)),
    Point(4000, 2900),
  )
  before = tab.stored(:local, "picture")
  tab.click("Back to the hills")
  expect says(tab, "too tall") and tab.is_disabled("Undo")
  expect tab.stored(:local, "picture") == before and tab.is_visible(artwork)
}

test "any other file is refused with its reason, and changes nothing" {
  set_time_limit(120s)
  tab = open_tab("/")
  use_artwork(tab, png(3000, 1000))
  for key in ["left", "left", "ctrl+z"] { tab.press_in(css(".sun-handle"), key) }
  before = tab.stored(:local, "picture")
  var heavy = png(10, 10)
  heavy.grow_by(20_000_001 - heavy.size, 0)
  others: List<(List<u8>, Str)> = [
    ([], "is empty"),
    ("A blue sky".bytes, "isn’t a PNG or a JPEG"),
    (`<svg xmlns="http://www.w3.org/2000/svg" width="9" height="9"/>`.bytes, "isn’t a PNG"),
    (png(8001, 4000), "over 8,000 pixels"),
    (png(3001, 1000), "more than three times"),
    (heavy, "over 20,000,000 bytes"),
    (png(300, 300)[..33], "is damaged"),
    (png(300, 300)[..6000], "is damaged"),
  ]

  for (other, reason) in others {
    use_artwork(tab, other)
    expect says(tab, reason) and tab.stored(:local, "picture") == before
    tab.click("Dismiss")
  }

  expect edges_of(tab, artwork) == [0, 4800, 700, 2300]
  for (step, x) in [("Redo", 1700), ("Undo", 1800), ("Undo", 1900)] {
    tab.click(step)
    expect sun_place(tab) == [x, 450]
  }
}

test "the file buttons each take one line, fit a phone, and need no scrolling on a laptop" {
  tab = open_tab("/")
  use_artwork(tab, png(100, 300))
  for (width, height) in [(320, 740), (390, 740), (844, 390), (1280, 800)] {
    tab.resize(width, height)
    boxes = tab.bounding_boxes(css(".files button"))
    expect not tab.overflows_horizontally(css("html, .files button"))
    expect boxes.all(box => box.height < 40.0 and boxes.count(it => it.overlaps(box)) == 1)
  }

  expect tab.bounding_box(css("body")).height == 800.0
}

test "a line in any script stays inside the narrowest page and the lowest, and has a dark edge" {
  set_time_limit(120s)
  tab = open_tab("/")
  use_artwork(tab, each(png(10, 30), png(30, 10)))
  page = edges_of(tab, artwork)
  for letters in ["o", "m", "W", "WWWWWW ", "Щ", "ش", "雲", "⛅", "🐑", "the sun "] {
    for count in [8, 24, 90] {
      caption = letters.repeat(count / letters.char_count())
      tab.store(:local, "touches", json.encode(finishing.Finishing { caption }))
      line = edges_of(tab, css(".caption"))
      expect page[0] < line[0] and line[1] < page[1] and page[2] < line[2] and line[3] < page[3]
    }
  }

  expect tab.attribute(css(".caption[fill='#fff6e0']"), "stroke") == "#1d2440"
}

test "a cloud that's asked for lands on the page" {
  tab = open_with([], Point(2400, 1500))
  use_artwork(tab, png(10, 30))
  tab.set_frame_rate(8)
  tab.click("Scribble one for me")
  steps.settle()
  cloud = edges_of(tab, css(".outline"))
  expect 1900 < (cloud[0] + cloud[1]) / 2 < 2900
}
