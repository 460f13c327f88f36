// The ring and the hint that help to find a sun whose face can't be seen.
import test_tabs { BrowserTab, css }
import ./puff { Puff }
import ./samples { mound }
import ./sheet { Point }
import ./steps { has_ring, hold, open_with, stroke, sun_place, tally }

with test_tabs

const low_pair = [Puff(500, 2200, 300), Puff(700, 2200, 300)]
const low_sun = Point(600, 2350)

test "a sun that peeps only behind the hills, off the sheet or in a pinhole has the ring" {
  skies: List<(List<Puff>, Point, Int)> = [
    (low_pair, low_sun, 8),
    ([Puff(2000, 200, 260), Puff(2200, 200, 260)], Point(2100, 100), 8),
    (samples.ring_of(4, Point(2400, 1400), 255.0, 250), Point(2400, 1400), 0),
  ]

  (puffs, sun, stitches) = each(skies)
  tab = open_with(puffs, sun)
  expect has_ring(tab) and tally(tab).ends_with(", {stitches} stitches")
  expect tab.has_text(css(".hint"), "nothing is sewn") == (stitches == 0)

  // The ring goes as soon as the face shows, and not only at the end of the drag.
  hold(tab, [(sun.x, sun.y), (3600, 900)])
  expect not has_ring(tab)
  tab.pointer_up()
  expect sun_place(tab) == [3600, 900]
}

test "a face that shows over artwork has no ring, until the hills are back" {
  tab = open_with(low_pair, low_sun)

  // The second leaves the sun in the margin.
  steps.use_artwork(tab, each(samples.png(4800, 3000), samples.png(10, 30)))
  expect not has_ring(tab) and tally(tab).ends_with(", 8 stitches")
  tab.click("Back to the hills")
  expect has_ring(tab)
}

test "a low sun in an empty sky has no ring, and nor has one that peeps over a cloud" {
  expect not has_ring(open_with([], low_sun))
  tab = open_with([mound], Point(2400, 1250), browser: "other")
  expect not has_ring(tab) and tally(tab) == "1 cloud, 1 puff, 10 stitches"
  stroke(tab, [(2400, 1250), (2400, 1300)])
  expect has_ring(tab) and tab.has_text(css(".hint"), "nothing is sewn")
}

test "a sun that sinks behind a cloud gets its ring before it loses its last stitches" {
  (y, stitches, hint) = each(
    (1260, 10, "Scribble a cloud, drag the sun, or pull a loose thread by its bead."),
    (1280, 4, "The sun is peeping where you can’t see it. Drag it out by its ring."),
    (1285, 0, "The sun is behind a cloud, so nothing is sewn. Drag it out by its ring."),
  )
  tab = open_with([mound], Point(2400, y))
  expect tally(tab) == "1 cloud, 1 puff, {stitches} stitches" and has_ring(tab) == (y > 1260)
  expect tab.texts(css(".hint")) == [hint]
}

test "the ring isn't in the saved SVG" {
  tab = open_with(low_pair, low_sun)
  file = steps.saved_file(tab)
  expect has_ring(tab) and file.contains(`class="sun"`)
  expect not file.contains("handle") and not file.contains("lost")
}

test "the hills are all below 2400, where the ring's rule takes them to be" {
  tab = open_with([], low_sun)
  for cloth in ["dots", "gingham"] {
    expect steps.edges_of(tab, css("path[fill='url(#{cloth})']"))[2] >= 2400
  }
}
