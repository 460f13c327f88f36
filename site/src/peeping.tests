// What the page shows while a cloud is over the sun's face.
import test_tabs { BrowserTab, becomes_true, css, open_tab }
import ./puff { Puff }
import ./samples { mound }
import ./sheet { Point }
import ./steps { drawn, has_ring, hold, open_with, stroke, strokes_of, sun_place, tally }
import ./vector { Vector }

with test_tabs

const peeping = Point(2400, 1150)

// Where each of a cloud's stitches comes up.
fn holes(tab: BrowserTab, cloud: Int) -> List<Point> {
  strokes_of(drawn(tab, "lining")[cloud]).map(stitch => stitch[0])
}

// In these skies, a sun that has the ring also sews nothing, and leaves the whole sky in shadow.
fn shows_as_hidden(tab: BrowserTab) -> Bool {
  is_ringed = has_ring(tab)
  expect tab.has_text(css(".hint"), "nothing is sewn") == is_ringed
  expect (tab.attribute(css(".shadows"), "d") == "M0 0H4800V3000H0Z") == is_ringed
  is_ringed
}

test "a stored picture whose sun is peeping opens with silver, and with no ring or hint" {
  tab = open_with([mound], peeping)
  expect holes(tab, 0).count(it => 2210 <= it.x <= 2590 and it.y < 1200) >= 8
  expect tally(tab) == "1 cloud, 1 puff, {holes(tab, 0).size} stitches"
  expect not shows_as_hidden(tab) and sun_place(tab) == [2400, 1150]
}

test "a clear sun has the stitches and the one shadow of its center" {
  tab = open_with([mound], Point(2400, 900))
  expect tally(tab) == "1 cloud, 1 puff, 16 stitches" and not shows_as_hidden(tab)
  expect tab.attribute(css(".shadows"), "d")
    == "M2698 1233L8800 8055L2400 10500L-4000 8055L2102 1233Z"
  expect tab.count(css("#artwork > g > .shadows")) == 1
}

test "a sun whose face is covered is hidden, though its rays show" {
  tab = if each(true, false) {
    open_with([mound], Point(2400, 1300))
  } else {
    open_with([Puff(2250, 1500, 300), Puff(2550, 1500, 300)], Point(2400, 1500))
  }

  expect shows_as_hidden(tab) and drawn(tab, "lining") == [""]
  expect tab.count(css("#artwork > g > .shadows")) == 1
}

test "a peeping sun gives another cloud a lining, and a thread that parts it" {
  tab = open_with([mound, Puff(1200, 600, 200), Puff(1450, 600, 200)], peeping)
  expect holes(tab, 1).size >= 12 and tab.count(css(".bead")) == 1
  stroke(tab, [steps.bead_place(tab, 1)])
  expect steps.cloud_count(tab) == 3
}

test "the silver is there during a drag, and is the same however the sun got there" {
  tab = open_tab("/")
  before = drawn(tab, "lining")
  expect tally(tab) == "4 clouds, 28 puffs, 89 stitches"
  hold(tab, [(1900, 450), (2400, 1020)])
  during = drawn(tab, "lining")
  expect holes(tab, 0).count(it => it.squared_distance(Point(2400, 1020)) < 190 * 190) >= 7
  expect during[2] != "" and not shows_as_hidden(tab)
  tab.pointer_up()
  expect drawn(tab, "lining") == during

  tab.click("Undo")
  expect drawn(tab, "lining") == before
  tab.click("Redo")
  tab.reload()
  expect drawn(tab, "lining") == during

  stroke(tab, [(2400, 1020), (2400, 2200)])
  stroke(tab, [(2400, 2200), (2400, 1400), (2400, 1020)])
  expect sun_place(tab) == [2400, 1020] and drawn(tab, "lining") == during
}

test "a cloud that's carried over the sun is lined until it hides all of the face" {
  expected = drawn(open_with([mound], peeping, browser: "other"), "lining")
  tab = open_with([Puff(1000, 1500, 400)], peeping)
  tab.click("Move")
  hold(tab, [(1000, 1500), (2400, 1200)])
  expect shows_as_hidden(tab) and drawn(tab, "lining") == [""]
  tab.point_at(css("#sheet"), 2400.0, 1500.0)
  expect not shows_as_hidden(tab) and drawn(tab, "lining") == expected
}

test "the silver is the same over artwork, in the saved SVG, and when that's opened elsewhere" {
  x = each(2400, 600)
  tab = open_with([Puff(x, 1500, 400)], Point(x, 1150))
  [lining] = drawn(tab, "lining") else panic("one cloud")
  steps.use_artwork(tab, samples.png(1200, 1500))
  expect holes(tab, 0).size >= 8 and drawn(tab, "lining") == [lining] and not shows_as_hidden(tab)
  file = steps.saved_file(tab)
  expect file.contains(lining)

  other = open_tab("/", browser: "other")
  steps.open_file(other, file)
  expect becomes_true(10s, () => sun_place(other) == [x, 1150])
  expect drawn(other, "lining") == [lining] and other.is_visible(css(".paper img"))
}

test "a peeping sun is dragged by the part of its face that's covered, with any tool" {
  tab = open_with([mound], peeping)
  tab.click(each("Scribble", "Move", "Rub out"))
  stroke(tab, [(2400, 1300), (2000, 700)])
  expect sun_place(tab) == [2000, 550] and tally(tab).starts_with("1 cloud, 1 puff")
  expect drawn(tab, "outline")[0].starts_with("M2800 1500")
}

test "a bead that's beside a peeping sun doesn't take a press on its face, and can be pulled" {
  sun = Point(2400, 1200)
  tab = open_with([Puff(2300, 1050, 60), Puff(2260, 1000, 60)], sun)
  (x, y) = steps.bead_place(tab, 1)
  bead = Vector(F64(x), F64(y))
  press = Vector.at(sun).plus(Vector.polar(Vector.at(sun).angle_to(bead), 185.0)).rounded()
  expect bead.distance(Vector.at(sun)) > 226.0 and bead.distance(Vector.at(press)) < 100.0
  hold(tab, [(press.x, press.y), (press.x, press.y - 500)])
  expect sun_place(tab) == [2400, 700]

  tab.press("escape")
  tab.pointer_up()
  hold(tab, [(x, y), (x, y + 300)])
  expect tab.has_text(css(".hint"), "Keep pulling") and sun_place(tab) == [2400, 1200]
}
