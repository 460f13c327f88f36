// These read the paths back from the page, and hold what's really drawn to the rules.
import test_tabs { BrowserTab, css, open_tab, wait }
import ./puff { Puff }
import ./samples
import ./steps { drawn, hold, numbers_in, open_with, strokes_of, sun_place, tally }

with test_tabs

fn side(from: Point, to: Point, of: Point) -> Int {
  ((to.x - from.x) * (of.y - from.y) - (to.y - from.y) * (of.x - from.x)).clamp(-1, 1)
}

fn lines_cross(a: Point, b: Point, c: Point, d: Point) -> Bool {
  side(a, b, c) * side(a, b, d) < 0 and side(c, d, a) * side(c, d, b) < 0
}

fn expect_rules_kept(tab: BrowserTab) {
  [x, y] = sun_place(tab) else panic("the sun has a place")
  outlines = drawn(tab, "outline").flat_map(it => strokes_of(it))
  stitches = drawn(tab, "lining").flat_map(it => strokes_of(it))
  expect stitches.size > 1 and tally(tab).ends_with(", {stitches.size} stitches")
  for corners in outlines {
    expect corners.first() == corners.last()

    // An arc's chord is inside its cloud, so no clear line crosses one.
    for i in 1..corners.size {
      expect not stitches.any(it => lines_cross(it[0], Point(x, y), corners[i - 1], corners[i]))
    }
  }
}

test "the drawing keeps the rules while a cloud unravels, and while another swells" {
  set_time_limit(120s)
  tab = open_tab("/")
  tab.set_frame_rate(10)
  tab.press_in("Pull thread 1", "enter")
  for moment in 0..16 {
    if moment == 10 { tab.click("Scribble one for me") }
    expect_rules_kept(tab)
    wait(350ms)
  }
}

// What's proved of `compose` only helps if the page gives it the right sky, and draws its answer.
fn expect_drawing_of(tab: BrowserTab, sky: [Puff], sun: Point) {
  composed = scene.compose(sky, sun)
  expect sun_place(tab) == [Int(sun.x), Int(sun.y)]
  expect drawn(tab, "binding").map(it => strokes_of(it).flatten())
    == composed.map(cloud => cloud.stitches.flat_map(it => [it.from, it.to]))
  expect drawn(tab, "lining").map(it => strokes_of(it).flatten())
    == composed.map(cloud => cloud.stitches.flat_map(it => [it.from, it.bite]))
  for i, path in drawn(tab, "outline") {
    strokes = strokes_of(path)
    expect strokes.size == composed[i].chains.size
    for j, chain in composed[i].chains { expect chain.links.all(link => strokes[j].has(link.to)) }
  }
}

test "every arc and stitch is drawn, even while the sun, a cloud or the eraser is held" {
  row = List.filled_by(45, i => Puff(200 + 100 * i, 2000, 120))
  (loner, sun) = (Puff(2400, 1200, 200), Point(2400, 200))
  tab = open_with(row + [loner], sun)
  expect_drawing_of(tab, row + [loner], sun)

  for (tool, from, shown, light) in [
    ("Scribble", (2400, 200), row + [loner], Point(1000, 1200)),
    ("Move", (2400, 1200), row + [Puff(1000, 1200, 200)], sun),
    ("Rub out", (2400, 1200), row, sun),
  ] {
    tab.click(tool)
    hold(tab, [from, (1000, 1200)])
    expect_drawing_of(tab, shown, light)
    tab.press("escape")
    tab.pointer_up()
  }
}

test "the nearer of two clouds is stitched on its sunny side, and shades the other" {
  tab = open_with([Puff(2000, 1000, 200), Puff(1000, 1000, 200)], Point(2400, 1000))
  expect tally(tab) == "2 clouds, 2 puffs, 10 stitches"
  expect strokes_of(drawn(tab, "outline")[1]) == [
    [Point(1200, 1000), Point(1000, 1200), Point(800, 1000), Point(1000, 800), Point(1200, 1000)],
  ]

  // The first comes up 201 from the center at -58.8 degrees, and bites 158 from it at -52.2.
  [near, far] = drawn(tab, "lining") else panic("two clouds")
  expect strokes_of(near)[0] == [Point(2104, 828), Point(2097, 875)] and far == ""
  expect strokes_of(drawn(tab, "binding")[0]).map(it => it[0]) == strokes_of(near).map(it => it[0])
}

test "a hole is drawn open, with an outline and a lining of its own" {
  sun = Point(2400, 1200)
  tab = open_with(samples.wreath, sun)
  expect_rules_kept(tab)
  expect tally(tab) == "1 cloud, 8 puffs, 52 stitches"

  // SVG leaves a hole unfilled when its stroke goes round the other way.
  [outline] = drawn(tab, "outline") else panic("one cloud")
  expect strokes_of(outline).map(it => side(it[0], it[1], sun)).sorted() == [-1, 1]
  for felt in [".cloud > clipPath > path", ".cloud > path", ".cloud > [clip-path] > path"] {
    expect tab.attribute(css(felt), "d") == outline
  }
}

test "each of a first visit's clouds has a few inner curves" {
  expect drawn(open_tab("/"), "folds").count(it => 1 <= strokes_of(it).size <= 4) == 4
}

// By itself, an SVG file shows whatever lies outside its viewBox, if the window has room.
test "all that's drawn is cut to the sheet" {
  tab = open_tab("/")
  expect tab.count(css("#artwork > :not(clipPath#page):not([clip-path='url(#page)'])")) == 0
  expect tab.count(css("#page > *")) == 1
  expect tab.count(css("#page > rect[width='4800'][height='3000']:not([x]):not([y])")) == 1
}
