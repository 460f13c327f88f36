// What a person does to the sheet, and ways to read back what it shows.
import json
import test_tabs { BrowserTab, css, open_blank_tab, wait }
import ./finishing { Finishing }
import ./keepsake { Keepsake }
import ./picture
import ./puff { Puff }
import ./samples
import ./sheet { Point }
import ./vector

// Presses at the first place and moves through the rest, without letting go.
pub fn hold(tab: BrowserTab, places: [(Int, Int)]) {
  for i, (x, y) in places {
    tab.point_at(css("#sheet"), F64(x), F64(y))
    if i == 0 { tab.pointer_down() }
  }
}

pub fn stroke(tab: BrowserTab, places: [(Int, Int)]) {
  tab.set_frame_rate(8)
  hold(tab, places)
  tab.pointer_up()
  settle()
}

// Holds a key down until it has struck this many times, and lets go.
pub fn hold_key(tab: BrowserTab, key: Str, strikes: Int) {
  tab.key_down(key)
  for _ in 1..strikes { tab.key_repeat(key) }
  tab.key_up(key)
}

pub fn settle() { wait(5s) }

pub fn saved_file(tab: BrowserTab) -> Text {
  tab.click("Save as SVG")
  settle()
  tab.downloads().last()?.text() else panic("a file is saved")
}

pub fn open_file(tab: BrowserTab, contents: [u8]) {
  tab.add_file("sky.svg", "image/svg+xml", contents)
  tab.type("Open a saved SVG", "sky.svg")
}

pub fn use_artwork(tab: BrowserTab, contents: [u8]) {
  tab.add_file("sky.png", "image/png", contents)
  tab.type("Use my artwork", "sky.png")
  wait(100ms)
}

// Chooses artwork, and then has another tab put these puffs and this sun over it.
pub fn lay_over_artwork(
  tab: BrowserTab,
  puffs: [Puff],
  sun: Point,
  artwork: [u8] = samples.small_png,
) {
  use_artwork(tab, artwork)
  (_, some(rest)) =
    (tab.stored(:local, "picture") else "").cut_text(`,"painting"`) else panic("it's taken")
  sky = stored_form(puffs, sun)
  tab.store(:local, "picture", sky.first_bytes(sky.size - 1) + `,"painting"` + rest)
}

pub fn tally(tab: BrowserTab) -> Text { tab.texts(css(".tally li")).join(", ") }

pub fn puff_count(tab: BrowserTab) -> Int { numbers_in(tally(tab))[1] }

pub fn says(tab: BrowserTab, words: Str) -> Bool {
  tab.texts(css(".toast, .notice")).any(it => it.contains(words))
}

// The ring and its hint come together, or not at all.
pub fn has_ring(tab: BrowserTab) -> Bool {
  has_it = tab.count(css(".sun-handle.lost")) == 1
  expect tab.has_text(css(".hint"), "Drag it out by its ring") == has_it
  has_it
}

// The left, right, top and bottom of what's drawn, in the sheet's units, to the nearest ten.
pub fn edges_of(tab: BrowserTab, target: Str) -> List<Int> {
  (whole, box) = (tab.bounding_box(css("#sheet")), tab.bounding_box(target))
  (left, top) = (box.x - whole.x, box.y - whole.y)
  [left, left + box.width, top, top + box.height].map(
    it => 10 * vector.whole(it * 480.0 / whole.width)
  )
}

// A file with the first visit's picture, and no drawing.
pub fn file_with(caption: Str, has_shadows: Bool) -> Text {
  finishing = Finishing { caption, has_shadows }
  Keepsake { picture: picture.first_visit(), finishing }.tucked_into("<svg></svg>")
}

pub fn cloud_count(tab: BrowserTab) -> Int { tab.count(css(".outline")) }

// The data of one of each cloud's paths, such as its "outline".
pub fn drawn(tab: BrowserTab, part: Str) -> List<Text> {
  List.filled_by(cloud_count(tab), i => {
    tab.attribute(css(".cloud:nth-child({i + 1}) .{part}"), "d") else panic("a path has data")
  })
}

// For each stroke of a path, the points that its commands end at.
pub fn strokes_of(path: Str) -> List<List<Point>> {
  path.split('M').list()[1..].map(one => {
    one.replace("L", "A").split('A').list().map(command => {
      numbers = numbers_in(command)
      Point(numbers[numbers.size - 2], numbers[numbers.size - 1])
    })
  })
}

pub fn numbers_in(text: Str) -> List<Int> {
  spaced = text.bytes.map(byte => if byte.is_digit() or byte == '-' { byte } else { ' ' })
  spaced.utf8_lossy().words().list().map(word => word.to_int() else panic("a number"))
}

pub fn sun_place(tab: BrowserTab) -> List<Int> {
  numbers_in(tab.attribute(css(".sun"), "transform") else panic("the sun has a place"))
}

pub fn bead_place(tab: BrowserTab, number: Int) -> (Int, Int) {
  place =
    numbers_in(tab.attribute("Pull thread {number}", "transform") else panic("a bead has a place"))
  (place[0], place[1])
}

// A picture as the browser keeps it.
pub fn stored_form(puffs: [Puff], sun: Point) -> Text {
  saved: List<Puff> = puffs
  `{"puffs":` + json.encode(saved) + `,"sun":` + json.encode(sun) + "}"
}

// Opens the page on a picture that was saved earlier.
pub fn open_with(puffs: [Puff], sun: Point, browser: Str = "tab") -> BrowserTab {
  tab = open_blank_tab(browser: browser)
  tab.store(:local, "picture", stored_form(puffs, sun))
  tab.visit("/")
  tab
}

// Where the stored picture's artwork is kept.
pub fn stored_key(tab: BrowserTab) -> Text {
  stored = json.try_decode<picture.Picture>(tab.stored(:local, "picture") else "")
  "painting/" + (stored?.artwork?.name else panic("it has artwork"))
}
