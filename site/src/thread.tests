import test_tabs { BrowserTab, css, open_tab, wait }
import ./puff { Puff }
import ./samples
import ./sheet { Point }
import ./steps {
  bead_place, cloud_count, drawn, hold, numbers_in, open_with, puff_count, settle, stroke,
  strokes_of, tally,
}

with test_tabs

test "half a pull takes out half of that cloud's stitches, and letting go puts them back" {
  tab = open_tab("/")
  linings = drawn(tab, "lining")
  at = each(0, 2)
  (x, y) = bead_place(tab, at + 1)
  hold(tab, [(x, y), (x, y + 455)])
  pulled = drawn(tab, "lining")
  expect strokes_of(pulled[at]).size == strokes_of(linings[at]).size.ceil_div(2)
  expect linings[at].starts_with(pulled[at])
  expect pulled[..at] == linings[..at] and pulled[at + 1..] == linings[at + 1..]
  expect bead_place(tab, at + 1) == (x, y + 455)

  tab.pointer_up()
  settle()
  expect drawn(tab, "lining") == linings and tab.is_disabled("Undo")
}

test "a full pull parts that cloud alone, keeps every puff, and is one step" {
  tab = open_tab("/")
  (outlines, puffs) = (drawn(tab, "outline"), puff_count(tab))
  (x, y) = bead_place(tab, 1)
  stroke(tab, [(x, y), (x, y + 950), (x - 900, y + 950)])
  expect cloud_count(tab) > 4 and drawn(tab, "outline")[..3] == outlines[1..]
  expect puff_count(tab) == puffs
  tab.click("Undo")
  expect drawn(tab, "outline") == outlines and tab.is_disabled("Undo")
}

type Way = drag | tap | enter | space

test "a thread parts its own cloud and no other, however it's pulled" {
  set_time_limit(120s)

  // The clouds' puffs are interleaved, so a cloud's number isn't its place in the picture.
  sky = [800, 1050, 2300, 3800, 2550, 4050].map(x => Puff(x, 1200, 200))
  tab = open_with(sky, Point(2400, 200))
  tab.set_frame_rate(8)
  var others = drawn(tab, "outline")
  number = each(2, 3)
  pulled = others.remove(number - 1)
  (x, y) = bead_place(tab, number)
  expect (x - numbers_in(pulled)[0]).abs() < 750

  match each(Way.drag, Way.tap, Way.enter, Way.space) {
    :drag => stroke(tab, [(x, y), (x, y + 950)])
    :tap => stroke(tab, [(x, y)])
    :enter => tab.press_in("Pull thread {number}", "enter")
    :space => tab.press_in("Pull thread {number}", "space")
  }

  settle()
  expect cloud_count(tab) == 4 and drawn(tab, "outline")[..2] == others
}

const pair = [Puff(2000, 1200, 200), Puff(2250, 1200, 200)]

test "a tap on the bead pulls the thread, and single puffs have none to pull" {
  tab = open_with(pair, Point(2100, 300))
  expect tab.count(css(".bead")) == 1
  stroke(tab, [bead_place(tab, 1)])
  expect tab.count(css(".lining[d^=M]")) == 2 and tab.count(css(".bead")) == 0
}

test "Enter pulls the thread once, even if it's held down" {
  tab = open_with(pair, Point(2100, 300))
  tab.focus("Pull thread 1")
  tab.key_down("enter")
  for _ in 0..20 {
    wait(100ms)
    tab.key_repeat("enter")
  }

  expect cloud_count(tab) == 2
}

test "a scribble that's begun while a thread is pulling itself isn't lost" {
  tab = open_with(pair, Point(2100, 300))
  hold(tab, [bead_place(tab, 1)])
  tab.pointer_up()
  wait(400ms)
  stroke(tab, [(3500, 2000), (4300, 2000)])
  expect cloud_count(tab) == 3
}

type Next =
  | scribble
  | ask_for_one
  | drag_sun
  | nudge_sun
  | move
  | rub_out
  | tap_bead
  | enter_on_bead
  | undo

// What's saved after a pull on the first cloud's thread, a pause, and one more thing.
fn after_pull(pause: Duration, next: Next, browser: Str) -> Text? {
  sky = pair[..] + [Puff(4000, 1800, 200), Puff(4250, 1800, 200)]
  tab = open_with(sky, Point(3200, 200), browser: browser)
  tab.set_frame_rate(8)
  tab.press(if next == :move { "m" } else if next == :rub_out { "r" } else { "s" })

  // This gives Undo an earlier step to take by mistake.
  tab.press_in(css(".sun-handle"), "up")
  bead = bead_place(tab, 2)
  tab.press_in("Pull thread 1", "enter")
  wait(pause)
  match next {
    :scribble => stroke(tab, [(300, 2200), (900, 2200)])
    :ask_for_one => tab.click("Scribble one for me")
    :undo => tab.press("ctrl+z")
    :drag_sun => stroke(tab, [(3200, 100), (3600, 200)])
    :nudge_sun => tab.press_in(css(".sun-handle"), "right")
    :move | :rub_out => stroke(tab, [(4300, 1850), (4300, 2050)])
    :tap_bead => stroke(tab, [bead])
    :enter_on_bead => tab.press_in(css(".bead[transform='translate({bead.0} {bead.1})']"), "enter")
  }

  settle()

  // A new cloud's puffs are chosen at random.
  if next is :scribble | :ask_for_one { return "{cloud_count(tab)} clouds" }
  tab.stored(:local, "picture")
}

test "whatever follows a pull does the same, whether or not it waits for the thread" {
  set_time_limit(120s)
  next = each(Next.all)
  expect after_pull(300ms, next, "hasty") == after_pull(5s, next, "patient")
}

test "Clear sky first brings out a thread that's pulling itself, as a step of its own" {
  tab = open_tab("/")
  tab.press_in("Pull thread 1", "enter")
  wait(300ms)
  tab.click("Clear sky")
  settle()
  expect tally(tab) == "0 clouds, 0 puffs, 0 stitches"
  tab.click("Undo")
  expect tally(tab) == "6 clouds, 28 puffs, 90 stitches"
  tab.click("Undo")
  expect tally(tab) == "4 clouds, 28 puffs, 89 stitches" and tab.is_disabled("Undo")
}

fn begin_pull(tab: BrowserTab) {
  tab.set_frame_rate(8)
  tab.press_in("Pull thread 1", "enter")
  wait(300ms)
  expect tab.has_text(css(".hint"), "Keep pulling")
}

// Pulls the pair's thread, does something else before it's out, and returns whether the parted pair
// is then among the steps of Undo and Redo.
fn keeps_pull(tab: BrowserTab, interrupt: fn()) -> Bool {
  steps.lay_over_artwork(tab, pair, Point(2100, 300))
  begin_pull(tab)
  interrupt()
  settle()
  while tab.is_enabled("Redo") { tab.click("Redo") }
  loop {
    if tally(tab).starts_with("2 clouds, 2 puffs") { return true }
    if tab.is_disabled("Undo") { return false }
    tab.click("Undo")
  }
}

// The buttons are read from the page, so one that's added later is tried too.
test "no button drops a thread that's pulling itself" {
  set_time_limit(120s)
  tab = open_tab("/")
  labels = tab.texts(css("button"))
  expect labels.has("Clear sky") and labels.has("Back to the hills")
  var droppers = List<Text>()
  for label in labels {
    keeps_it = keeps_pull(tab, () => match label {
      "Undo" => tab.press("ctrl+z")
      "Redo" => tab.press("ctrl+shift+z")
      "Use my artwork" => steps.use_artwork(tab, samples.small_png)
      "Open a saved SVG" => steps.open_file(tab, steps.file_with("Rain", true))
      else => tab.click(label)
    })

    if not keeps_it { droppers.push(label) }
  }

  expect droppers == []
}

// The dialog for choosing a file takes the window's focus too.
test "leaving the window doesn't drop a thread that's pulling itself" {
  tab = open_tab("/")
  expect keeps_pull(tab, () => {
    tab.hide()
    tab.show()
  })
}

test "Redo stops a thread that's pulling itself, if it has a step to redo" {
  tab = open_with(pair, Point(2100, 300))
  tab.press_in(css(".sun-handle"), "up")
  tab.click("Undo")
  tab.press_in("Pull thread 1", "enter")
  wait(300ms)
  tab.click("Redo")
  settle()
  expect cloud_count(tab) == 1 and steps.sun_place(tab) == [2100, 200]
}

test "a thread goes on pulling itself if Redo has no step to redo" {
  tab = open_tab("/")
  begin_pull(tab)
  tab.press("ctrl+shift+z")
  expect tab.has_text(css(".hint"), "Keep pulling")
  settle()
  expect tally(tab) == "6 clouds, 28 puffs, 90 stitches"
}

test "a change to the sky in another tab stops a thread that's pulling itself, with no warning" {
  (tab, other) = (open_tab("/"), open_tab("/"))
  begin_pull(tab)
  other.press_in(css(".sun-handle"), "right")
  settle()
  for each_tab in [tab, other] {
    expect tally(each_tab) == "4 clouds, 28 puffs, 91 stitches"
    expect steps.sun_place(each_tab) == [2000, 450]
  }

  expect tab.is_disabled("Undo") and tab.count(css(".toast, .notice")) == 0
}

test "Save as SVG first brings out a thread that's pulling itself, as a step of its own" {
  set_time_limit(120s)
  tab = open_tab("/")
  begin_pull(tab)
  file = steps.saved_file(tab)
  expect tally(tab) == "6 clouds, 28 puffs, 90 stitches"
  other = open_tab("/", browser: "other")
  steps.open_file(other, file)
  expect tally(other) == "6 clouds, 28 puffs, 90 stitches"
  tab.click("Undo")
  expect tally(tab) == "4 clouds, 28 puffs, 89 stitches" and tab.is_disabled("Undo")
}

test "a double tap on a bead is one pull, and draws nothing" {
  tab = open_with(pair, Point(2100, 300))
  bead = bead_place(tab, 1)
  hold(tab, [bead])
  tab.pointer_up()
  wait(250ms)
  stroke(tab, [bead])
  expect tally(tab).starts_with("2 clouds, 2 puffs,")
}

test "a key doesn't snatch away a scribble that's being drawn" {
  tab = open_with(pair, Point(2100, 300))
  hold(tab, [(3500, 2000), (4300, 2000)])
  (target, key) = each(("Pull thread 1", "enter"), (css(".sun-handle"), "left"))
  tab.press_in(target, key)
  tab.pointer_up()
  settle()
  expect cloud_count(tab) == 2 and puff_count(tab) != 2
}

test "Escape stops a thread that's pulling itself" {
  tab = open_with(pair, Point(2100, 300))
  tab.press_in("Pull thread 1", "space")
  wait(300ms)
  expect tab.has_text(css(".hint"), "Keep pulling")
  tab.press("escape")
  settle()
  expect cloud_count(tab) == 1 and tab.is_disabled("Undo")
}

test "a cloud with no lining has no thread" {
  tab = open_with(pair, Point(2000, 1200))
  expect tab.count(css(".bead")) == 0
}

test "a cloud with no room to part is sewn up again, and the page says why" {
  set_time_limit(120s)

  // The twins take one place in a grid, whose gaps are too small for a piece at any scale.
  grid = List.filled_by(24 * 12, i => Puff(100 + i % 24 * 200, 100 + i / 24 * 200, 60))
  twin = Puff(2300, 1100, 100)
  tab = open_with([twin, twin] + grid.filter(it => not it.overlaps(twin)), Point(2400, 1000))
  linings = drawn(tab, "lining")
  tab.set_frame_rate(4)
  tab.press_in("Pull thread 1", "enter")
  wait(2s)
  expect tab.has_text(css(".toast"), "no room to drift apart")
  expect drawn(tab, "lining") == linings and tab.is_disabled("Undo")
}

test "a bead keeps off the puff that's in its way, and still parts its own cloud" {
  sky: List<Puff> = [Puff(2000, 1500, 200), Puff(2250, 1500, 200), Puff(1550, 1720, 200)]
  tab = open_with(sky, Point(1200, 400))
  expect tally(tab) == "2 clouds, 3 puffs, 33 stitches"
  (x, y) = bead_place(tab, 1)
  expect samples.clearance(Vector(F64(x), F64(y)), sky) > 40.0

  single = drawn(tab, "outline")[1]
  stroke(tab, [(x, y)])
  expect cloud_count(tab) == 3 and drawn(tab, "outline").has(single)
}

test "a bead with no room to hang lies on its own cloud, and can be pulled from there" {
  grid = List.filled_by(14 * 14, i => Puff(1910 + i % 14 * 70, 710 + i / 14 * 70, 10))
  twin = Puff(2400, 1200, 100)
  tab = open_with([twin, twin] + grid.filter(it => not it.overlaps(twin)), Point(2435, 950))
  expect tab.count(css(".bead")) == 1 and bead_place(tab, 1) == (2400, 1200)
  hold(tab, [(2400, 1200), (2400, 1400)])
  expect tab.has_text(css(".hint"), "Keep pulling") and bead_place(tab, 1) == (2400, 1400)
}

test "the bead of a cloud that sits on the hills still shows" {
  tab = open_with([Puff(600, 2350, 400), Puff(600, 2350, 100)], Point(4700, 2350))
  expect bead_place(tab, 1).1 < sheet.height - 33
}

test "a bead shows whole, by any edge of the sheet and under any sun" (sun: Point) {
  for x in [sheet.margin, 2400, sheet.width - sheet.margin] {
    for y in [sheet.margin, sheet.horizon, sheet.Scenery.artwork.lowest] {
      twins = List.filled(2, Puff(x, y, puff.max_radius))
      place = sheet.nearest_in_sky(sun.x, sun.y, each(sheet.Scenery.all))
      bead = hanging_from(scene.compose(twins, place), Light(twins, place))[0]?.bead else continue
      expect 40 <= bead.x <= sheet.width - 40 and 40 <= bead.y <= sheet.height - 40
    }
  }
}
