import json
import test_tabs { BrowserTab, css, open_tab, wait }
import ./clouds
import ./picture { Picture }
import ./sheet { Point }
import ./steps { cloud_count, drawn, hold, open_with, puff_count, stroke, tally }

with test_tabs

const noon = Point(2400, 200)
const row: List<Puff> = [Puff(1000, 1200, 200), Puff(1300, 1200, 200), Puff(1600, 1200, 200)]
const loner = Puff(3000, 1200, 200)

test "a cloud that's dropped on another merges with it, but not one that only passes over" {
  tab = open_with(row + [loner], noon)
  tab.click("Move")
  hold(tab, [(3000, 1200), (1800, 1200)])
  expect cloud_count(tab) == 1
  tab.point_at(css("#sheet"), 1800.0, 2000.0)
  tab.pointer_up()
  expect drawn(tab, "outline")[1].starts_with("M2000 2000A200 200")

  stroke(tab, [(1800, 2000), (1800, 1300)])
  expect tally(tab).starts_with("1 cloud, 4 puffs,")
}

test "a cloud keeps its shape when it's pushed against the edge" {
  tab = open_with(row, noon)
  tab.press("m")
  outlines = drawn(tab, "outline")
  stroke(tab, [(1600, 1300), (0, 1300)])
  stroke(tab, [(100, 1300), (1000, 1300)])
  expect drawn(tab, "outline") == outlines and tab.is_enabled("Undo")
}

test "moving or rubbing empty sky changes nothing" {
  tab = open_with(row, noon)
  tab.click(each("Move", "Rub out"))
  stroke(tab, [(3000, 1200), (3500, 1500)])
  expect cloud_count(tab) == 1 and tab.is_disabled("Undo")
}

test "a quick rub through a cloud's middle cuts it in two" {
  tab = open_with(row, noon)
  tab.click("Rub out")
  stroke(tab, [(1300, 1900), (1300, 600)])
  expect tally(tab).starts_with("2 clouds, 2 puffs,")
}

test "the keys move a cloud, and remove it" {
  tab = open_with([loner] + row, noon)
  tab.click("Move")
  tab.press_in("Cloud 1, which the arrow keys move and Delete removes", "down")
  tab.press("right")
  expect drawn(tab, "outline")[0].starts_with("M3300 1300A")
  tab.press("delete")
  expect tally(tab).starts_with("1 cloud, 3 puffs,")
}

test "the keys work on the cloud that has the focus, and not on the oldest" {
  tab = open_with(row + [loner], noon)
  oldest = drawn(tab, "outline")[0]
  tab.click("Move")
  tab.press_in("Cloud 2, which the arrow keys move and Delete removes", "down")
  expect drawn(tab, "outline")[1].starts_with("M3200 1300A")
  tab.press("delete")
  expect drawn(tab, "outline") == [oldest]
}

test "Backspace removes a cloud with Rub out too, and a second one changes nothing" {
  tab = open_tab("/")
  tab.click("Rub out")
  tab.focus("Cloud 1, which the arrow keys move and Delete removes")
  for _ in 0..2 {
    tab.press("backspace")
    expect tally(tab) == "3 clouds, 17 puffs, 67 stitches"
  }

  tab.click("Undo")
  expect tab.is_disabled("Undo")
}

const bystander = Puff(4000, 1900, 200)

test "after a cloud has merged, Delete removes it, and not a bystander" {
  tab = open_with([Puff(2550, 1200, 200), loner, bystander], noon)
  outline = drawn(tab, "outline")[2]
  tab.click("Move")
  if each(true, false) {
    tab.press_in("Cloud 2, which the arrow keys move and Delete removes", "left")
  } else {
    stroke(tab, [(3000, 1200), (2800, 1200)])
  }

  tab.press("delete")
  expect drawn(tab, "outline") == [outline]
}

test "when a merge is undone, the keys don't pass to the other cloud" {
  tab = open_with([Puff(2550, 1200, 200), loner], noon)
  outline = drawn(tab, "outline")[0]
  tab.click("Move")
  tab.press_in("Cloud 2, which the arrow keys move and Delete removes", "left")
  tab.press("ctrl+z")
  tab.press("delete")
  expect drawn(tab, "outline").has(outline)
}

test "Delete removes a cloud that's still swelling" {
  tab = open_with([], noon)
  tab.click("Move")
  tab.click("Scribble one for me")
  wait(100ms)
  tab.press_in("Cloud 1, which the arrow keys move and Delete removes", "delete")
  expect puff_count(tab) == 0
}

test "holding an arrow does just what a drag does, and is one step" {
  set_time_limit(120s)
  (handle, y) = each((".sun-handle", 200), (".cloud-handle[aria-label^='Cloud 2']", 1200))

  // The cloud stops short of the row, lands on it, passes over it, or is held against the edge.
  strikes = each(5, 15, 25, 40)
  sun = Point(3000, 200)
  (dragged, keyed) = (open_with(row + [loner], sun), open_with(row + [loner], sun, browser: "keys"))
  dragged.click("Move")
  stroke(dragged, [(3000, y), (3000 - 100 * strikes, y)])
  keyed.click("Move")
  before = drawn(keyed, "lining")
  keyed.focus(css(handle))
  steps.hold_key(keyed, "left", strikes)
  expect keyed.stored(:local, "picture") == dragged.stored(:local, "picture")
  keyed.click("Undo")
  expect drawn(keyed, "lining") == before and keyed.is_disabled("Undo")
}

test "the focus ring goes along with a cloud that's carried by key, and Escape puts it back" {
  tab = open_with([loner], noon)
  outlines = drawn(tab, "outline")
  tab.click("Move")
  tab.focus(css(".cloud-handle"))
  tab.key_down("down")
  tab.key_repeat("down")
  expect drawn(tab, "outline")[0].starts_with("M3200 1400A")
  expect tab.attribute(css(".cloud-handle"), "d") == drawn(tab, "outline")[0]
  tab.press("escape")
  tab.key_up("down")
  expect drawn(tab, "outline") == outlines and tab.is_disabled("Undo")
}

type Key = left | right | up | down | delete | undo

fn saved_puffs(tab: BrowserTab) -> List<Puff> {
  text = tab.stored(:local, "picture") else panic("a picture is saved")
  json.try_decode<Picture>(text)?.puffs else panic("it can be read")
}

test "through any run of keys, they work on the chosen cloud, and never on another" (
  choice: u8,
  keys: List<Key>,
) {
  set_time_limit(120s)

  // These are a step or two apart, and each is known by its radius wherever it goes.
  sky = [Puff(2000, 1200, 100), Puff(2550, 1200, 101), Puff(2250, 1200, 102), Puff(2250, 1450, 103)]
  chosen = sky[Int(choice) % 4].radius
  tab = open_with(sky, noon)
  tab.click("Move")
  tab.focus("Cloud {Int(choice) % 4 + 1}, which the arrow keys move and Delete removes")

  // Undo may take the focus off the cloud.
  var has_undone = false
  for key in keys[..min(keys.size, 8)] {
    before = saved_puffs(tab)
    tab.press(if key == :undo { "ctrl+z" } else { key.name })
    has_undone = has_undone or key == :undo
    if key == :undo { continue }

    after = saved_puffs(tab)
    for cloud in clouds.gather(before) {
      if not cloud.puffs.any(it => it.radius == chosen) {
        expect cloud.puffs.all(it => after.has(it))
      } else if not has_undone {
        expect not cloud.puffs.any(it => after.has(it))
      }
    }
  }
}

test "choosing a size of puff picks up the pencil, and smaller puffs come in greater numbers" {
  tab = open_with([], noon)
  var counts = List<Int>()
  for size in ["Wispy", "Billowy"] {
    tab.click("Rub out")
    tab.click(size)
    stroke(tab, [(500, 1200), (4000, 1200)])
    counts.push(puff_count(tab))
    tab.click("Clear sky")
  }

  expect counts[0] > 2 * counts[1]
}
