import test_tabs { css, open_tab }
import ./steps { cloud_count, drawn, hold, settle, stroke, sun_place }

with test_tabs

test "a first visit shows four clouds, each with a lining" {
  tab = open_tab("/")
  expect tab.count(css(".outline")) == 4
  expect tab.count(css(".lining[d^=M]")) == 4
}

test "the example in README.md goes as it's shown" {
  set_time_limit(120s)
  tab = open_tab("/")
  expect steps.tally(tab) == "4 clouds, 28 puffs, 89 stitches"
  stroke(tab, [steps.bead_place(tab, 1)])
  expect steps.tally(tab) == "6 clouds, 28 puffs, 90 stitches"
  stroke(tab, [(400, 400), (900, 300), (500, 550), (1000, 500)])
  expect cloud_count(tab) == 7
  linings = drawn(tab, "lining")
  stroke(tab, [(1900, 450), (2700, 450)])
  expect drawn(tab, "lining") != linings
  tab.type("A line of the story", "Rain is coming.")

  other = open_tab("/", browser: "other")
  steps.open_file(other, steps.saved_file(tab))
  expect drawn(other, "lining") == drawn(tab, "lining")
  expect other.texts(css(".caption")) == ["Rain is coming."]
}

test "a scribble is a pencil line until it's let go, and then a cloud" {
  tab = open_tab("/")
  hold(tab, [(300, 200), (600, 100), (900, 200)])
  expect tab.attribute(css(".pencil"), "d") == "M300 200L600 100L900 200"
  expect cloud_count(tab) == 4
  tab.pointer_up()
  settle()
  expect tab.count(css(".pencil")) == 0 and cloud_count(tab) == 5
}

test "a scribble from one cloud to another merges them" {
  tab = open_tab("/")
  stroke(tab, [(800, 1700), (2300, 1400)])
  expect cloud_count(tab) == 3
}

test "the linings follow the sun while it's dragged, and the outlines stay" {
  tab = open_tab("/")
  (outlines, linings) = (drawn(tab, "outline"), drawn(tab, "lining"))
  hold(tab, [(1950, 500), (1550, 2200)])
  expect sun_place(tab) == [1500, 2150]
  expect drawn(tab, "outline") == outlines and drawn(tab, "lining") != linings
  tab.pointer_up()
  expect sun_place(tab) == [1500, 2150]
}

test "the sun can't be dragged off the sheet" {
  tab = open_tab("/")
  stroke(tab, [(1900, 450), (-300, 3100)])
  expect sun_place(tab) == [100, 2350]
}

test "a hidden sun sews nothing, and can be fetched out again" {
  tab = open_tab("/")
  linings = drawn(tab, "lining")
  stroke(tab, [(1900, 450), (2500, 1400)])
  expect drawn(tab, "lining") == ["", "", "", ""]
  expect tab.has_text(css(".hint"), "The sun is behind a cloud")
  stroke(tab, [(2500, 1400), (1900, 450)])
  expect drawn(tab, "lining") == linings
}

test "the arrow keys move the sun" {
  tab = open_tab("/")
  for key in ["left", "left", "down", "down", "down", "right", "up"] {
    tab.press_in(css(".sun-handle"), key)
  }

  expect sun_place(tab) == [1800, 650]
}

test "Escape drops a scribble, or puts the sun back" {
  tab = open_tab("/")
  hold(tab, [each((300, 200), (1900, 450)), (900, 200)])
  tab.press("escape")
  tab.pointer_up()
  settle()
  expect cloud_count(tab) == 4 and sun_place(tab) == [1900, 450]
}

test "leaving the window puts back the sun that's being dragged" {
  tab = open_tab("/")
  hold(tab, [(1900, 450), (2500, 450)])
  expect sun_place(tab) == [2500, 450]
  tab.hide()
  tab.show()
  tab.pointer_up()
  expect sun_place(tab) == [1900, 450] and tab.is_disabled("Undo")
}

test "a second finger doesn't join in, and an interrupted touch leaves nothing" {
  tab = open_tab("/")
  tab.finger_down(css("#sheet"), 300.0, 400.0)
  tab.finger_move(css("#sheet"), 900.0, 400.0)
  line = tab.attribute(css(".pencil"), "d")
  tab.finger_down(css("#sheet"), 1900.0, 450.0, finger: 2)
  tab.finger_move(css("#sheet"), 2500.0, 450.0, finger: 2)
  tab.finger_up(finger: 2)
  expect tab.attribute(css(".pencil"), "d") == line
  tab.cancel_touch()
  settle()
  expect tab.count(css(".pencil")) == 0
  expect cloud_count(tab) == 4 and sun_place(tab) == [1900, 450]
}

test "the whole sheet shows on a phone or a laptop, and stays put as the hint changes" {
  tab = open_tab("/")
  for (width, height) in [(360, 740), (844, 390), (1000, 900), (1366, 680)] {
    tab.resize(width, height)
    tab.press("s")
    box = tab.bounding_box(css("#sheet"))
    expect not tab.overflows_horizontally(css("html"))
    expect box.y >= 0.0 and box.y + box.height <= F64(height)
    tab.press("r")
    expect tab.bounding_box(css("#sheet")) == box
  }
}

test "the page stands up to someone who presses things at random" {
  set_time_limit(120s)
  tab = open_tab("/")
  tab.set_frame_rate(8)
  tab.run_random_steps(60)
}

test "the sheet is as wide as an upright phone, and beside the tools on a laptop" {
  tab = open_tab("/")
  tab.resize(390, 844)
  upright = tab.bounding_box(css("#sheet"))
  expect upright.x == 0.0 and upright.width == 390.0
  tab.resize(1280, 800)
  wide = tab.bounding_box(css("#sheet"))
  expect [wide.x, wide.y, wide.width].map(it => it.round()) == [282.0, 50.0, 966.0]
}
