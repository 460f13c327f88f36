// Where the keys go after a press on the sheet.
import test_tabs { BrowserTab, css, open_tab }
import ./steps { settle, tally }

with test_tabs

const field = "A line of the story"

fn finger_stroke(tab: BrowserTab, places: [(Int, Int)]) {
  tab.set_frame_rate(8)
  tab.finger_down(css("#sheet"), F64(places[0].0), F64(places[0].1))
  for (x, y) in places[1..] { tab.finger_move(css("#sheet"), F64(x), F64(y)) }
  tab.finger_up()
  settle()
}

test "after a finger's scribble or drag, the keys have left the story's field" {
  tab = open_tab("/")
  tab.type(field, "rain")
  finger_stroke(tab, [(2000, 2100), (2700, 2150)])
  expect steps.cloud_count(tab) == 5
  tab.press("ctrl+z")
  expect tally(tab) == "4 clouds, 28 puffs, 89 stitches" and tab.value(field) == "rain"

  tab.click(field)
  finger_stroke(tab, [(1900, 450), (2500, 450)])
  tab.press("m")
  expect tab.attribute("Move", "aria-pressed") == "true" and tab.value(field) == "rain"
}
