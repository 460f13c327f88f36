// Where the keys go after a press on the sheet.
import test_tabs { BrowserTab, css, open_tab }
import ./puff { Puff }
import ./sheet { Point }
import ./steps { settle, tally }

with test_tabs

const field = "A line of the story"

fn finger_stroke(tab: BrowserTab, places: [(Int, Int)]) {
  tab.set_frame_rate(8)
  tab.finger_down(css("#sheet"), F64(places[0].0), F64(places[0].1))
  for (x, y) in places[1..] { tab.finger_move(css("#sheet"), F64(x), F64(y)) }
  tab.finger_up()
  settle()
}

test "after a finger's scribble or drag, the keys have left the story's field" {
  tab = open_tab("/")
  tab.type(field, "rain")
  finger_stroke(tab, [(2000, 2100), (2700, 2150)])
  expect steps.cloud_count(tab) == 5
  tab.press("ctrl+z")
  expect tally(tab) == "4 clouds, 28 puffs, 89 stitches" and tab.value(field) == "rain"

  tab.click(field)
  finger_stroke(tab, [(1900, 450), (2500, 450)])
  expect tab.is_focused(css(".sun-handle")) and tab.count(css(":focus-visible")) == 0
  tab.press("m")
  expect tab.attribute("Move", "aria-pressed") == "true" and tab.value(field) == "rain"
  tab.press("left")
  expect steps.sun_place(tab) == [2400, 450]
}

const sky: List<Puff> = [Puff(2000, 1200, 200), Puff(2250, 1200, 200), Puff(4000, 1800, 200)]
const sun = Point(2100, 300)

fn focused(tab: BrowserTab) -> Text {
  if tab.count(css(":focus")) == 0 { "nothing" } else { tab.name_of(css(":focus")) }
}

// Where the keys go after a stroke, and where Tab goes from there.
fn focus_after(tab: BrowserTab, before: Str, stroke: fn()) -> (Text, Text) {
  tab.store(:local, "picture", steps.stored_form(sky, sun))
  tab.press_in(before, "x")
  stroke()
  holder = focused(tab)
  tab.press("tab")
  (holder, focused(tab))
}

test "wherever the keys were, a finger's press leaves them just where a mouse's does" {
  set_time_limit(120s)
  tab = steps.open_with(sky, sun)
  tab.set_reduced_motion(true)
  tab.click(each("Scribble", "Move", "Rub out"))
  (x, y) = each((600, 2000), (2100, 300), (4000, 1800), steps.bead_place(tab, 1))
  for before in [field, "Clear sky", "Pull thread 1"] {
    places = [(x, y), (x + 400, y + 100)]
    expect focus_after(tab, before, () => finger_stroke(tab, places))
      == focus_after(tab, before, () => steps.stroke(tab, places))
  }
}
