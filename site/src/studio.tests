import test_tabs { css, open_tab }
import ./puff { Puff }
import ./sheet
import ./steps { cloud_count, drawn, hold, puff_count, settle, stroke, sun_place, tally }

with test_tabs

test "Undo and Redo go through each change in turn" {
  tab = open_tab("/")
  expect tab.is_disabled("Undo") and tab.is_disabled("Redo")
  stroke(tab, [(300, 200), (900, 200)])
  outlines = drawn(tab, "outline")
  stroke(tab, [(1900, 450), (2000, 300), (2500, 300)])
  tab.click("Clear sky")
  expect tally(tab) == "0 clouds, 0 puffs, 0 stitches"
  expect tab.has_text(css(".hint"), "Not a cloud in the sky")

  tab.click("Undo")
  expect drawn(tab, "outline") == outlines and sun_place(tab) == [2500, 300]
  tab.press("ctrl+z")
  expect sun_place(tab) == [1900, 450]
  tab.click("Undo")
  expect cloud_count(tab) == 4 and tab.is_disabled("Undo")
  tab.press("ctrl+shift+z")
  expect drawn(tab, "outline") == outlines
}

test "a few sweeps of the sun by key don't put earlier work beyond Undo" {
  tab = open_tab("/")
  tab.click("Clear sky")
  tab.focus(css(".sun-handle"))
  for key in ["right", "left", "right", "left", "right"] { steps.hold_key(tab, key, 46) }
  while tab.is_enabled("Undo") { tab.click("Undo") }
  expect cloud_count(tab) == 4
}

test "Undo keeps just 200 steps" {
  set_time_limit(120s)
  tab = steps.open_with([], sheet.Point(1900, 450))
  tab.press_in(css(".sun-handle"), "down")
  for _ in 0..100 {
    for key in ["left", "right"] { tab.press(key) }
  }

  for _ in 0..200 {
    expect tab.is_enabled("Undo")
    tab.press("ctrl+z")
  }

  expect tab.is_disabled("Undo") and sun_place(tab) == [1900, 550]
}

test "a press on the sun that goes nowhere isn't a step" {
  tab = open_tab("/")
  stroke(tab, [(1900, 450)])
  expect tab.is_disabled("Undo")
}

test "Undo in the middle of a drag ends the drag" {
  tab = open_tab("/")
  stroke(tab, [(1900, 450), (2500, 450)])
  hold(tab, [(2500, 450), (2500, 200)])
  tab.press("ctrl+z")
  tab.pointer_up()
  expect sun_place(tab) == [1900, 450] and tab.is_enabled("Redo")
}

test "the picture is still there after a reload" {
  tab = open_tab("/")
  stroke(tab, [(300, 200), (900, 200)])
  stroke(tab, [(1900, 450), (2500, 300)])
  linings = drawn(tab, "lining")
  tab.reload()
  settle()
  expect linings.size == 5 and drawn(tab, "lining") == linings
}

test "another tab's work shows here, and can't be undone from here" {
  (tab, other) = (open_tab("/"), open_tab("/"))
  tab.press_in(css(".sun-handle"), "left")
  other.click("Clear sky")
  expect cloud_count(tab) == 0 and tab.is_disabled("Undo")
}

test "another tab's change ends a drag here" {
  tab = open_tab("/")
  hold(tab, [(1900, 450), (2500, 450)])
  tab.store(:local, "picture", `{"puffs":[],"sun":{"x":900,"y":100}}`)
  tab.pointer_up()
  expect sun_place(tab) == [900, 100]
}

test "the page scribbles a cloud on request, away from the others and from the sun" {
  tab = steps.open_with([], sheet.Point(2400, 1200))
  for _ in 0..3 { tab.click("Scribble one for me") }
  settle()
  expect tab.count(css(".lining[d^=M]")) == 3
}

test "a full sky refuses another cloud, and says why" {
  tab = steps.open_with(List.filled(499, Puff(500, 500, 100)), sheet.Point(2400, 1200))
  tab.click("Scribble one for me")
  expect tab.has_text(css(".toast"), "The sky is too full")
  expect puff_count(tab) == 499 and tab.is_disabled("Undo")
}

test "someone can go on drawing when the browser's storage is full" {
  tab = open_tab("/")
  tab.set_storage_full(true)
  tab.click("Clear sky")
  tab.click("Scribble one for me")
  settle()
  expect cloud_count(tab) == 1
}
