import json
import test_tabs { BrowserTab, css, open_blank_tab, open_tab, wait }
import ./picture
import ./puff { Puff }
import ./sheet { Point }
import ./steps { hold, open_with, puff_count, says, stored_form, sun_place }

with test_tabs

const noon = Point(2400, 400)
const gave_way = "picture was changed in another tab"

test "a drag in a tab that missed a new cloud is dropped, and then works" {
  both: List<Puff> = [Puff(1000, 1500, 200), Puff(3500, 1500, 200)]
  tab = open_with(both[..1], noon)
  tab.store(:local, "picture", stored_form(both, noon), is_heard: false)
  hold(tab, [(2400, 400), (2600, 400)])
  tab.pointer_up()
  expect tab.stored(:local, "picture") == stored_form(both, noon)
  expect says(tab, gave_way) and tab.is_disabled("Undo")
  expect puff_count(tab) == 2 and sun_place(tab) == [2400, 400]

  hold(tab, [(2400, 400), (2600, 400)])
  tab.pointer_up()
  expect tab.stored(:local, "picture") == stored_form(both, Point(2600, 400))
}

const pair: List<Puff> = [Puff(1000, 1500, 200), Puff(1250, 1500, 200)]
const theirs = pair + [Puff(3500, 1500, 200)]
const field = "A line of the story"

type Way =
  | scribble
  | ask_for_one
  | nudge_sun
  | move
  | rub_out
  | delete
  | delete_during_pull
  | pull
  | undo
  | redo
  | clear_sky
  | open_file
  | open_file_during_pull

// A tab with the pair in its sky, and a step each for Undo and Redo.
fn busy_tab() -> BrowserTab {
  tab = open_with(pair, noon)
  tab.set_frame_rate(8)
  for key in ["left", "left", "ctrl+z"] { tab.press_in(css(".sun-handle"), key) }
  tab
}

fn change_by(tab: BrowserTab, way: Way) {
  tab.press(if way == :scribble { "s" } else if way == :rub_out { "r" } else { "m" })
  match way {
    :scribble | :move | :rub_out => {
      hold(tab, [(1100, 1550), (1100, 2000)])
      tab.pointer_up()
    }
    :ask_for_one => tab.click("Scribble one for me")
    :nudge_sun => tab.press_in(css(".sun-handle"), "down")
    :delete => tab.press_in(css(".cloud-handle"), "delete")
    :delete_during_pull => {
      tab.press_in("Pull thread 1", "enter")
      tab.press_in(css(".cloud-handle"), "delete")
    }
    :pull => {
      tab.press_in("Pull thread 1", "enter")
      wait(1200ms)
    }
    :undo => tab.click("Undo")
    :redo => tab.click("Redo")
    :clear_sky => tab.click("Clear sky")
    :open_file | :open_file_during_pull => {
      if way == :open_file_during_pull { tab.press_in("Pull thread 1", "enter") }
      steps.open_file(tab, steps.file_with("From the file", false))
    }
  }
}

test "no way of changing the picture writes over a change that this tab missed" {
  set_time_limit(120s)
  tab = busy_tab()
  tab.store(:local, "picture", stored_form(theirs, noon), is_heard: false)
  change_by(tab, each(Way.all))
  expect tab.stored(:local, "picture") == stored_form(theirs, noon)

  expect tab.stored(:local, "touches") is none

  // It shows at once, with nothing left swelling or drifting.
  expect puff_count(tab) == 3 and steps.cloud_count(tab) == 2 and sun_place(tab) == [2400, 400]
  expect says(tab, gave_way) and tab.is_disabled("Undo") and tab.is_disabled("Redo")
}

test "a missed change goes unnoticed by Undo, Redo or a press that has nothing to store" {
  tab = open_with(pair, noon)
  tab.store(:local, "picture", stored_form(theirs, noon), is_heard: false)
  for key in ["ctrl+z", "ctrl+shift+z"] { tab.press(key) }
  steps.stroke(tab, [(2400, 400)])
  expect puff_count(tab) == 2 and not says(tab, gave_way)
  expect tab.stored(:local, "picture") == stored_form(theirs, noon)
}

type Event = nudge | undo | heard_change | missed_change | fill_storage | free_storage

test "through any run of changes and full storage, a tab only replaces what it has shown" (
  events: List<Event>,
) {
  set_time_limit(120s)
  tab = open_with([], Point(2400, 400))

  // Each of the other tab's pictures is known by its number of puffs.
  var their_count = 0, their_text = stored_form([], noon)
  var is_full = false
  for event in events[..min(events.size, 12)] {
    (has_shown, sun) = (puff_count(tab) == their_count, sun_place(tab))
    match event {
      :nudge => tab.press_in(css(".sun-handle"), "left")
      :undo => tab.press("ctrl+z")
      :heard_change | :missed_change => if not is_full {
        their_count += 1
        their_text = stored_form(List.filled(their_count, pair[0]), noon)
        tab.store(:local, "picture", their_text, is_heard: event == :heard_change)
      }
      :fill_storage | :free_storage => {
        is_full = event == :fill_storage
        tab.set_storage_full(is_full)
      }
    }

    if not has_shown { expect tab.stored(:local, "picture") == their_text }
    if event == :nudge {
      expect puff_count(tab) == their_count
      expect sun_place(tab) == if has_shown { [sun[0] - 100, 400] } else { [2400, 400] }
      expect has_shown or (says(tab, gave_way) and tab.is_disabled("Undo"))
    }
  }
}

test "a tab that once found the storage full doesn't write over another's change" {
  tab = open_with(pair, noon)
  tab.set_storage_full(true)
  tab.click("Clear sky")
  tab.set_storage_full(false)
  if each(true, false) { tab.click("Dismiss") }
  tab.store(:local, "picture", stored_form(theirs, noon), is_heard: each(true, false))
  tab.press_in(css(".sun-handle"), "left")
  expect tab.stored(:local, "picture") == stored_form(theirs, noon)
  expect puff_count(tab) == 3 and says(tab, gave_way)
}

const their_finishing = `{"caption":"Theirs","has_shadows":true}`

test "typing doesn't write over a line that this tab missed" {
  tab = busy_tab()
  tab.store(:local, "touches", their_finishing, is_heard: false)
  tab.paste(field, "Mine")
  expect tab.stored(:local, "touches") == their_finishing and tab.value(field) == "Theirs"
  expect says(tab, gave_way) and tab.is_disabled("Undo")
}

test "opening a file, or undoing or redoing that, changes nothing if any part was missed" {
  tab = busy_tab()
  (file, steps_before) = (steps.file_with("From the file", false), each(0, 1, 2))
  if steps_before > 0 { steps.open_file(tab, file) }
  if steps_before > 1 { tab.click("Undo") }
  (key, text) = each(("touches", their_finishing), ("picture", stored_form(theirs, noon)))
  tab.store(:local, key, text, is_heard: false)
  before = (tab.stored(:local, "picture"), tab.stored(:local, "touches"))
  match steps_before {
    0 => steps.open_file(tab, file)
    1 => tab.click("Undo")
    else => tab.click("Redo")
  }

  expect (tab.stored(:local, "picture"), tab.stored(:local, "touches")) == before
  expect if key == "touches" { tab.value(field) == "Theirs" } else { puff_count(tab) == 3 }
  expect says(tab, gave_way) and tab.is_disabled("Undo") and tab.is_disabled("Redo")
}

test "another tab's line ends the history only if Undo or Redo could write over it" {
  tab = busy_tab()
  has_opened = each(false, true)
  if has_opened {
    steps.open_file(tab, steps.file_with("From the file", false))
  }

  if each(false, true) { tab.click("Undo") }
  tab.store(:local, "touches", their_finishing)
  expect (tab.is_disabled("Undo") and tab.is_disabled("Redo")) == has_opened
  for key in ["ctrl+z", "ctrl+shift+z"] {
    tab.press(key)
    expect tab.value(field) == "Theirs"
  }
}

test "a change goes ahead if what this tab missed is some other part of the work" {
  tab = busy_tab()
  tab.store(:local, "touches", their_finishing, is_heard: false)
  tab.press_in(css(".sun-handle"), "down")
  tab.click("Show the shadows")
  expect tab.stored(:local, "touches") == `{"caption":"Theirs","has_shadows":false}`

  tab.store(:local, "touches", their_finishing, is_heard: false)
  tab.type(field, "Mine")
  expect tab.stored(:local, "touches") == `{"caption":"Mine","has_shadows":true}`
  expect sun_place(tab) == [2300, 500] and tab.is_enabled("Undo") and not says(tab, gave_way)
}

test "a change goes ahead if the other tab left the picture just as it shows here" {
  tab = open_tab("/")
  tab.store(:local, "picture", json.encode(picture.first_visit()), is_heard: false)
  tab.click("Clear sky")
  expect puff_count(tab) == 0 and not says(tab, gave_way)
}

const out_of_bounds = `{"puffs":[],"sun":{"x":5900,"y":100}}`

fn open_unreadable() -> BrowserTab {
  tab = open_blank_tab()
  tab.store(:local, "picture", out_of_bounds)
  tab.visit("/")
  tab
}

// Whether the page says that this part of the work couldn't be read, and will be replaced.
fn warns_of(tab: BrowserTab, part: Str) -> Bool {
  tab.texts(css(".notice"))
    .any(it => it.contains("stored {part} couldn’t be read") and it.contains("will replace it"))
}

test "a stored picture that can't be read has a notice, until the sky is changed" {
  tab = open_unreadable()
  expect steps.cloud_count(tab) == 4 and warns_of(tab, "picture")
  wait(1m)
  expect warns_of(tab, "picture")
  tab.reload()
  expect warns_of(tab, "picture") and tab.stored(:local, "picture") == out_of_bounds

  steps.stroke(tab, [(1900, 450), (2100, 450)])
  expect not warns_of(tab, "picture")
  tab.reload()
  expect not warns_of(tab, "picture") and sun_place(tab) == [2100, 450]
}

test "the notice shows without scrolling, on a phone or a laptop" {
  tab = open_unreadable()
  for (width, height) in [(360, 740), (740, 360), (1366, 680)] {
    tab.resize(width, height)
    box = tab.bounding_box(css(".notice"))
    expect box.y + box.height <= F64(height) and not box.overlaps(tab.bounding_box(css("#sheet")))
  }
}

test "a first visit has no notice" { expect open_tab("/").count(css(".notice")) == 0 }

type Arrival = before_opening | heard | missed | missed_after_full_storage

test "stored work that can't be read is only replaced after a notice, whenever it came" {
  (key, part, control) = each(
    ("picture", "picture", "Clear sky"),
    ("touches", "line", "Show the shadows"),
    ("touches", "line", field),
  )
  text = each("", "null", `{"puffs":[],"caption":"Mi`, `{"puffs":7,"caption":7}`)
  arrival = each(Arrival.all)
  tab = open_with(pair, noon)
  if arrival == :missed_after_full_storage {
    tab.set_storage_full(true)
    tab.press_in(css(".sun-handle"), "left")
    tab.click("Show the shadows")
    tab.set_storage_full(false)
  }

  tab.store(:local, key, text, is_heard: arrival == :heard)
  if arrival == :before_opening { tab.reload() }

  // A tab that missed the text comes upon it at the first try, and warns then.
  if arrival is :missed | :missed_after_full_storage {
    if control == field { tab.paste(field, "A") } else { tab.click(control) }
  }

  expect warns_of(tab, part) and tab.count(css(".notice")) == 1
  expect tab.stored(:local, key) == text
  if control == field { tab.paste(field, "A") } else { tab.click(control) }
  expect tab.count(css(".notice")) == 0 and tab.stored(:local, key) != text
}

test "only a change to the sky replaces a picture that can't be read" {
  tab = open_unreadable()
  tab.type(field, "Mine")
  for control in ["Show the shadows", "Wispy", "Move", "Save as SVG"] { tab.click(control) }
  tab.press("ctrl+z")
  steps.stroke(tab, [(1900, 450)])
  expect warns_of(tab, "picture") and tab.stored(:local, "picture") == out_of_bounds
}

test "a file replaces a picture that can't be read, even if it has the very one that shows" {
  tab = open_unreadable()
  steps.open_file(tab, "<svg></svg>")
  expect warns_of(tab, "picture") and tab.stored(:local, "picture") == out_of_bounds
  steps.open_file(tab, steps.file_with(tab.value(field), true))
  expect not warns_of(tab, "picture")
  expect tab.stored(:local, "picture") == json.encode(picture.first_visit())
}

test "the notice goes when another tab replaces what couldn't be read" {
  tab = open_with(pair, noon)
  tab.store(:local, "picture", out_of_bounds, is_heard: each(true, false))
  tab.click("Clear sky")
  tab.store(:local, "picture", out_of_bounds)
  expect warns_of(tab, "picture")
  tab.store(:local, "picture", stored_form(theirs, noon))
  expect not warns_of(tab, "picture") and puff_count(tab) == 3
}
