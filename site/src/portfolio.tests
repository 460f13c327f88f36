import random
import test_tabs { BrowserTab, css, open_tab, wait }
import ./samples { png }
import ./sheet { Point }
import ./steps { edges_of, says, stored_form, stored_key, sun_place, tally, use_artwork }

with test_tabs

// Each has a shape of its own, by which a test can tell which one shows.
const red = png(40, 40, 0xff0000)
const green = png(60, 30, 0x00ff00)
const blue = png(20, 50, 0x0000ff)

fn showing(tab: BrowserTab) -> Text {
  wait(100ms)
  if tab.count(css(".paper")) == 0 { return "hills" }
  if tab.count(css(".paper img")) == 0 { return "blank" }
  match edges_of(tab, css(".paper img"))[0] {
    900 => "red"
    0 => "green"
    1800 => "blue"
    else => "another"
  }
}

test "artwork is still there after Undo, Redo and a reload, and shows in another tab" {
  set_time_limit(120s)
  (tab, other) = (open_tab("/"), open_tab("/"))
  other.press_in(css(".sun-handle"), "left")
  use_artwork(tab, red)
  expect showing(other) == "red" and other.is_disabled("Undo")
  tab.click("Undo")
  expect showing(other) == "hills"
  tab.click("Redo")
  tab.reload()
  expect showing(tab) == "red" and showing(other) == "red" and tab.count(css(".notice")) == 0
  expect tab.stored_file(stored_key(tab))?.body == red
}

test "replaced artwork is kept for Undo, and is cleared away when the page is next loaded" {
  set_time_limit(120s)
  tab = open_tab("/")
  use_artwork(tab, red)
  first = stored_key(tab)
  use_artwork(tab, green)
  second = stored_key(tab)
  expect tab.stored_file(first) is not none

  other = open_tab("/")
  expect showing(other) == "green" and tab.stored_file(first) is none
  tab.click("Undo")
  expect showing(other) == "red" and other.count(css(".notice")) == 0
  tab.reload()
  expect showing(tab) == "red" and tab.stored_file(second) is none
  tab.click("Back to the hills")
  tab.reload()
  expect showing(tab) == "hills" and tab.stored_file(first) is none
}

type Way = choose | remove | undo | redo | open_file | nudge

test "no way of changing the picture writes over artwork that this tab missed" {
  set_time_limit(120s)
  tab = open_tab("/")
  for artwork in [red, blue] { use_artwork(tab, artwork) }
  tab.click("Undo")
  theirs = stored_form([], Point(900, 900))
    .replace("}}", `},"painting":{"name":"theirs","width":60,"height":30}}`)
  tab.store_file(folder + "theirs", green)
  tab.store(:local, "picture", theirs, is_heard: false)
  expect showing(tab) == "red"
  match each(Way.all) {
    :choose => use_artwork(tab, blue)
    :remove => tab.click("Back to the hills")
    :undo => tab.click("Undo")
    :redo => tab.click("Redo")
    :open_file => steps.open_file(tab, steps.file_with("From the file", false))
    :nudge => tab.press_in(css(".sun-handle"), "left")
  }

  expect showing(tab) == "green" and says(tab, "picture was changed in another tab")
  expect tab.is_disabled("Undo") and tab.is_disabled("Redo")
  tab.reload()
  expect showing(tab) == "green" and tab.stored(:local, "picture") == theirs
}

type Deed = choose_red | choose_green | remove | undo | redo | reload

test "whatever two tabs do in turn, both show the artwork that's stored" {
  set_time_limit(120s)
  var rng = random.new(each(1, 2, 3))
  tabs = [open_tab("/"), open_tab("/")]
  var tab = tabs[0]
  for _ in 0..16 {
    // A change in one tab ends the other's history, so each has a few turns running.
    if rng.below(4) == 0 { tab = tabs[rng.below(2)] }
    deed = Deed.all[rng.below(Deed.all.size)]
    match deed {
      :choose_red => use_artwork(tab, red)
      :choose_green => use_artwork(tab, green)
      :remove => if tab.is_enabled("Back to the hills") { tab.click("Back to the hills") }
      :undo => tab.press("ctrl+z")
      :redo => tab.press("ctrl+shift+z")
      :reload => tab.reload()
    }

    seen = showing(tab)
    expect seen != "blank" and tabs.all(it => showing(it) == seen)
    if seen != "hills" {
      expect tab.stored_file(stored_key(tab))?.body == if seen == "red" { red } else { green }
    }
  }
}

test "artwork that can't be stored has a notice, until a later change stores it" {
  tab = open_tab("/")
  tab.set_storage_full(true)
  use_artwork(tab, red)
  tab.press_in(css(".sun-handle"), "left")
  expect showing(tab) == "red" and sun_place(tab) == [1800, 450]
  expect says(tab, "artwork couldn’t be stored")

  tab.set_storage_full(false)
  tab.press_in(css(".sun-handle"), "left")
  expect showing(tab) == "red" and tab.count(css(".heading .notice")) == 0
  tab.reload()
  expect showing(tab) == "red"
}

test "the artwork that's stored outlasts a replacement that couldn't be" {
  tab = open_tab("/")
  use_artwork(tab, red)
  tab.set_storage_full(true)
  use_artwork(tab, green)
  if each(true, false) { tab.click("Undo") }
  tab.reload()
  expect showing(tab) == "red"
}

test "artwork that's lost or damaged leaves a blank page and a notice, and moves nothing" {
  set_time_limit(120s)
  tab = open_tab("/")
  steps.lay_over_artwork(tab, samples.low_puffs, Point(4000, 2900), artwork: red)
  (before, outlines) = (tally(tab), steps.drawn(tab, "outline"))
  left: List<u8>? = each(none, red[..60], green)
  tab.store_file(stored_key(tab), left)
  tab.reload()
  expect showing(tab) == "blank" and edges_of(tab, css(".paper")) == [900, 3900, 0, 3000]
  expect tally(tab) == before and sun_place(tab) == [4000, 2900]
  expect tab.bounding_box(css("body")).height == 800.0
  tab.press_in(css(".sun-handle"), "left")
  expect says(tab, "artwork couldn’t be read")

  if each(true, false) {
    use_artwork(tab, red)
    tab.reload()
    expect showing(tab) == "red" and sun_place(tab) == [3900, 2900]
    expect steps.drawn(tab, "outline") == outlines
  } else {
    tab.click("Back to the hills")
    expect showing(tab) == "hills"
  }

  expect tab.count(css(".notice")) == 0
}

test "artwork isn't cleared away while the stored picture can't be read" {
  tab = open_tab("/")
  use_artwork(tab, red)
  key = stored_key(tab)
  tab.store(:local, "picture", `{`)
  tab.reload()
  expect showing(tab) == "hills" and tab.stored_file(key)?.body == red
}
