// Saving an SVG, and opening it again.
import codec
import json
import test_tabs { BrowserTab, css, open_tab }
import ./puff { Puff }
import ./samples
import ./sheet { Point }
import ./steps { drawn, file_with, open_file, open_with, saved_file, sun_place, tally }

with test_tabs

const field = "A line of the story"
const rain = `Rain & <shine> -- "soon" ☀`

data Shown { tally: Text, sun: List<Int>, caption: Text, has_shadows: Bool }

fn shown(tab: BrowserTab) -> Shown {
  (caption, has_shadows) = (tab.value(field), tab.is_checked("Show the shadows"))
  expect tab.count(css(".shadows")) == Int(has_shadows)
  expect caption.is_empty() or tab.texts(css(".caption")) == [caption]
  Shown { tally: tally(tab), sun: sun_place(tab), caption, has_shadows }
}

const rainy = Shown {
  tally: "4 clouds, 28 puffs, 89 stitches",
  sun: [1900, 450],
  caption: rain,
  has_shadows: false,
}

const before = Shown {
  tally: "2 clouds, 3 puffs, 33 stitches",
  sun: [1200, 400],
  caption: "Before",
  has_shadows: true,
}

fn save_rainy(tab: BrowserTab) -> Text {
  tab.type(field, "")
  tab.paste(field, rain)
  tab.click("Show the shadows")
  saved_file(tab)
}

fn tab_before() -> BrowserTab {
  sky = [Puff(2000, 1500, 200), Puff(2250, 1500, 200), Puff(1550, 1720, 200)]
  tab = open_with(sky, Point(1200, 400), browser: "next week")
  tab.type(field, "Before")
  tab
}

test "a saved file brings back all four things, and they're kept" {
  tab = open_tab("/")
  file = save_rainy(tab)
  tab.click("Clear sky")
  tab.type(field, "Other")
  tab.click("Show the shadows")
  tab.reload()
  open_file(tab, file)
  expect shown(tab) == rainy
  tab.reload()
  expect shown(tab) == rainy and saved_file(tab) == file
}

test "opening is one step of Undo, and the same file can be opened again" {
  file = save_rainy(open_tab("/"))
  tab = tab_before()
  open_file(tab, file)
  tab.click("Undo")
  expect shown(tab) == before and tab.is_disabled("Undo")
  tab.click("Redo")
  expect shown(tab) == rainy
  tab.click("Clear sky")
  open_file(tab, file)
  expect shown(tab) == rainy
}

test "any other file is refused with a sentence, and changes nothing" {
  set_time_limit(120s)
  file = save_rainy(open_tab("/"))
  (start, end) = (file.cut_text("<metadata").0, file.cut_text("</metadata>").1 else "")
  more_puffs = (json.encode(Puff(500, 500, 100)) + ",").repeat(501 - 28)
  others: List<List<u8>> = [
    [],
    [0x89, 'P', 'N', 'G', 13, 10, 26, 10],
    (start + end).bytes,
    file.replace(`"puffs":[`, `"puffs":[` + more_puffs).bytes,
    file.replace(`"sun":{"x":1900,"y":450}`, `"sun":{"x":5900,"y":100}`).bytes,
    file.replace(`"line":"`, `"line":"` + "a".repeat(90)).bytes,
  ]

  tab = tab_before()
  for key in ["left", "right", "down", "ctrl+z"] { tab.press_in(css(".sun-handle"), key) }
  for other in others {
    open_file(tab, other)
    expect tab.has_text(css(".toast"), "no picture that this page can open")
    expect shown(tab) == before
    tab.click("Dismiss")
  }

  for (step, sun) in [("Redo", [1200, 500]), ("Undo", [1200, 400]), ("Undo", [1100, 400])] {
    tab.click(step)
    expect sun_place(tab) == sun
  }
}

test "a full sky, and an empty one with no line, each come back the same" {
  set_time_limit(120s)
  (sky, caption) = each((samples.strewn(7, 500), "Crowded"), ([], ""))
  tab = open_with(sky, Point(300, 200))
  tab.type(field, caption)
  other = tab_before()
  open_file(other, saved_file(tab))
  expect other.stored(:local, "picture") == steps.stored_form(sky, Point(300, 200))
  expect shown(other) == shown(tab) and other.value(field) == caption
}

test "nothing else in a file is shown, and its outlines and stitches are worked out afresh" {
  first = open_tab("/")
  file = save_rainy(first)
    .replace(drawn(first, "outline")[0], "M0 0H900V900Z")
    .replace("</svg>", `<script>alert("Run")</script><text id="planted">Planted</text></svg>`)
  tab = tab_before()
  open_file(tab, file)
  expect shown(tab) == rainy
  expect ["outline", "lining"].all(part => drawn(tab, part) == drawn(first, part))
  expect tab.count(css("#planted")) == 0 and tab.browser_messages().is_empty()
}

test "a file that's opened while a cloud is swelling or parting shows at once, and stays" {
  tab = tab_before()
  if each(true, false) {
    tab.click("Scribble one for me")
  } else {
    tab.press_in("Pull thread 1", "enter")
  }

  open_file(tab, file_with(rain, false))
  expect shown(tab) == rainy
  steps.settle()
  expect shown(tab) == rainy
}

test "a file that's opened in one tab shows in another that's busy, and both go on working" {
  (tab, other) = (open_tab("/"), open_tab("/"))
  other.press_in(css(".sun-handle"), "left")
  other.key_down("down")
  open_file(tab, file_with(rain, false))
  other.key_up("down")
  expect shown(tab) == rainy and shown(other) == rainy and other.is_disabled("Undo")

  for each_tab in [other, tab, other] { each_tab.press_in(css(".sun-handle"), "left") }
  expect sun_place(tab) == [1600, 450]
    and tab.count(css(".toast")) + other.count(css(".toast")) == 0
}

test "a file can be opened, and that undone, while the storage is full" {
  tab = tab_before()
  tab.set_storage_full(true)
  open_file(tab, file_with(rain, false))
  expect shown(tab) == rainy
  tab.click("Undo")
  expect shown(tab) == before
}

type Deed = nudge | write | switch | open | undo | redo

// What a step takes back: the sun's place, and for an opening, the line and the shadows too.
data Step { sun: Int, finishing: (Text, Bool)? }

test "Undo and Redo touch the line and the shadows just when they cross an opening" (
  deeds: List<Deed>,
) {
  set_time_limit(120s)
  tab = open_with([], Point(3000, 400))
  file = file_with("File", false).cut_text(`"puffs":[`).0
    + `"puffs":[],"sun":{"x":2000,"y":400}},"line":"File","has_shadows":false}</metadata></svg>`
  var sun = 3000, finishing = (tab.value(field), true)
  var (past, future) = (List<Step>(), List<Step>())
  for i, deed in deeds[..min(deeds.size, 10)] {
    match deed {
      :nudge => {
        tab.press_in(css(".sun-handle"), "left")
        past.push(Step { sun, finishing: none })
        (sun, future) = (sun - 100, [])
      }
      :write => {
        tab.type(field, "{i}")
        finishing.0 = "{i}"
      }
      :switch => {
        tab.click("Show the shadows")
        finishing.1 = not finishing.1
      }
      :open => {
        open_file(tab, file)
        past.push(Step { sun, finishing })
        (sun, finishing, future) = (2000, ("File", false), [])
      }
      :undo | :redo => {
        step = (if deed == :undo { past.pop() } else { future.pop() }) else continue
        tab.click(if deed == :undo { "Undo" } else { "Redo" })
        back = Step { sun, finishing: if step.finishing is none { none } else { finishing } }
        if deed == :undo { future.push(back) } else { past.push(back) }
        sun = step.sun
        if step.finishing is some(earlier) { finishing = earlier }
      }
    }

    expect sun_place(tab)[0] == sun
    expect (tab.value(field), tab.is_checked("Show the shadows")) == finishing
    expect tab.is_disabled("Undo") == past.is_empty()
      and tab.is_disabled("Redo") == future.is_empty()
  }
}

test "the button comes after Save as SVG for the keyboard, and fits on a phone" {
  tab = open_tab("/")
  tab.press_in("Save as SVG", "tab")
  expect tab.is_focused("Open a saved SVG")
  for width in [320, 390, 600] {
    tab.resize(width, 740)
    expect not tab.overflows_horizontally(css("html"))
    expect not tab.overflows_horizontally("Open a saved SVG")
    expect not tab.bounding_box("Open a saved SVG").overlaps(tab.bounding_box("Save as SVG"))
  }
}

fn low_tab() -> BrowserTab {
  tab = open_tab("/")
  steps.lay_over_artwork(tab, samples.low_puffs, Point(4000, 2900))
  tab.type(field, "  Rain  ")
  tab
}

fn is_low_picture(tab: BrowserTab) -> Bool {
  steps.settle()
  sky = steps.stored_form(samples.low_puffs, Point(4000, 2900))
  (tab.stored(:local, "picture") else "").starts_with(sky.first_bytes(sky.size - 1))
    and tab.value(field) == "  Rain  "
    and steps.edges_of(tab, css(".paper img")) == [1200, 3600, 0, 3000]
}

test "a file brings its artwork to another browser, and an older file brings back the hills" {
  set_time_limit(120s)
  file = saved_file(low_tab())
  expect file.contains(codec.base64(samples.small_png))
  tab = tab_before()
  open_file(tab, file)
  expect is_low_picture(tab)
  tab.click("Undo")
  expect shown(tab) == before and tab.count(css(".paper")) == 0 and tab.is_disabled("Undo")
  tab.click("Redo")
  tab.reload()
  expect is_low_picture(tab) and saved_file(tab) == file

  open_file(tab, first_visit_svg)
  expect tally(tab) == "4 clouds, 28 puffs, 89 stitches" and tab.count(css("#gingham")) == 1
  tab.click("Undo")
  expect is_low_picture(tab) and saved_file(tab) == file
}

// The page saved this on a first visit, before it took artwork.
const first_visit_svg: [u8] = embed "golden/first-visit.svg"

test "a picture with the hills is saved just as it was before the page took artwork" {
  tab = open_tab("/")
  steps.use_artwork(tab, samples.small_png)
  tab.click("Back to the hills")

  // The line's y is worked out now, so it comes later in its tag.
  expect saved_file(tab) == first_visit_svg.utf8_lossy()
    .replace(` y="2915"`, "")
    .replace(` font-size=`, ` y="2915" font-size=`)
}

test "a file shows just the page, and still carries the clouds in its margin" {
  first = open_tab("/")
  steps.lay_over_artwork(first, [Puff(700, 1500, 300), Puff(2400, 1500, 200)], Point(200, 1500))
  file = saved_file(first)
  expect file.contains(`viewBox="1200 0 2400 3000"`) and not file.contains("veil")
  expect file.contains(`<clipPath id="page"><rect width="2400" height="3000" x="1200" y="0"/>`)
  expect file.contains(`<image x="1200" y="0" width="2400" height="3000"`)
  tab = tab_before()
  open_file(tab, file)
  expect tally(tab) == "2 clouds, 2 puffs, 13 stitches"
}

test "a file whose artwork would be refused, or is only a link, changes nothing" {
  set_time_limit(120s)
  file = saved_file(low_tab())
  start = "data:image/png;base64,"
  tab = tab_before()
  for (link, reason) in [
    ("sky.png", "is only a link"),
    (start + codec.base64(samples.png(301, 100)), "more than three times"),
    (start + codec.base64(samples.small_png[..60]), "is damaged"),
    ("data:image/svg+xml;base64," + codec.base64("<svg/>"), "isn’t a PNG or a JPEG"),
  ] {
    open_file(tab, file.replace(start + codec.base64(samples.small_png), link))
    expect steps.says(tab, reason) and shown(tab) == before and tab.is_disabled("Undo")
    tab.click("Dismiss")
  }
}

test "a picture can be saved while its artwork can't be stored" {
  tab = open_tab("/")
  tab.set_storage_full(true)
  steps.use_artwork(tab, samples.small_png)
  expect saved_file(tab).contains(codec.base64(samples.small_png))
}

test "a picture whose artwork was lost is saved with a warning, and opens with every cloud" {
  set_time_limit(120s)
  first = low_tab()
  first.store_file(steps.stored_key(first), none)
  first.reload()
  file = saved_file(first)
  expect steps.says(first, "on a blank page")
  tab = tab_before()
  open_file(tab, file)
  expect shown_sky(tab) == shown_sky(first) and steps.says(tab, "the page is blank")
}

fn shown_sky(tab: BrowserTab) -> (List<Text>, List<Int>, List<Int>) {
  (drawn(tab, "outline"), sun_place(tab), steps.edges_of(tab, css(".paper")))
}
