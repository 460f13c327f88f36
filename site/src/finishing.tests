import json
import test_tabs { css, open_tab }
import ./steps { drawn }

with test_tabs

test "the story's line and the choice of shadows show in the picture, and are kept" {
  tab = open_tab("/")
  linings = drawn(tab, "lining")
  expect tab.count(css(".shadows")) == 1
  tab.type("A line of the story", "Mira mended the weather")
  tab.click("Show the shadows")

  // The line has the tools' shortcuts in it.
  expect tab.attribute("Scribble", "aria-pressed") == "true"
  tab.reload()
  expect tab.texts(css(".caption")) == ["Mira mended the weather"]
  expect tab.count(css(".shadows")) == 0 and drawn(tab, "lining") == linings
}

test "the widest line still fits the sheet" {
  tab = open_tab("/")
  tab.type("A line of the story", "")
  tab.paste("A line of the story", "W".repeat(90))
  expect tab.bounding_box(css(".caption")).width < tab.bounding_box(css("#sheet")).width
}

test "a row of little suns fits the sheet" {
  tab = open_tab("/")
  tab.type("A line of the story", "")
  tab.paste("A line of the story", "🌞".repeat(40))
  expect tab.bounding_box(css(".caption")).width < tab.bounding_box(css("#sheet")).width
}

test "a line in any script fits the sheet, whatever its length" {
  set_time_limit(120s)
  tab = open_tab("/")
  sheet_width = tab.bounding_box(css("#sheet")).width
  for letter in ["o", "m", "@", "Æ", "Щ", "Ω", "ش", "—", "雲", "⛅", "🐑"] {
    for count in [36, 45, 90] {
      tab.store(:local, "touches", json.encode(Finishing { caption: letter.repeat(count) }))
      expect tab.texts(css(".caption")) == [letter.repeat(count)]
      expect tab.bounding_box(css(".caption")).width < sheet_width
    }
  }
}
