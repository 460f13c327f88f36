const morning = "Every morning, the sun got out her sewing."

test "a line is set smaller on a narrower page, and then in rows" {
  expect set(morning, 4800.0, true) == Setting { size: 128, rows: [morning] }
  expect set(morning, 2400.0, true) == Setting { size: 95, rows: [morning] }
  expect set(morning, 1000.0, true)
    == Setting { size: 72, rows: ["Every morning, the ", "sun got out her sewing."] }
}

test "over the hills, even the widest line is one row" {
  expect set("W".repeat(90), 4800.0, false) == Setting { size: 48, rows: ["W".repeat(90)] }
}

test "a line with no spaces is broken between letters, and not inside one" {
  rows = set("e\u{301}".repeat(45), 1000.0, true).rows
  expect rows.size > 1 and rows.all(row => row.starts_with("e"))
}

test "the rows have the whole line" (words: List<Text>) {
  caption = words.join(" ")
  expect set(caption, each(1000.0, 2400.0), true).rows.join("") == without_breaks(caption)
}

test "a line reads in the direction of its first letter, whatever comes before that" {
  lead = each("", "3 ", "٣ ", "؟", "“", "🐑 ", "\n", "\u{200e}", "\u{200f}")
  expect direction_of("{lead}שלום, world") == :rtl and direction_of("{lead}صباح") == :rtl
  expect direction_of("{lead}Hello, עולם") == :ltr and direction_of("{lead}雲") == :ltr
  expect direction_of(lead) == :ltr
}
