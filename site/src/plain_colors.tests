test "making colors plain changes nothing outside a tag" (typed: Text) {
  words = typed.replace("<", "&lt;").replace(">", "&gt;") + `"#102030ff"`
  expect with_plain_colors(`<text fill="#102030ff">` + words + "</text>")
    == `<text fill="#102030">` + words + "</text>"
}
