// The page writes a color as #rrggbbaa, which a drawing program that reads SVG 1.1 doesn't know.

// Drops the alpha from each opaque color in the SVG's tags.
pub fn with_plain_colors(svg: Str) -> Text {
  svg.split('<')
    .list()
    .map(part => {
      (tag, words) = part.cut('>')
      if words is some(text) { "{tag_with_plain_colors(tag)}>{text}" } else { part }
    })
    .join("<")
}

fn tag_with_plain_colors(tag: Str) -> Text {
  tag.split('"')
    .list()
    .map(part => {
      is_opaque_color = part.size == 9 and part.starts_with("#") and part.ends_with("ff")
      if is_opaque_color { part.first_bytes(7) } else { part }
    })
    .join("\"")
}

expect with_plain_colors(`<g fill="#2f74b5ff" stroke="#ffffff">`)
  == `<g fill="#2f74b5" stroke="#ffffff">`
