fn edges(width: Int, height: Int) -> List<F64> {
  page = of(artwork.sized("", width, height) catch _ { panic("it's allowed") })
  [page.left, page.left + page.width(), page.top, page.bottom()]
}

test "the artwork's page is centered, and as large as fits" {
  expect edges(3000, 3000) == [900.0, 3900.0, 0.0, 3000.0]
  expect edges(1200, 1500) == [1200.0, 3600.0, 0.0, 3000.0]
  expect edges(6000, 3000) == [0.0, 4800.0, 300.0, 2700.0]
  expect edges(1, 3) == [1900.0, 2900.0, 0.0, 3000.0]
  expect edges(8, 5) == [0.0, 4800.0, 0.0, 3000.0] and of(none) == Frame { left: 0.0, top: 0.0 }
}

test "a page's corner is within a hundredth of a pixel of its artwork's" (shown: Artwork) {
  (width, height) = (F64(shown.width), F64(shown.height))
  (page, scale) = (of(shown), min(4800.0 / width, 3000.0 / height))
  expect (page.width() / scale - width).abs() < 0.01
    and (page.height() / scale - height).abs() < 0.01
}
