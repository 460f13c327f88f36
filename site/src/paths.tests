test "an outline is drawn in quarter turns or less, and ends where it began" {
  expect of_outline(outline.around([Puff(0, 0, 100)]))
    == "M100 0A100 100 0 0 1 0 100A100 100 0 0 1 -100 0A100 100 0 0 1 0 -100A100 100 0 0 1 100 0Z"
}

test "a shadow starts where the rays graze its puff, and points away from the source" {
  // The source, the puff's center and each grazing point make a 3-4-5 triangle.
  expect of_shadows([Puff(500, 0, 300)], Point(0, 0))
    == "M320 -240L7680 -5760L9600 0L7680 5760L320 240Z"
}

test "a sun that gives no light leaves the whole sky in shadow" {
  expect of_shadows([Puff(500, 0, 300)], none) == "M0 0H4800V3000H0Z"
}

test "a fold bends the way that it sweeps" {
  folds = [1.0, -1.0].map(sweep => Arc { puff: Puff(0, 0, 100), start: 0.0, sweep })
  expect of_folds(folds) == "M100 0A100 100 0 0 1 54 84M100 0A100 100 0 0 0 54 -84"
}
