const obstacle = Puff(1000, 1000, 100)

test "a puff shades what's behind it, and not what's in front" {
  expect not is_lit(Point(1500, 1000), Point(0, 1000), [obstacle])
  expect is_lit(Point(899, 1000), Point(0, 1000), [obstacle])
}

test "a puff beyond the sun casts no shade back" {
  expect is_lit(Point(0, 1000), Point(800, 1000), [obstacle])
}

test "a line may graze a puff, but not cut it" {
  expect is_lit(Point(0, 900), Point(2000, 900), [obstacle])
  expect not is_lit(Point(0, 901), Point(2000, 900), [obstacle])
}

test "a sun inside a puff lights nothing" (point: Point) {
  expect not is_lit(point, Point(1050, 1000), [obstacle])
}
