const line = [Point(0, 0), Point(0, 400)]
const sun = Point(1000, 0)

test "a speck shades the middle of a line whose ends are both lit" {
  speck = Puff(300, 100, 1)
  expect line.all(end => sunlight.is_lit(end, sun, [speck]))
  expect not lights_all_of(line, sun, [speck]) and not lights_all_of(line.reversed(), sun, [speck])
}

test "a puff may touch a line from behind, but not bulge through it" {
  expect lights_all_of(line, sun, [Puff(-100, 200, 100)])
  expect not lights_all_of(line, sun, [Puff(-99, 200, 100)])
}

test "a line that points at the sun isn't shaded by a puff beyond either of them" {
  edge_on = [Point(0, 0), Point(each(0, 400), 0)]
  expect lights_all_of(edge_on, sun, [Puff(-100, 0, 100), Puff(1100, 0, 100)])
  expect not lights_all_of(edge_on, sun, [Puff(700, 0, 1)])
}

test "shade on a path's last line counts too" {
  speck = Puff(100, 600, 1)
  expect lights_all_of(line, sun, [speck])
  expect not lights_all_of([Point(0, 0), Point(0, 400), Point(0, 800)], sun, [speck])
}
