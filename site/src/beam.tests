const line = [Point(0, 0), Point(0, 400)]
const source = Point(1000, 0)

fn is_lit(ends: [Point], sky: [Puff]) -> Bool {
  var puffs: List<Puff> = sky
  lights_line(ends[0], ends[1], source, edit puffs)
}

test "a speck shades the middle of a line whose ends are both lit" {
  speck = Puff(300, 100, 1)
  expect line.all(end => sunlight.is_lit(end, source, [speck]))
  expect not is_lit(line, [speck]) and not is_lit(line.reversed(), [speck])
}

test "a puff may touch a line from behind, but not bulge through it" {
  expect is_lit(line, [Puff(-100, 200, 100)])
  expect not is_lit(line, [Puff(-99, 200, 100)])
}

test "a line that points at the source isn't shaded by a puff beyond either of them" {
  edge_on = [Point(0, 0), Point(each(0, 400), 0)]
  expect is_lit(edge_on, [Puff(-100, 0, 100), Puff(1100, 0, 100)])
  expect not is_lit(edge_on, [Puff(700, 0, 1)])
}
