// The proof of `Grid.search`.
part of spots

spec fn is_within(x: Int, y: Int, reach: Int) -> Bool { x * x + y * y < reach * reach }

pub spec fn is_bare_at(
  x: Int,
  y: Int,
  radius: Int,
  face: Puff,
  covers: [Puff],
  corner: Point?,
) -> Bool {
  is_within(x - face.center.x, y - face.center.y, face.radius - radius)
    and (if corner is some(far) {
      radius <= x <= far.x - radius and radius <= y <= far.y - radius
    })
    and every one in covers {
      not is_within(x - one.center.x, y - one.center.y, one.radius + radius)
    }
}

// What the search looks for at one place of its grid.
spec fn Grid.is_spot(
  self,
  column: Int,
  row: Int,
  face: Puff,
  covers: [Puff],
  corner: Point?,
) -> Bool {
  (x, y) = (face.center.x + column * @stride, face.center.y + row * @stride)
  is_bare_at(x, y, @spot_radius, face, covers, corner)
}

// The grid's nearest place is within the slack of the disc's center, so its spot is inside the
// disc.
proof fn disc_holds_a_spot(grid: Grid, place: Point, face: Puff, covers: [Puff], corner: Point?) {
  require face.radius > grid.spot_radius + grid.slack
  require is_bare(place, grid.spot_radius + grid.slack, face, covers, corner)

  spec most = face.radius / grid.stride
  spec column = (place.x - face.center.x + grid.stride / 2).floor_div(grid.stride)
  spec row = (place.y - face.center.y + grid.stride / 2).floor_div(grid.stride)
  claim -most <= column <= most and -most <= row <= most
  claim grid.is_spot(column, row, face, covers, corner)

  (across, down) = (column * grid.stride, row * grid.stride)
  (x, y) = (place.x - face.center.x - across, place.y - face.center.y - down)
  square_is_at_most(x, grid.stride / 2)
  square_is_at_most(y, grid.stride / 2)
  moves_and_shrinks(place.x, place.y, x, y, grid.spot_radius, grid.slack, face, covers, corner)
  is_short(across, down, face.radius - grid.spot_radius)
}

// A bare disc is still bare if it's moved by less than it shrinks.
proof fn moves_and_shrinks(
  from_x: Int,
  from_y: Int,
  x: Int,
  y: Int,
  radius: Int,
  slack: Int,
  face: Puff,
  covers: [Puff],
  corner: Point?,
) {
  require radius > 0, slack > 0, face.radius > radius + slack, is_within(x, y, slack)
  require is_bare_at(from_x, from_y, radius + slack, face, covers, corner)
  claim is_bare_at(from_x - x, from_y - y, radius, face, covers, corner)

  is_short(x, y, slack)

  (across, down) = (from_x - face.center.x, from_y - face.center.y)
  puff.triangle_inequality(across, down, face.radius - radius - slack, x, y, slack)
  prove every one in covers {
    not is_within(from_x - x - one.center.x, from_y - y - one.center.y, one.radius + radius)
  } by {
    (u, v) = (from_x - x - one.center.x, from_y - y - one.center.y)
    if is_within(u, v, one.radius + radius) {
      puff.triangle_inequality(u, v, one.radius + radius, -x, -y, slack)
    }
  }
}

proof fn is_short(x: Int, y: Int, reach: Int) {
  require reach > 0, is_within(x, y, reach)
  claim -reach < x < reach and -reach < y < reach
}

proof fn square_is_at_most(offset: Int, most: Int) {
  require -most <= offset <= most
  claim offset * offset <= most * most
}
