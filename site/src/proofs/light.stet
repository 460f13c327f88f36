// The proofs of `Light.new` and `find_hole`.
part of light

// A place that's on the face and in a puff would make that puff one of the covers.
proof fn is_open_if_clear_of_covers(place: Point, sun: Point, covers: [Puff], sky: [Puff]) {
  require is_open(place, sun, covers), covers == sky.filter(it => it.overlaps(face_of(sun)))
  claim is_open(place, sun, sky)

  prove every one in sky {
    if one.contains(place) { one.overlaps(face_of(sun)) }
  } by {
    if one.contains(place) {
      (x, y) = (one.center.x - place.x, one.center.y - place.y)
      puff.triangle_inequality(x, y, one.radius, sun.x - place.x, sun.y - place.y, face_radius)
    }
  }
}

// What `find_hole` looks for at one place of its grid.
spec fn is_spot(column: Int, row: Int, sun: Point, covers: [Puff]) -> Bool {
  (x, y) = (column * stride, row * stride)
  is_within(x, y, face_radius - spot_radius) and every one in covers {
    not is_within(sun.x + x - one.center.x, sun.y + y - one.center.y, one.radius + spot_radius)
  }
}

spec fn is_within(x: Int, y: Int, reach: Int) -> Bool { x * x + y * y < reach * reach }

// The grid's nearest place is under 6 units from the gap's center, so its spot is inside the gap.
proof fn gap_holds_a_spot(place: Point, sun: Point, covers: [Puff]) {
  require is_gap(place, sun, covers)

  spec most = face_radius / stride
  spec column = (place.x - sun.x + stride / 2).floor_div(stride)
  spec row = (place.y - sun.y + stride / 2).floor_div(stride)
  claim -most <= column <= most and -most <= row <= most and is_spot(column, row, sun, covers)

  (x, y) = (place.x - sun.x - column * stride, place.y - sun.y - row * stride)
  prove -4 <= x <= 4 and -4 <= y <= 4
  puff.triangle_inequality(place.x - sun.x, place.y - sun.y, face_radius - 9, x, y, 6)
  prove every one in covers {
    not is_within(place.x - x - one.center.x, place.y - y - one.center.y, one.radius + spot_radius)
  } by {
    (u, v) = (place.x - x - one.center.x, place.y - y - one.center.y)
    if is_within(u, v, one.radius + spot_radius) {
      puff.triangle_inequality(u, v, one.radius + spot_radius, -x, -y, 6)
    }
  }
}
