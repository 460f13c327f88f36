// The proof of `is_sun_lost`.
part of glimpse

// What the search looks for at one place of its grid.
spec fn is_spot(column: Int, row: Int, covers: [Puff], sun: Point, scenery: Scenery) -> Bool {
  (x, y) = (sun.x + column * stride, sun.y + row * stride)
  bottom = if scenery == :hills { skyline } else { sheet.height }
  is_within(x - sun.x, y - sun.y, face_radius - spot_radius)
    and spot_radius <= x <= sheet.width - spot_radius
    and spot_radius <= y <= bottom - spot_radius
    and every one in covers {
      not is_within(x - one.center.x, y - one.center.y, one.radius + spot_radius)
    }
}

spec fn is_within(x: Int, y: Int, reach: Int) -> Bool { x * x + y * y < reach * reach }

// A puff that was over a spot of the face would be one of the covers.
proof fn spot_is_in_view(place: Point, covers: [Puff], sky: [Puff], sun: Point, scenery: Scenery) {
  require shows(place, covers, sun, scenery), covers == sky.filter(it => it.overlaps(face_of(sun)))
  claim is_in_view(place, 6, sky, sun, scenery)

  prove every one in sky { not one.overlaps(Puff { center: place, radius: 6 }) } by {
    if one.overlaps(Puff { center: place, radius: 6 }) {
      (x, y) = (one.center.x - place.x, one.center.y - place.y)
      (u, v) = (sun.x - place.x, sun.y - place.y)
      puff.triangle_inequality(x, y, one.radius + spot_radius, u, v, face_radius - spot_radius)
    }
  }
}

// The grid's nearest place is under 3 units from the disc's center, so its spot is inside the disc.
proof fn view_holds_a_spot(
  place: Point,
  covers: [Puff],
  sky: [Puff],
  sun: Point,
  scenery: Scenery,
) {
  require is_in_view(place, 14, sky, sun, scenery), every one in covers { sky.has(one) }

  spec most = face_radius / stride
  spec column = (place.x - sun.x + stride / 2).floor_div(stride)
  spec row = (place.y - sun.y + stride / 2).floor_div(stride)
  claim -most <= column <= most and -most <= row <= most
  claim is_spot(column, row, covers, sun, scenery)

  (x, y) = (place.x - sun.x - column * stride, place.y - sun.y - row * stride)
  prove -2 <= x <= 2 and -2 <= y <= 2
  puff.triangle_inequality(place.x - sun.x, place.y - sun.y, face_radius - 14, x, y, 3)
  prove every one in covers {
    not is_within(place.x - x - one.center.x, place.y - y - one.center.y, one.radius + spot_radius)
  } by {
    (u, v) = (place.x - x - one.center.x, place.y - y - one.center.y)
    if is_within(u, v, one.radius + spot_radius) {
      puff.triangle_inequality(u, v, one.radius + spot_radius, -x, -y, 3)
    }
  }
}
