// The proof of `overlap_is_a_shared_place`.
part of puff

// This place divides the line between their centers in the ratio of their radii.
proof fn share_a_place_between(one: Puff, other: Puff) {
  require one.overlaps(other)
  claim any place: Place { place.is_inside(one) and place.is_inside(other) }

  place = Place {
    x: one.center.x * other.radius + other.center.x * one.radius,
    y: one.center.y * other.radius + other.center.y * one.radius,
    scale: one.radius + other.radius,
  }

  slack = place.scale * place.scale - one.center.squared_distance(other.center)
  prove one.radius * one.radius * slack > 0 and other.radius * other.radius * slack > 0
  prove place.is_inside(one) and place.is_inside(other)
}

proof fn overlap_at(place: Place, one: Puff, other: Puff) {
  require place.is_inside(one), place.is_inside(other)
  claim one.overlaps(other)

  scale = place.scale
  (x, y) = (place.x - one.center.x * scale, place.y - one.center.y * scale)
  (u, v) = (place.x - other.center.x * scale, place.y - other.center.y * scale)
  triangle_inequality(x, y, one.radius * scale, u, v, other.radius * scale)
}

pub proof fn triangle_inequality(x: Int, y: Int, a: Int, u: Int, v: Int, b: Int) {
  require a > 0, b > 0, x * x + y * y < a * a, u * u + v * v < b * b

  spec slack = (a + b) * (a + b) - (x - u) * (x - u) - (y - v) * (y - v)
  claim slack > 0

  // The slack, times a and b, is the sum of these terms.
  prove (b * x + a * u) * (b * x + a * u) >= 0 and (b * y + a * v) * (b * y + a * v) >= 0
  prove (a + b) * b * (a * a - x * x - y * y) > 0 and (a + b) * a * (b * b - u * u - v * v) > 0
}
