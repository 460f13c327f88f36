// The proof of `is_cut_by`.
part of beam

proof fn shades_if_it_crosses_or_is_within(puff: Puff, a: Point, b: Point, c: Point) {
  claim shades(puff, a, b, c) == (crosses_a_side(puff, a, b, c) or is_within(puff.center, a, b, c))

  if crosses_a_side(puff, a, b, c) {
    shades_if_it_crosses(puff, a, b, c)
  } else if is_within(puff.center, a, b, c) {
    shades_if_within(puff, a, b, c)
  } else {
    prove every at: Weights { not is_inside_at(puff, a, b, c, at) } by {
      misses_if_outside(puff, a, b, c, at, balance(puff.center, a, b, c))
    }
  }
}

spec fn crosses_a_side(puff: Puff, a: Point, b: Point, c: Point) -> Bool {
  passes_through(puff, a, b) or passes_through(puff, b, c) or passes_through(puff, c, a)
}

// A place on a side gives the third corner no weight.
proof fn shades_if_it_crosses(puff: Puff, a: Point, b: Point, c: Point) {
  require crosses_a_side(puff, a, b, c)
  claim shades(puff, a, b, c)

  prove every step: Int {
    every steps: Int {
      if 0 <= step <= steps
          and (sunlight.is_inside_at(puff, a, b, step, steps)
            or sunlight.is_inside_at(puff, b, c, step, steps)
            or sunlight.is_inside_at(puff, c, a, step, steps)) {
        shades(puff, a, b, c)
      }
    }
  } by {
    prove sunlight.is_inside_at(puff, a, b, step, steps)
      == is_inside_at(puff, a, b, c, Weights { a: steps - step, b: step, c: 0 })
    prove sunlight.is_inside_at(puff, b, c, step, steps)
      == is_inside_at(puff, a, b, c, Weights { a: 0, b: steps - step, c: step })
    prove sunlight.is_inside_at(puff, c, a, step, steps)
      == is_inside_at(puff, a, b, c, Weights { a: step, b: 0, c: steps - step })
  }
}

// With these weights on its corners, the triangle would balance on the pivot.
spec fn balances(pivot: Point, a: Point, b: Point, c: Point, at: Weights) -> Bool {
  (a.x - pivot.x) * at.a + (b.x - pivot.x) * at.b + (c.x - pivot.x) * at.c == 0
    and (a.y - pivot.y) * at.a + (b.y - pivot.y) * at.b + (c.y - pivot.y) * at.c == 0
}

// Any pivot has such weights, though one of them is negative unless it's within the triangle.
spec fn balance(pivot: Point, a: Point, b: Point, c: Point) -> Weights {
  claim balances(pivot, a, b, c, result) and result.a + result.b + result.c >= 0
  claim if is_within(pivot, a, b, c) {
    result.a >= 0 and result.b >= 0 and result.c >= 0 and result.a + result.b + result.c > 0
  } else {
    result.a < 0 or result.b < 0 or result.c < 0
  }

  (bc, ca, ab) = (turn(pivot, b, c), turn(pivot, c, a), turn(pivot, a, b))
  if bc + ca + ab < 0 { return Weights { a: -bc, b: -ca, c: -ab } }
  if bc != 0 or ca != 0 or ab != 0 { return Weights { a: bc, b: ca, c: ab } }

  // The corners are in line with the pivot.
  if a.x != b.x or b.x != c.x { return Weights { a: b.x - c.x, b: c.x - a.x, c: a.x - b.x } }
  if a.y != b.y or b.y != c.y { return Weights { a: b.y - c.y, b: c.y - a.y, c: a.y - b.y } }
  Weights { a: 1, b: -1, c: 0 }
}

proof fn shades_if_within(puff: Puff, a: Point, b: Point, c: Point) {
  require is_within(puff.center, a, b, c)
  claim shades(puff, a, b, c)

  at = balance(puff.center, a, b, c)
  total = at.a + at.b + at.c
  prove puff.radius * puff.radius * total * total > 0
  prove is_inside_at(puff, a, b, c, at)
}

// From a place in the triangle, go toward the puff's center until a corner's weight runs out. That
// reaches a side, and is no farther from the center, so the side would be in the puff too.
proof fn misses_if_outside(puff: Puff, a: Point, b: Point, c: Point, at: Weights, center: Weights) {
  require not crosses_a_side(puff, a, b, c), balances(puff.center, a, b, c, center)
  require center.a + center.b + center.c >= 0, center.a < 0 or center.b < 0 or center.c < 0
  claim not is_inside_at(puff, a, b, c, at)

  if at.a >= 0 and at.b >= 0 and at.c >= 0 {
    some_weight_runs_out_first(at, center)
    if runs_out_first(at, center) {
      misses_beyond_side(puff, a, b, c, at, center)
    } else if runs_out_first(at.next(), center.next()) {
      misses_beyond_side(puff, b, c, a, at.next(), center.next())
    } else {
      misses_beyond_side(puff, c, a, b, at.next().next(), center.next().next())
    }
  }
}

// The same weights, starting from the next corner.
spec fn Weights.next(self) -> Weights { Weights { a: @b, b: @c, c: @a } }

// On the way to the center, no weight reaches zero before the first corner's does.
spec fn runs_out_first(at: Weights, center: Weights) -> Bool {
  center.a < 0 and at.a * center.b >= at.b * center.a and at.a * center.c >= at.c * center.a
}

proof fn some_weight_runs_out_first(at: Weights, center: Weights) {
  require at.a >= 0, at.b >= 0, at.c >= 0
  require center.a + center.b + center.c >= 0, center.a < 0 or center.b < 0 or center.c < 0
  claim runs_out_first(at, center)
    or runs_out_first(at.next(), center.next())
    or runs_out_first(at.next().next(), center.next().next())
}

proof fn misses_beyond_side(
  puff: Puff,
  a: Point,
  b: Point,
  c: Point,
  at: Weights,
  center: Weights,
) {
  require not passes_through(puff, b, c), balances(puff.center, a, b, c, center)
  require center.a + center.b + center.c >= 0, runs_out_first(at, center)
  require at.a >= 0, at.b >= 0, at.c >= 0
  claim not is_inside_at(puff, a, b, c, at)

  (scale, total) = (-center.a, at.a + at.b + at.c)
  x = (a.x - puff.center.x) * at.a + (b.x - puff.center.x) * at.b + (c.x - puff.center.x) * at.c
  y = (a.y - puff.center.y) * at.a + (b.y - puff.center.y) * at.b + (c.y - puff.center.y) * at.c
  step = at.a * center.c - at.c * center.a
  steps = step + at.a * center.b - at.b * center.a
  sunlight.is_outside_all_along(puff, b, c, step, steps)
  (side_x, side_y) = (
    (b.x - puff.center.x) * steps + (c.x - b.x) * step,
    (b.y - puff.center.y) * steps + (c.y - b.y) * step,
  )
  is_outside_if_nearer_is(puff.radius, x, y, total, scale, side_x, side_y, steps)
}

proof fn is_outside_if_nearer_is(
  radius: Int,
  x: Int,
  y: Int,
  total: Int,
  scale: Int,
  side_x: Int,
  side_y: Int,
  steps: Int,
) {
  require scale > 0, total >= 0, steps >= scale * total, side_x == scale * x, side_y == scale * y
  require side_x * side_x + side_y * side_y >= radius * radius * steps * steps
  claim x * x + y * y >= radius * radius * total * total

  prove steps * steps >= scale * total * scale * total
  prove radius * radius * (steps * steps - scale * total * scale * total) >= 0
}

proof fn misses_if_beside(puff: Puff, a: Point, b: Point, c: Point) {
  claim if is_beside(puff, a, b, c) { not shades(puff, a, b, c) }

  if is_beside(puff, a, b, c) {
    prove every at: Weights { not is_inside_at(puff, a, b, c, at) } by {
      if at.a >= 0 and at.b >= 0 and at.c >= 0 {
        average_is_beyond(
          puff.radius,
          a.x - puff.center.x,
          b.x - puff.center.x,
          c.x - puff.center.x,
          at,
        )
        average_is_beyond(
          puff.radius,
          a.y - puff.center.y,
          b.y - puff.center.y,
          c.y - puff.center.y,
          at,
        )
      }
    }
  }
}

proof fn average_is_beyond(reach: Int, a: Int, b: Int, c: Int, at: Weights) {
  require reach >= 0, at.a >= 0, at.b >= 0, at.c >= 0

  spec sum = a * at.a + b * at.b + c * at.c
  spec total = at.a + at.b + at.c
  claim sum * sum >= 0
  claim if min(a, min(b, c)) >= reach or max(a, max(b, c)) <= -reach {
    sum * sum >= reach * reach * total * total
  }

  // Every corner is beyond the reach on the same side, so their average is too.
  if min(a, min(b, c)) >= reach {
    prove (a - reach) * at.a >= 0 and (b - reach) * at.b >= 0 and (c - reach) * at.c >= 0
    squares_keep_order(reach * total, sum)
  } else if max(a, max(b, c)) <= -reach {
    prove (a + reach) * at.a <= 0 and (b + reach) * at.b <= 0 and (c + reach) * at.c <= 0
    squares_keep_order(reach * total, -sum)
  }
}

proof fn squares_keep_order(less: Int, more: Int) {
  require 0 <= less <= more
  claim less * less <= more * more
}
