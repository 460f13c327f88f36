// Whether light can reach a point, from one place that gives it.
import ./puff { Puff }
import ./sheet { Point }

// Whether the place that's `step / steps` of the way along a line is inside the puff. Both sides
// are scaled by `steps`, to stay in whole numbers.
pub spec fn is_inside_at(puff: Puff, from: Point, to: Point, step: Int, steps: Int) -> Bool {
  x = (from.x - puff.center.x) * steps + (to.x - from.x) * step
  y = (from.y - puff.center.y) * steps + (to.y - from.y) * step
  x * x + y * y < puff.radius * puff.radius * steps * steps
}

// This is what shade means: some place on the straight line is inside the puff.
pub spec fn passes_through(puff: Puff, from: Point, to: Point) -> Bool {
  any step: Int {
    any steps: Int {
      0 <= step <= steps and is_inside_at(puff, from, to, step, steps)
    }
  }
}

pub spec fn has_clear_line(point: Point, source: Point, puffs: [Puff]) -> Bool {
  every puff in puffs { not passes_through(puff, point, source) }
}

pub fn is_lit(point: Point, source: Point, puffs: [Puff]) -> Bool {
  claim result == has_clear_line(point, source, puffs)

  not puffs.any(puff => blocks(puff, point, source))
}

// It's enough to try the place on the line that's nearest to the puff's center.
pub fn blocks(puff: Puff, from: Point, to: Point) -> Bool {
  claim result == passes_through(puff, from, to)

  (line_x, line_y) = (to.x - from.x, to.y - from.y)
  (puff_x, puff_y) = (puff.center.x - from.x, puff.center.y - from.y)
  span = line_x * line_x + line_y * line_y
  along = line_x * puff_x + line_y * puff_y
  outside = puff_x * puff_x + puff_y * puff_y - puff.radius * puff.radius

  proof dips_if_it_passes(puff, from, to, Parabola { span, along, outside })

  if along <= 0 { return outside < 0 }
  if along >= span { return span - 2 * along + outside < 0 }
  span * outside < along * along
}

// The rest of this file is the proof of `blocks`. Along a line, the squared distance from a puff's
// center, less its squared radius, is a parabola. It's below zero just where the line is inside.
spec data Parabola { span: Int, along: Int, outside: Int }

spec fn Parabola.height(self, step: Int, steps: Int) -> Int {
  @span * step * step - 2 * @along * step * steps + @outside * steps * steps
}

spec fn Parabola.dips(self) -> Bool {
  if @along <= 0 { return @outside < 0 }
  if @along >= @span { return @span - 2 * @along + @outside < 0 }
  @span * @outside < @along * @along
}

spec fn parabola_of(puff: Puff, from: Point, to: Point) -> Parabola {
  (line_x, line_y) = (to.x - from.x, to.y - from.y)
  (puff_x, puff_y) = (puff.center.x - from.x, puff.center.y - from.y)
  Parabola {
    span: line_x * line_x + line_y * line_y,
    along: line_x * puff_x + line_y * puff_y,
    outside: puff_x * puff_x + puff_y * puff_y - puff.radius * puff.radius,
  }
}

proof fn dips_if_it_passes(puff: Puff, from: Point, to: Point, curve: Parabola) {
  require curve == parabola_of(puff, from, to)
  claim curve.dips() == passes_through(puff, from, to)

  if curve.dips() {
    (step, steps) = if curve.along <= 0 {
      (0, 1)
    } else if curve.along >= curve.span {
      (1, 1)
    } else {
      (curve.along, curve.span)
    }

    prove curve.height(step, steps) < 0
    is_below_zero_inside(puff, from, to, step, steps)
  } else {
    prove every step: Int {
      every steps: Int {
        not (0 <= step <= steps and is_inside_at(puff, from, to, step, steps))
      }
    } by {
      is_below_zero_inside(puff, from, to, step, steps)
      if 0 <= step <= steps { stays_above_zero(curve, step, steps) }
    }
  }
}

// `passes_through` only speaks of fractions whose parts fit an Int. This covers the finer ones too.
pub proof fn is_outside_all_along(puff: Puff, from: Point, to: Point, step: Int, steps: Int) {
  require not passes_through(puff, from, to), 0 <= step <= steps
  claim not is_inside_at(puff, from, to, step, steps)

  curve = parabola_of(puff, from, to)
  dips_if_it_passes(puff, from, to, curve)

  // Inside the puff, the parabola would be below zero.
  is_below_zero_inside(puff, from, to, step, steps)
  stays_above_zero(curve, step, steps)
}

proof fn is_below_zero_inside(puff: Puff, from: Point, to: Point, step: Int, steps: Int) {
  claim is_inside_at(puff, from, to, step, steps)
    == (parabola_of(puff, from, to).height(step, steps) < 0)
}

// In each case, the height is a sum of terms that can't be negative.
proof fn stays_above_zero(curve: Parabola, step: Int, steps: Int) {
  require curve.span >= 0, 0 <= step <= steps, not curve.dips()
  claim curve.height(step, steps) >= 0

  (span, along, outside) = (curve.span, curve.along, curve.outside)

  // The parabola is lowest at the line's start, at its end, or between them.
  if along <= 0 {
    prove span * step * step >= 0 and along * step * steps <= 0 and outside * steps * steps >= 0
  } else if along >= span {
    (left, at_end) = (steps - step, span - 2 * along + outside)
    prove span * left * left >= 0 and (along - span) * left * steps >= 0
    prove at_end * steps * steps >= 0
    prove curve.height(step, steps)
      == span * left * left + 2 * (along - span) * left * steps + at_end * steps * steps
  } else {
    (past, at_lowest) = (span * step - along * steps, span * outside - along * along)
    prove past * past >= 0 and at_lowest * steps * steps >= 0
    prove span * curve.height(step, steps) == past * past + at_lowest * steps * steps
  }
}
