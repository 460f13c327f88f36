// How far the light from one place spreads, before the clouds stop it.
import math { pi, tau }
import ./puff { Puff }
import ./sheet
import ./vector { Vector }

// The rays between two angles, which run from -pi to pi.
data Wedge { from: F64, to: F64, length: F64 }

// The corners of a shape that covers the open sky which a source lights, and no other open sky.
// Each ray ends inside the first cloud that it meets, or off the sheet.
pub fn around(source: Vector, puffs: [Puff]) -> List<Vector> {
  var open = [-2.0, -1.0, 0.0, 1.0].map(quarter => Wedge {
    from: quarter * pi / 2.0,
    to: (quarter + 1.0) * pi / 2.0,
    length: F64(2 * sheet.width),
  })

  var stopped = List<Wedge>()
  for stop in puffs.flat_map(it => stopped_by(it, source)).sorted_by(it => it.length) {
    if not open.any(it => it.meets(stop)) { continue }
    for wedge in open.filter(it => it.meets(stop)) {
      stopped.push(Wedge { ..stop, from: max(wedge.from, stop.from), to: min(wedge.to, stop.to) })
    }

    open = open.flat_map(it => it.without(stop))
  }

  (open + stopped)
    .sorted_by(it => it.from)
    .flat_map(it => [it.from, it.to].map(angle => source.plus(Vector.polar(angle, it.length))))
}

// Any ray that meets a puff is inside it by the length at which the outermost rays graze it.
fn stopped_by(puff: Puff, source: Vector) -> List<Wedge> {
  (heading, between) = (source.angle_to(puff.middle()), source.distance(puff.middle()))
  spread = (F64(puff.radius) / between).asin()
  wedge = Wedge { from: heading - spread, to: heading + spread, length: between * spread.cos() }
  if heading.abs() + spread <= pi { return [wedge] }
  turn = if heading > 0.0 { -tau } else { tau }
  [wedge, Wedge { ..wedge, from: wedge.from + turn, to: wedge.to + turn }]
}

fn Wedge.meets(self, other: Wedge) -> Bool { @from < other.to and other.from < @to }

fn Wedge.without(self, other: Wedge) -> List<Wedge> {
  [Wedge { ..self, to: min(@to, other.from) }, Wedge { ..self, from: max(@from, other.to) }].filter(
    it => it.from < it.to
  )
}
