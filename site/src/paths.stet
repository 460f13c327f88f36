// Writes shapes as the data of SVG paths.
import math { pi }
import ./arcs { Arc }
import ./lining { Stitch }
import ./outline { Chain }
import ./puff { Puff }
import ./sheet { Point }
import ./sight
import ./vector { Vector, whole }

pub fn of_outline(chains: [Chain]) -> Text {
  var path = ""
  for chain in chains {
    path += "M{point(chain.links[0].from)}"
    for link in chain.links { path += arc_to(link.arc, point(link.to)) }
    path += "Z"
  }

  path
}

pub fn of_folds(folds: [Arc]) -> Text {
  folds.map(arc => "M{place(arc.at(0.0))}" + arc_to(arc, place(arc.at(1.0)))).join("")
}

pub fn of_stitches(stitches: [Stitch]) -> Text {
  stitches.map(stitch => "M{point(stitch.from)}L{point(stitch.bite)}").join("")
}

// The edge that the stitches bind.
pub fn of_binding(stitches: [Stitch]) -> Text {
  stitches.map(stitch => "M{point(stitch.from)}L{point(stitch.to)}").join("")
}

// With no source of light, the whole sheet is in shadow.
pub fn of_shadows(puffs: [Puff], source: Point?) -> Text {
  from = source else return "M0 0H{sheet.width}V{sheet.height}H0Z"
  puffs.map(it => shadow(it, Vector.at(from))).join("")
}

// Outside the clouds, this covers just what the source's shadows do, with far fewer edges. The
// light goes round the other way from the square, and so makes a hole in it.
pub fn of_unlit(puffs: [Puff], source: Point) -> Text {
  far = 3 * sheet.width
  "M-{far} -{far}V{far}H{far}V-{far}Z" + of_line(sight.around(Vector.at(source), puffs)) + "Z"
}

// A shadow lies between the two rays that graze a puff, and runs off the sheet.
fn shadow(caster: Puff, source: Vector) -> Text {
  (heading, between) = (source.angle_to(caster.middle()), source.distance(caster.middle()))
  spread = (F64(caster.radius) / between).asin()
  (near, far) = (between * spread.cos(), F64(2 * sheet.width))
  corners = [(-spread, near), (-spread, far), (0.0, far), (spread, far), (spread, near)]
  of_line(corners.map(((turn, length)) => source.plus(Vector.polar(heading + turn, length)))) + "Z"
}

pub fn of_line(places: [Vector]) -> Text { "M" + places.map(place).join("L") }

// SVG works out an arc's center from its ends, which goes badly near a half or a whole turn. So a
// long arc is drawn in parts of a quarter turn or less.
fn arc_to(arc: Arc, end: Str) -> Text {
  command = "A{arc.puff.radius} {arc.puff.radius} 0 0 {Int(arc.sweep > 0.0)} "
  parts = whole((arc.sweep.abs() / (pi / 2.0)).ceil())
  var path = ""
  for part in 1..parts { path += command + place(arc.at(F64(part) / F64(parts))) }
  path + command + end
}

fn point(at: Point) -> Text { "{at.x} {at.y}" }
fn place(at: Vector) -> Text { "{whole(at.x)} {whole(at.y)}" }
