// The loose thread that hangs from the end of a lining.
import math { pi, tau }
import ./puff
import ./scene { SewnCloud }
import ./sheet
import ./unravel
import ./vector { Vector }

// However long a lining is, it's all out once its thread has been pulled this far.
pub const full_pull = 900.0

const segments = 64
const edge_margin = 60.0

pub data Thread { root: Vector, bead: Vector }

// A cloud has none if it has no lining, or if it's a single puff and so can't part.
pub fn hanging_from(cloud: SewnCloud) -> Thread? {
  claim (result is none) == (cloud.stitches.is_empty() or cloud.puffs.size < 2)

  if not unravel.can_part(cloud.puffs) { return none }
  last = try cloud.stitches.last()
  root = Vector.at(last.from)
  outward = Vector.polar(Vector.at(last.bite).angle_to(Vector.at(last.to)), 1.0)
  side = if root.x < puff.middle_of(cloud.puffs).x { -1.0 } else { 1.0 }
  droop = Vector(side * 110.0, 120.0 * min(1.0 + outward.y, 1.0))
  Thread { root, bead: within_reach(root.plus(outward.times(170.0)).plus(droop)) }
}

fn within_reach(place: Vector) -> Vector {
  Vector(
    place.x.clamp(edge_margin, F64(sheet.width) - edge_margin),
    place.y.clamp(edge_margin, F64(sheet.height) - edge_margin),
  )
}

// Places along the thread. It has a curl while it's slack. As it's pulled, that straightens out,
// and the crimps that the stitches left in it begin to show.
pub fn Thread.curve(self, pulled: F64) -> List<Vector> {
  heading = @root.angle_to(@bead)
  down = if @bead.x > @root.x { 1.0 } else { -1.0 }
  slack = max(1.0 - 3.0 * pulled, 0.0)
  List.filled_by(segments + 1, i => {
    share = F64(i) / F64(segments)
    (belly, curl) = ((share * pi).sin(), (share * 2.0 - 0.5).clamp(0.0, 1.0) * tau)
    along = slack * 62.0 * curl.sin()
    crimp = (1.0 - slack) * 15.0 * (share * 9.0 * tau).sin()
    across = down * (50.0 * belly + slack * 46.0 * (curl.cos() - 1.0) + crimp)
    @root.toward(@bead, share)
      .plus(Vector.polar(heading, along))
      .plus(Vector.polar(heading + pi / 2.0, across))
  })
}
