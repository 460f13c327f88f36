import math { tau }
import ./puff { Radius }
import ./samples { clearance }
import ./vector { Vector }

test "a stitch's path hugs its rim, too closely for any puff to fit between them" (
  radius: Radius,
  start: u8,
  sweep: u8,
) {
  own = Puff(2000, 1000, radius)
  arc = Arc { puff: own, start: F64(start), sweep: tau * (1.0 - F64(sweep) / 256.0) }
  for stitch in mark_out(arc) {
    path = [stitch.from] + stitch.bends + [stitch.to]
    expect path.all(it => 0.0 < clearance(Vector.at(it), [own]) < 2.0)
    for i in 1..path.size { expect not sunlight.blocks(own, path[i - 1], path[i]) }
    expect own.contains(stitch.bite)
  }
}
