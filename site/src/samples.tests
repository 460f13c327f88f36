// Skies for the tests to share, and plain ways to measure them.
import random
import ./puff { Puff }
import ./vector { Vector }

// Puffs that are strewn thickly enough to make clouds of every size, and holes.
pub fn strewn(seed: Int, count: Size) -> List<Puff> {
  var rng = random.new(seed)
  List.filled_by(
    count,
    _ => Puff(rng.between(1400, 3400), rng.between(700, 1700), rng.between(50, 240)),
  )
}

// Eight puffs round a hole, whose middle is at (2400, 1200).
pub const wreath: List<Puff> = [
  Puff(2000, 800, 250), Puff(2400, 800, 250), Puff(2800, 800, 250), Puff(2800, 1200, 250),
  Puff(2800, 1600, 250), Puff(2400, 1600, 250), Puff(2000, 1600, 250), Puff(2000, 1200, 250),
]

// How far a place is outside the nearest puff. It's negative inside one.
pub fn clearance(place: Vector, puffs: [Puff]) -> F64 {
  puffs.map(puff => puff.middle().distance(place) - F64(puff.radius)).min() else F64.infinity()
}
