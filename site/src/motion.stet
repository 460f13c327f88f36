// A change as it plays out: puffs swell or drift into place, and then their clouds are sewn.
//
// It only says where the puffs are at each moment. Every frame's clouds and linings are composed
// from those in the usual way, so the rules hold all through it.
import ./puff { Puff }
import ./unravel { Piece }
import ./vector { Vector, whole }

// Times are in milliseconds.
const ripple_time = 380.0
const swelling_time = 420.0
const drifting_time = 1700.0
const sewing_time = 1000.0

data Move { from: Puff, to: Puff, start: F64, end: F64 }

// `line` is the scribble that began it, if one did.
pub type Motion {
  still: List<Puff>,
  moves: List<Move>,
  pub readonly line: List<Vector> = [],
  elapsed: F64 = 0.0,
}

// The puffs swell one after another, in the order that they were scribbled.
pub fn swelling(still: [Puff], puffs: [Puff], line: [Vector]) -> Motion {
  moves = List.filled_by(puffs.size, i => {
    start = ripple_time * F64(i) / F64(puffs.size)
    Move { from: Puff { ..puffs[i], radius: 1 }, to: puffs[i], start, end: start + swelling_time }
  })

  Motion { still, moves, line }
}

pub fn drifting(still: [Puff], pieces: [Piece]) -> Motion {
  var moves = List<Move>()
  for piece in pieces {
    for i, from in piece.before {
      moves.push(Move { from, to: piece.after[i], start: 0.0, end: drifting_time })
    }
  }

  Motion { still, moves }
}

pub fn Motion.advance(edit self, time: F64) { @elapsed += time }
pub fn Motion.puffs(self) -> List<Puff> { @still + @moving() }

pub fn Motion.moving(self) -> List<Puff> {
  @moves.filter(move => move.start <= @elapsed).map(move => move.at(@elapsed))
}

// How much of their linings the clouds that moved have so far.
pub fn Motion.sewn_share(self) -> F64 {
  at_rest = @moves.map(move => move.end).max() else 0.0
  ((@elapsed - at_rest) / sewing_time).clamp(0.0, 1.0)
}

fn Move.at(self, time: F64) -> Puff {
  left = ((@end - time) / (@end - @start)).clamp(0.0, 1.0)
  eased = 1.0 - left.powi(3)
  Puff {
    center: @from.middle().toward(@to.middle(), eased).rounded(),
    radius: @from.radius + whole(F64(@to.radius - @from.radius) * eased),
  }
}
