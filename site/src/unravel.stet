// Works out where an unraveled cloud's pieces drift to.
import math { tau }
import ./clouds { are_apart, is_joined }
import ./heap { heaped }
import ./outline
import ./puff { Puff, middle_of, shifted }
import ./sheet { Scenery }
import ./vector { Vector }

// A piece comes to rest with at least this much sky between it and anything else.
const breathing_room = 70

// How much the pieces shrink, and in how many rings round its wished-for place each looks for room.
data Attempt { scale: F64, rings: Int = 14 }

// The first of these at which they all find room is used. The last reaches right across the sky.
const attempts = [
  Attempt { scale: 0.92 },
  Attempt { scale: 0.7 },
  Attempt { scale: 0.5 },
  Attempt { scale: 0.35, rings: 60 },
]

// `after` has the same puffs as `before`, in the same order, once they've drifted.
pub data Piece { before: List<Puff>, after: List<Puff> }

pub fn can_part(cloud: [Puff]) -> Bool { cloud.size >= 2 }

// Each piece is one cloud, and no part of any other.
pub spec fn have_parted(pieces: [Piece], others: [Puff]) -> Bool {
  every later in 0..pieces.size {
    pieces[later].after.size == pieces[later].before.size > 0
      and is_joined(pieces[later].after)
      and are_apart(others, pieces[later].after)
      and every earlier in 0..later { are_apart(pieces[earlier].after, pieces[later].after) }
  }
}

spec fn lands_in_sky(pieces: [Piece], count: Int, scenery: Scenery) -> Bool {
  landed = pieces.flat_map(piece => piece.after)
  landed.size == count and every one in landed { one.center.is_in_sky(scenery) }
}

// Returns none if it finds no room among the other clouds' puffs.
pub fn scatter(cloud: [Puff], others: [Puff], scenery: Scenery) -> List<Piece>? {
  require can_part(cloud)
  claim if result is some(pieces) {
    pieces.size >= 2
      and is_permutation(pieces.flat_map(piece => piece.before), cloud)
      and have_parted(pieces, others)
  }

  claim if result is some(pieces) { lands_in_sky(pieces, cloud.size, scenery) }

  row = along_its_length(cloud)
  for attempt in attempts {
    if settle(row, others, attempt, scenery) is some(pieces) { return pieces }
  }

  none
}

fn along_its_length(cloud: [Puff]) -> List<Puff> {
  claim is_permutation(result, cloud)

  middle = middle_of(cloud).rounded()
  across = cloud.sum(it => (it.center.x - middle.x).abs())
  down = cloud.sum(it => (it.center.y - middle.y).abs())
  if across >= down {
    cloud.sorted_by(it => it.center.x)
  } else {
    cloud.sorted_by(it => it.center.y)
  }
}

// Cuts a row of puffs into pieces, and finds each a place that the earlier ones have left free.
fn settle(row: [Puff], others: [Puff], attempt: Attempt, scenery: Scenery) -> List<Piece>? {
  require can_part(row)
  claim if result is some(pieces) {
    pieces.size >= 2
      and is_permutation(pieces.flat_map(piece => piece.before), row)
      and have_parted(pieces, others)
  }

  claim if result is some(pieces) { lands_in_sky(pieces, row.size, scenery) }

  count = ((row.size + 1) / 4).clamp(2, 5)

  // No piece covers as much sky as the cloud did, or over twice its share.
  most_area = outline.area_of(row) * attempt.scale.powi(2) * 2.0 / F64(count)
  var pieces = List<Piece>(), used = 0
  for number in 0..count {
    invariant is_permutation(pieces.flat_map(piece => piece.before), row[..used])
    invariant have_parted(pieces, others) and lands_in_sky(pieces, used, scenery)

    size = fair_share(row.size - used, count - number)
    before = row[used..used + size].sorted_by(it => -it.radius)
    wish = drift_of(before, middle_of(row), number)
    piece = heaped(before, attempt.scale, scenery, most_area)
    after = try find_room(piece, wish, attempt.rings, others, pieces, scenery)
    pieces.push(Piece { before, after })
    used += size
  }

  pieces
}

fn fair_share(puffs: Int, pieces: Int) -> Int {
  require 1 <= pieces <= puffs
  claim 1 <= result <= puffs - (pieces - 1) and (pieces > 1 or result == puffs)

  puffs / pieces
}

// Pieces drift outward, and take turns to rise and sink.
fn drift_of(piece: [Puff], origin: Vector, number: Int) -> Vector {
  middle = middle_of(piece)
  outward = Vector.polar(origin.angle_to(middle), 130.0 + 0.35 * origin.distance(middle))
  outward.plus(Vector(0.0, if number % 2 == 0 { 110.0 } else { -150.0 }))
}

// Tries the wished-for drift, and then wider and wider rings around it.
fn find_room(
  piece: [Puff],
  wish: Vector,
  rings: Int,
  others: [Puff],
  settled: [Piece],
  scenery: Scenery,
) -> List<Puff>? {
  proved require is_joined(piece) and every one in piece { one.center.is_in_sky(scenery) }
  claim if result is some(moved) {
    moved.size == piece.size
      and is_joined(moved)
      and (every one in moved { one.center.is_in_sky(scenery) })
      and are_apart(others, moved)
      and every earlier in settled { are_apart(earlier.after, moved) }
  }

  for ring in 0..rings {
    turns = if ring == 0 { 1 } else { 12 }
    for turn in 0..turns {
      detour = Vector.polar(tau * F64(turn) / F64(turns), 90.0 * F64(ring))
      moved = shifted(piece, wish.plus(detour), scenery)
      if has_room(others, moved) and settled.all(it => has_room(it.after, moved)) { return moved }
    }
  }

  none
}

fn has_room(these: [Puff], those: [Puff]) -> Bool {
  claim if result { are_apart(these, those) }

  these.all(this => those.all(that => keeps_away(this, that)))
}

fn keeps_away(this: Puff, that: Puff) -> Bool {
  claim if result { not this.overlaps(that) }

  reach = this.radius + that.radius + breathing_room
  this.center.squared_distance(that.center) >= reach * reach
}
