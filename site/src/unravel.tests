import random
import ./samples { strewn }

test "a row of twelve puffs parts into three clouds, which keep their order" {
  row = List.filled_by(12, i => Puff(3000 - 120 * i, 1200, 100))
  pieces = scatter(row, [], :hills) else panic("there's room")
  expect clouds.gather(pieces.flat_map(it => it.after)).map(it => it.puffs.size) == [4, 4, 4]
  middles = pieces.map(it => middle_of(it.after).x)
  expect middles[0] < middle_of(row[8..]).x < middles[1] < middle_of(row[..4]).x < middles[2]
}

test "each piece is heaped about its largest puff" {
  row = List.filled_by(6, i => Puff(2000 + 120 * i, 1200, [100, 200, 150][i % 3]))
  pieces = scatter(row, [], :hills) else panic("there's room")
  expect pieces.flat_map(it => it.after).map(it => it.radius) == [184, 138, 92, 184, 138, 92]
}

test "twin puffs in a corner still part" {
  twin = Puff(100, 100, 400)
  pieces = scatter([twin, twin], [], :hills) else panic("there's room")
  expect clouds.gather(pieces.flat_map(it => it.after)).size == 2
}

test "rounding doesn't break up a piece that's made of specks" {
  pieces = scatter(List.filled(4, Puff(2400, 1200, 1)), [], :hills) else panic("there's room")
  expect clouds.gather(pieces.flat_map(it => it.after)).map(it => it.puffs.size) == [2, 2]
}

test "a cloud that's walled in has nowhere to go" {
  twin = Puff(2400, 1200, 100)
  overcast = List.filled_by(48 * 24, i => Puff(i % 48 * 100, i / 48 * 100, 80))
  expect scatter([twin, twin], overcast.filter(it => not it.overlaps(twin)), :hills) is none
}

test "a cloud among others becomes several smaller ones, and the others stay as they were" (
  seed: Int,
) {
  sky = strewn(seed, 30)
  before = clouds.gather(sky)
  largest = before.max_by(it => it.puffs.size) else panic("there's a cloud")
  others = sky.filter(it => not largest.puffs.has(it))
  pieces = scatter(largest.puffs, others, :hills) else panic("there's room")

  after = clouds.gather(others + pieces.flat_map(it => it.after))
  expect after[..before.size - 1] == before.filter(it => it != largest)
  smaller = after[before.size - 1..]
  expect smaller.size >= 2 and smaller.sum(it => it.puffs.size) == largest.puffs.size
  for piece in pieces {
    for i, moved in piece.after {
      expect moved.center.is_in_sky(:hills) and moved.radius <= piece.before[i].radius
    }
  }
}

test "each piece is one cloud, even of specks, or of large puffs in a corner" (seed: Int) {
  var rng = random.new(seed)
  largest = each(1, 3, 400)
  (x, y) = each((2400, 1200), (100, 100))
  cloud = List.filled_by(rng.between(2, 12), i => Puff(x + i, y, 1 + rng.below(largest)))
  pieces = scatter(cloud, [], :hills) else panic("there's room")
  expect clouds.gather(pieces.flat_map(it => it.after)).map(it => it.puffs.size)
    == pieces.map(it => it.before.size)
}
