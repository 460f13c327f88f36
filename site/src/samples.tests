// Skies and artwork for the tests to share, and plain ways to measure them.
import crc
import math { tau }
import random
import ./puff { Puff, Radius }
import ./sheet { Point }
import ./vector { Vector }

// Puffs that are strewn thickly enough to make clouds of every size, and holes.
pub fn strewn(seed: Int, count: Size) -> List<Puff> {
  var rng = random.new(seed)
  List.filled_by(
    count,
    _ => Puff(rng.between(1400, 3400), rng.between(700, 1700), rng.between(50, 240)),
  )
}

// One puff that's large enough to hide the sun. Its top is at y 1100.
pub const mound = Puff(2400, 1500, 400)

// Eight puffs round a hole, whose middle is at (2400, 1200).
pub const wreath: List<Puff> = [
  Puff(2000, 800, 250), Puff(2400, 800, 250), Puff(2800, 800, 250), Puff(2800, 1200, 250),
  Puff(2800, 1600, 250), Puff(2400, 1600, 250), Puff(2000, 1600, 250), Puff(2000, 1200, 250),
]

// Puffs that are evenly spaced, at this distance from a place.
pub fn ring_of(count: Size, middle: Point, distance: F64, radius: Radius) -> List<Puff> {
  List.filled_by(count, i => Puff {
    center: Vector.at(middle).plus(Vector.polar(tau * F64(i) / F64(count), distance)).rounded(),
    radius,
  })
}

// How far a place is outside the nearest puff. It's negative inside one.
pub fn clearance(place: Vector, puffs: [Puff]) -> F64 {
  puffs.map(puff => puff.middle().distance(place) - F64(puff.radius)).min() else F64.infinity()
}

// Two clouds, one of which is too low for the hills.
pub const low_puffs: List<Puff> = [
  Puff(2000, 2800, 200), Puff(2250, 2700, 200), Puff(2000, 2100, 150),
]

pub const small_png = png(40, 50)

// A PNG that's all one color, such as 0xff0000. It's packed a bit to a pixel, and not compressed.
pub fn png(width: Int, height: Int, color: Int = 0xff0000) -> List<u8> {
  var header = List<u8>()
  header.put_be32(u32(width))
  header.put_be32(u32(height))
  header.extend([1, 3, 0, 0, 0])

  size = (width.ceil_div(8) + 1) * height
  var rows: List<u8> = [0x78, 1]
  for start in 0..size by 0xffff {
    length = u16(min(size - start, 0xffff))
    rows.push(u8(Int(start + 0xffff >= size)))
    rows.put_le16(length)
    rows.put_le16(~length)
    rows.grow_by(Int(length), 0)
  }

  rows.put_be32(u32(((size % 65521) << 16) | 1))
  concat([
    [0x89, 'P', 'N', 'G', 13, 10, 26, 10],
    chunk("IHDR", header),
    chunk("PLTE", [16, 8, 0].map(shift => u8.wrap(color >> shift))),
    chunk("IDAT", rows),
    chunk("IEND", []),
  ])
}

fn chunk(kind: Str, body: [u8]) -> List<u8> {
  var bytes = List<u8>()
  bytes.put_be32(u32(body.size))
  bytes.extend(kind)
  bytes.extend(body)
  bytes.put_be32(crc.crc32(0, bytes[4..]))
  bytes
}
