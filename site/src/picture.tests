import random
import ./frame
import ./samples
import ./scene

type Change = scribble(u8) | unravel(u8) | move(u8, Point) | remove(u8)

test "through any run of changes, each puff is in exactly one cloud" (changes: List<Change>) {
  var work = first_visit()
  if each(false, true) { work.use_artwork(square) }
  for change in changes {
    match change {
      :scribble(seed) => _ = work.add(
        scribble.swell(
          scribble.at_random(seed, [], frame.of(work.artwork)),
          :fluffy,
          seed,
          work.puffs,
          work.scenery(),
        )
      )
      _ if work.puffs.is_empty() => continue
      :unravel(choice) => _ = work.unravel(pick(work, choice))
      :move(choice, by) => work.move_cloud(pick(work, choice), Vector.at(by))
      :remove(choice) => work.remove([pick(work, choice)])
    }
  }

  shown = scene.compose(work.puffs, work.sun)
  expect shown.sum(cloud => cloud.puffs.size) == work.puffs.size
  expect work.puffs.all(it => shown.count(cloud => cloud.puffs.has(it)) == 1)
  expect json.try_decode<Picture>(json.encode(work)) == work
}

fn pick(work: Picture, choice: Int) -> Puff { work.puffs[choice % work.puffs.size] }

test "a puff that has gone names no cloud, so nothing moves or parts" {
  var work = first_visit()
  work.move_cloud(Puff(100, 100, 1), Vector(500.0, 0.0))
  expect work.unravel(Puff(100, 100, 1)) is none
  expect work == first_visit()
}

test "an unraveled cloud's pieces keep off the sun" (x: u8) {
  var work = first_visit()
  work.move_sun(Vector(F64(x) * 10.0 - 600.0, 900.0))
  parting = work.unravel(work.puffs[0]) else panic("there's room")
  expect not parting.pieces.flat_map(it => it.after).any(it => it.contains(work.sun))
}

test "a scribble over the whole sky is one cloud, which can still be unraveled" {
  set_time_limit(120s)
  var work = first_visit()
  work.clear()
  line =
    List.filled_by(32, i => Vector(100.0 + 148.0 * F64(i), if i % 2 == 0 { 100.0 } else { 2300.0 }))
  expect work.add(scribble.swell(line, :fluffy, 1, [], :hills))
  expect clouds.gather(work.puffs).size == 1
  expect work.unravel(work.puffs[0]) is not none
  expect clouds.gather(work.puffs).size == 5
}

// The same scribble, made again and again in an empty sky.
fn gone_over(line: [Vector], times: Int, puffiness: scribble.Puffiness, seed: Int) -> Picture {
  var work = first_visit()
  work.clear()
  for time in 0..times {
    _ = work.add(scribble.swell(line, puffiness, seed + time, work.puffs, :hills))
  }

  work
}

test "a cloud that was tapped three times parts into smaller ones" {
  var work = gone_over([Vector(2400.0, 1400.0)], 3, :fluffy, 0)
  whole_area = area_of(work.puffs)
  parting = work.unravel(work.puffs[0]) else panic("there's room")
  for piece in parting.pieces { expect area_of(piece.after) < whole_area }
}

test "however thickly a cloud was drawn, each piece covers less sky, and so does each of theirs" (
  seed: u32,
  puffiness: scribble.Puffiness,
) {
  set_time_limit(120s)
  var rng = random.new(seed)
  middle = Vector(F64(rng.below(sheet.width)), F64(rng.between(900, sheet.height)))
  line = scribble.zigzag(middle, F64(rng.below(700)), F64(rng.below(250)))
  var work = gone_over(line, rng.between(1, 10), puffiness, seed)
  for _ in 0..2 {
    cloud = work.cloud_of(work.puffs[0])
    if cloud.size < 2 { return }
    parting = work.unravel(cloud[0]) else panic("there's room")
    whole_area = area_of(cloud)
    for piece in parting.pieces { expect area_of(piece.after) < whole_area }
  }
}

test "a full sky's puffs, all in one little cloud, part into littler ones" {
  set_time_limit(120s)
  var work = first_visit()
  work.clear()
  expect work.add(List.filled_by(max_puffs, i => Puff(2400 + i % 20 * 10, 1400 + i / 20, 90)))
  whole_area = area_of(work.puffs)
  parting = work.unravel(work.puffs[0]) else panic("there's room")
  for piece in parting.pieces { expect area_of(piece.after) < whole_area }
}

// Adds up the lengths that the puffs cover on rows of the sheet, so it owes nothing to the outline.
fn area_of(puffs: [Puff]) -> F64 {
  pitch = 8
  var area = 0.0
  for y in -puff.max_radius..sheet.height by pitch {
    chords = puffs.filter(it => (it.center.y - y).abs() < it.radius).map(it => {
      half = F64(it.radius * it.radius - (it.center.y - y) * (it.center.y - y)).sqrt()
      (F64(it.center.x) - half, F64(it.center.x) + half)
    })

    var reached = -F64.infinity()
    for (from, to) in chords.sorted_by(it => it.0) {
      area += max(to - max(from, reached), 0.0) * F64(pitch)
      reached = max(reached, to)
    }
  }

  area
}

fn box(left: Int, top: Int, width: Int, height: Int) -> List<Vector> {
  [(0, 0), (width, 0), (width, height), (0, height), (0, 0)].map(
    ((x, y)) => Vector(F64(left + x), F64(top + y))
  )
}

fn expect_lone_cloud_to_part(take work: Picture, sun: Point) {
  work.move_sun(Vector.at(sun).minus(Vector.at(work.sun)))
  expect clouds.gather(work.puffs).size == 1
  expect work.unravel(work.puffs[0]) is not none
}

test "a wide bank of cloud that has the sky to itself can be unraveled" {
  expect_lone_cloud_to_part(gone_over(box(725, 307, 3683, 1549), 3, :billowy, 0), Point(4399, 2350))
}

test "a piece that's hemmed into a corner by the sun looks farther afield" {
  work = gone_over(box(715, 1068, 3994, 1163), 2, :fluffy, 23813)
  expect_lone_cloud_to_part(work, Point(4347, 1170))
}

test "a cloud that has the sky to itself always finds room, wherever the sun is" (
  seed: u32,
  puffiness: scribble.Puffiness,
) {
  set_time_limit(120s)
  var rng = random.new(seed)
  (width, height) = (rng.between(2500, sheet.width), rng.between(1000, sheet.horizon))
  line = box(rng.between(0, sheet.width - width), rng.between(0, 2700 - height), width, height)
  work = gone_over(line, rng.between(1, 3), puffiness, seed)
  expect_lone_cloud_to_part(work, Point(rng.below(sheet.width), rng.below(sheet.horizon)))
}

const square = Artwork { name: "square", width: 3000, height: 3000 }

fn over_artwork(puffs: [Puff], sun: Point) -> Picture { Picture { puffs, sun, artwork: square } }

test "the sun and a cloud go down to 2900 over artwork, and to 2350 over the hills" {
  var work = first_visit()
  lowest = each(2350, 2900)
  if lowest == 2900 { work.use_artwork(square) }
  member = work.puffs[0]
  work.move_sun(Vector(0.0, 5000.0))
  work.move_cloud(member, Vector(0.0, 5000.0))
  expect work.sun.y == lowest and work.puffs.map(it => Int(it.center.y)).max() == lowest
}

test "a loop at the foot of the artwork is filled in there, and its pieces stay low" {
  var work = over_artwork([], Point(2400, 200))
  expect work.add(scribble.swell(box(1500, 2400, 1500, 500), :wispy, 1, [], work.scenery()))
  expect work.puffs.all(it => it.center.y > 2350)
  expect work.puffs.any(it => it.contains(Point(2250, 2650)))
  expect work.unravel(work.puffs[0]) is not none
  expect work.puffs.count(it => it.center.y > 2350) > work.puffs.size / 2
}

test "a stored picture may be low only if it has artwork" {
  low = json.encode(over_artwork([], Point(2400, 2900)))
  expect json.try_decode<Picture>(low)?.artwork == square
  expect json.try_decode<Picture>(low.cut_text(`,"painting"`).0 + "}") is none
  expect json.try_decode<Picture>(low.replace("2900", "2901")) is none
}

test "the hills raise the sun and a low cloud just enough, and it joins the one above" {
  var work = over_artwork(
    [Puff(2000, 2800, 200), Puff(2250, 2700, 200), Puff(2000, 2100, 150)],
    Point(4000, 2900),
  )
  expect clouds.gather(work.puffs).size == 2 and work.remove_artwork()
  expect work.puffs == [Puff(2000, 2350, 200), Puff(2250, 2250, 200), Puff(2000, 2100, 150)]
  expect work.sun == Point(4000, 2350) and work.artwork is none
  expect scene.compose(work.puffs, work.sun).map(it => it.stitches.size) == [20]
}

test "a cloud that's just as tall as the hills' sky fits, and one that's a unit taller doesn't" {
  top = each(650, 649)
  before = over_artwork(
    [Puff(1000, top, 200)] + List.filled_by(8, i => Puff(1000, 800 + 300 * i, 200)),
    Point(4000, 2900),
  )
  var work = copy before
  expect work.remove_artwork() == (top == 650)
  expect if top == 650 { work.puffs[0].center.y == 100 } else { work == before }
}

test "the hills keep every cloud's shape, and move only those that were too low" (seed: Int) {
  before = over_artwork(
    samples.strewn(seed, 25).map(it => Puff(it.center.x, it.center.y + 1200, it.radius)),
    Point(300, 200),
  )
  var work = copy before
  expect work.remove_artwork() and work.sun == before.sun
  for cloud in clouds.gather(before.puffs) {
    rise = max((cloud.puffs.map(it => Int(it.center.y)).max() else 0) - 2350, 0)
    for i, one in before.puffs {
      if cloud.puffs.has(one) {
        expect work.puffs[i] == Puff(one.center.x, one.center.y - rise, one.radius)
      }
    }
  }
}
