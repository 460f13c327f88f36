import ./artwork { Artwork }
import ./outline
import ./samples { clearance, wreath }
import ./sheet

fn is_one_solid_cloud(puffs: [Puff]) -> Bool { outline.around(puffs).size == 1 }

fn circle(radius: F64) -> List<Vector> {
  List.filled_by(41, i => Vector(2400.0, 1200.0).plus(Vector.polar(F64(i) * pi / 20.0, radius)))
}

test "a dot makes a little cloud, and not a ball" (seed: Int, puffiness: Puffiness) {
  puffs = swell([Vector(2000.0, 1000.0)], puffiness, seed, [], :hills)
  expect puffs.size >= 2 and is_one_solid_cloud(puffs)
}

test "any scribble swells into one solid cloud that covers it" (seed: Int, puffiness: Puffiness) {
  var rng = random.new(seed)
  line = List.filled_by(
    rng.between(1, 8),
    _ => Vector.at(sheet.nearest_in_sky(rng.below(2000), rng.below(1200), :hills)),
  )
  puffs = swell(line, puffiness, seed, [], :hills)
  expect is_one_solid_cloud(puffs)
  expect puffs.all(it => it.center.is_in_sky(:hills))
  expect line.all(place => clearance(place, puffs) < puffiness.radius)
}

test "a scribble all over the sheet, hills and all, is solid too" (seed: Int) {
  set_time_limit(120s)
  var rng = random.new(seed)
  line = List.filled_by(
    rng.between(6, 14),
    _ => Vector(F64(rng.between(0, sheet.width)), F64(rng.between(0, sheet.height))),
  )
  for puffiness in Puffiness.all {
    expect is_one_solid_cloud(swell(line, puffiness, seed, [], :hills))
  }
}

test "a loop is filled in, whatever its size" {
  puffs = swell(
    circle(each(250.0, 500.0, 1050.0)),
    each(Puffiness.wispy, Puffiness.billowy),
    1,
    [],
    :hills,
  )
  expect is_one_solid_cloud(puffs)
  expect clearance(Vector(2400.0, 1200.0), puffs) < 0.0
}

test "going over the same line again and again doesn't heap up puffs" {
  line = List.filled_by(60, i => Vector(if i % 2 == 0 { 1000.0 } else { 2000.0 }, 1000.0))
  expect swell(line, :fluffy, 1, [], :hills).size < 12
}

test "a hole elsewhere in the sky is left alone" {
  ring: List<Puff> = [
    Puff(200, 200, 110), Puff(400, 200, 110), Puff(400, 400, 110), Puff(200, 400, 110),
  ]
  expect swell([Vector(3000.0, 1000.0)], :fluffy, 1, ring, :hills).all(it => it.center.x > 2000)
}

test "the bay between two strokes of a tall zigzag is filled" {
  line = [
    Vector(1000.0, 1800.0), Vector(1000.0, 600.0), Vector(1400.0, 600.0), Vector(1400.0, 1800.0),
  ]
  expect clearance(Vector(1200.0, 1500.0), swell(line, :fluffy, each(0..10), [], :hills)) < 0.0
}

test "a long, thin slit between two strokes is filled" {
  line = line_through([(1796, 471), (376, 990), (267, 780), (680, 310), (1823, 100)])
  expect is_one_solid_cloud(swell(line, :billowy, 1_290_216_297_103, [], :hills))
}

fn line_through(places: [(Int, Int)]) -> List<Vector> {
  places.map(((x, y)) => Vector(F64(x), F64(y)))
}

test "a slit that's too long for any one puff is filled" {
  line = line_through([
    (2498, 1722), (1878, 2092), (689, 213), (1830, 2602), (2648, 2798), (4595, 2799), (3212, 1800),
    (4275, 241), (2359, 137), (306, 1390),
  ])
  expect is_one_solid_cloud(swell(line, :billowy, 1, [], :hills))
}

test "a pinhole with hardly any area is filled too" {
  line = line_through([
    (4307, 2626), (644, 902), (1871, 1014), (1026, 730), (3653, 2019), (3292, 765), (1488, 218),
    (3323, 1591), (4119, 795), (2253, 525), (1801, 2082),
  ])
  expect is_one_solid_cloud(swell(line, :wispy, 1312, [], :hills))
}

test "a scribble that closes a wide bay in an older cloud leaves the hole open" {
  bay = wreath.filter(it => it.center != sheet.Point(2400, 800))
  puffs = swell([Vector(2100.0, 900.0), Vector(2700.0, 900.0)], :wispy, 1, bay, :hills)
  expect outline.around(bay + puffs).count(it => it.is_hole()) == 1
  expect clearance(Vector(2400.0, 1200.0), puffs) > 0.0
}

test "a scribble that's asked for has its middle on the page, even if the margin has more room" (
  seed: Int,
  puffiness: Puffiness,
  shown: Artwork,
) {
  page = frame.of(
    each(
      shown,
      Artwork { name: "", width: 1, height: 3 },
      Artwork { name: "", width: 3, height: 1 },
    )
  )
  line = at_random(seed, [Puff(2400, 1500, 400)], page)
  middle = puff.middle_of(swell(line, puffiness, seed, [], :artwork))
  expect page.left < middle.x < page.left + page.width() and page.top < middle.y < page.bottom()
}
