// How much of the sun's face shows, and the places on it that the light comes from.
import math { tau }
import ./beam
import ./puff { Puff }
import ./sheet { Point }
import ./spots { Grid }
import ./sunlight
import ./vector { Vector }

part proofs/light

pub const face_radius = 190

// A place shows if it has a spot of open sky round it, so a hairline or a pinhole doesn't count.
const grid = Grid { stride: 8, spot_radius: 3, slack: 6 }

// Each sector of the rim gives light from its middle, or else from the nearest step that shows.
const sectors = 12
const steps_in_sector = [0, 1, -1, 2, -2, 3, -3, 4, -4, 5, -5]

// For each sector, those places, from the sun's center.
const rim: List<List<Point>> = List.filled_by(sectors, sector => steps_in_sector.map(step => {
  turn = (F64(sector) + F64(step) / F64(steps_in_sector.size)) / F64(sectors)
  Vector.polar(tau * turn, F64(face_radius - grid.spot_radius - 1)).rounded()
}))

pub type Phase = clear | peeping | hidden

pub type Light {
  pub readonly sun: Point,
  pub readonly phase: Phase,
  pub readonly sources: List<Point>,
}
  claim every source in @sources { face_of(@sun).contains(source) }
  claim (@phase == :hidden) == @sources.is_empty()
  claim if @phase == :clear { @sources == [@sun] }

spec fn is_covered(sun: Point, sky: [Puff]) -> Bool {
  every place: Point { not is_open(place, sun, sky) }
}

// A disc of open face that's 18 units across. One of 20 holds such a disc, wherever its center is.
spec fn is_gap(place: Point, sun: Point, sky: [Puff]) -> Bool {
  place.squared_distance(sun) < (190 - 9) * (190 - 9)
    and every one in sky { not one.overlaps(Puff { center: place, radius: 9 }) }
}

pub fn Light.new(sky: [Puff], sun: Point) -> Light {
  claim result.sun == sun
  claim (result.phase == :clear) == every one in sky { not one.overlaps(face_of(sun)) }
  claim if is_covered(sun, sky) { result.phase == :hidden }
  claim every place: Point {
    if is_gap(place, sun, sky) { result.phase != :hidden }
  }

  claim if not sky.any(it => it.contains(sun)) { result.sources.has(sun) }

  covers = sky.filter(it => it.overlaps(face_of(sun)))
  if covers.is_empty() { return Light { sun, phase: :clear, sources: [sun] } }

  sources = find_sources(sun, covers)
  prove every source in sources { is_open(source, sun, sky) } by {
    is_open_if_clear_of_covers(source, sun, covers, sky)
  }

  prove if not sources.is_empty() { is_open(sources[0], sun, sky) and not is_covered(sun, sky) }
  Light { sun, phase: if sources.is_empty() { :hidden } else { :peeping }, sources }
}

// The claims share this with the code, so it has one of its own.
pub fn face_of(sun: Point) -> Puff {
  claim result.center == sun and result.radius == 190

  Puff { center: sun, radius: face_radius }
}

// One of the sources sees the whole of this short line. A line that crosses a peeping sun's face
// needs none of them, since it's lit by the part of the face that it lies on.
pub spec fn Light.reaches(self, from: Point, to: Point, sky: [Puff]) -> Bool {
  (any source in @sources { beam.is_clear_all_along([from, to], source, sky) })
    or (@end_on_face(from, to) is some(end) and beam.is_clear_all_along([from, to], end, sky))
}

fn Light.end_on_face(self, from: Point, to: Point) -> Point? {
  if @phase != :peeping { return none }
  [from, to].first_where(it => face_of(@sun).contains(it))
}

// This only changes the sky's order, to make the next call quicker.
pub fn Light.falls_along(self, path: [Point], edit sky: List<Puff>) -> Bool {
  claim result == every i in 1..path.size { @reaches(path[i - 1], path[i], old sky) }
  claim is_permutation(sky, old sky)

  for i in 1..path.size {
    if not @falls_on(path[i - 1], path[i], edit sky) { return false }
  }

  true
}

fn Light.falls_on(self, from: Point, to: Point, edit sky: List<Puff>) -> Bool {
  claim result == @reaches(from, to, old sky)
  claim is_permutation(sky, old sky)

  for source in @sources {
    if beam.lights_line(from, to, source, edit sky) { return true }
  }

  @end_on_face(from, to) is some(end) and beam.lights_line(from, to, end, edit sky)
}

fn find_sources(sun: Point, covers: [Puff]) -> List<Point> {
  claim every source in result { is_open(source, sun, covers) }
  claim if is_open(sun, sun, covers) { result.has(sun) }
  claim every place: Point {
    if is_gap(place, sun, covers) { not result.is_empty() }
  }

  // Any line from the face to the rest of the sky crosses the rim, so the rim can stand for it all.
  var sources = round_the_rim(sun, covers).filter(it => is_open(it, sun, covers))
  if is_open(sun, sun, covers) { sources.insert(0, sun) }
  if sources.is_empty() and find_hole(sun, covers) is some(place) { sources.push(place) }
  sources
}

// The place is on the face, and no puff is over it.
fn is_open(place: Point, sun: Point, puffs: [Puff]) -> Bool {
  face_of(sun).contains(place) and not puffs.any(it => it.contains(place))
}

// If the light leapt to the rim as soon as a cloud touched it, every shadow would jump. So toward
// any place that the center can see, it spreads only as far out as the clouds have come in.
fn round_the_rim(sun: Point, covers: [Puff]) -> List<Point> {
  center = Vector.at(sun)
  room = covers.map(it => it.middle().distance(center) - F64(it.radius)).min() else return []
  spread = 1.0 - room / F64(face_radius)
  rim.flat_map(sector => openings_in(sector, sun, covers)).map(place => {
    if not sunlight.is_lit(place, sun, covers) { return place }
    center.toward(Vector.at(place), spread).rounded()
  })
}

// One place will do for a sector, unless a cloud divides it.
fn openings_in(sector: [Point], sun: Point, covers: [Puff]) -> List<Point> {
  var found = List<Point>()
  for offset in sector {
    place = Point(sun.x + offset.x, sun.y + offset.y)
    if grid.shows(place.x, place.y, covers)
        and not found.any(it => sunlight.is_lit(place, it, covers)) {
      found.push(place)
    }
  }

  found
}

fn find_hole(sun: Point, covers: [Puff]) -> Point? {
  claim if result is some(place) { is_open(place, sun, covers) }
  claim every place: Point {
    if is_gap(place, sun, covers) { result is not none }
  }

  grid.search(face_of(sun), covers)
}
