// How much of the sun's face shows, and the places on it that the light comes from.
import math { tau }
import ./beam
import ./puff { Puff }
import ./sheet { Point }
import ./sunlight
import ./vector { Vector }

pub const face_radius = 190

// A place shows if it has this much open sky round it, so a hairline or a pinhole doesn't count.
const spot_radius = 3

// The whole face is searched at places this far apart.
const stride = 8

// Each sector of the rim gives light from one place: its middle, or the nearest step that shows.
const sectors = 12
const steps_in_sector = [0, 1, -1, 2, -2, 3, -3, 4, -4, 5, -5]

// For each sector, those places, from the sun's center.
const rim: List<List<Point>> = List.filled_by(sectors, sector => steps_in_sector.map(step => {
  turn = (F64(sector) + F64(step) / F64(steps_in_sector.size)) / F64(sectors)
  Vector.polar(tau * turn, F64(face_radius - spot_radius - 1)).rounded()
}))

pub type Phase = clear | peeping | hidden

pub type Light {
  pub readonly sun: Point,
  pub readonly phase: Phase,
  pub readonly sources: List<Point>,
}

pub fn Light.new(sky: [Puff], sun: Point) -> Light {
  covers = sky.filter(it => it.overlaps(face_of(sun)))
  if covers.is_empty() { return Light { sun, phase: :clear, sources: [sun] } }

  // Any line from the face to the rest of the sky crosses the rim, so the rim can stand for it all.
  var sources = ([sun] + round_the_rim(sun, covers)).filter(it => is_open(it, sun, covers))
  if sources.is_empty() and find_hole(sun, covers) is some(place) { sources.push(place) }
  Light { sun, phase: if sources.is_empty() { :hidden } else { :peeping }, sources }
}

pub fn face_of(sun: Point) -> Puff { Puff { center: sun, radius: face_radius } }

// One of the sources sees the whole of this short line. A line that crosses a peeping sun's face
// needs none of them, since it has the face right beside it.
pub spec fn Light.reaches(self, from: Point, to: Point, sky: [Puff]) -> Bool {
  (any source in @sources { beam.is_clear_all_along([from, to], source, sky) })
    or (@is_crossed_by(from, to) and sunlight.has_clear_line(from, to, sky))
}

fn Light.is_crossed_by(self, from: Point, to: Point) -> Bool {
  @phase == :peeping and (face_of(@sun).contains(from) or face_of(@sun).contains(to))
}

// This only changes the sky's order, to make the next call quicker.
pub fn Light.falls_along(self, path: [Point], edit sky: List<Puff>) -> Bool {
  claim result == every i in 1..path.size { @reaches(path[i - 1], path[i], old sky) }
  claim is_permutation(sky, old sky)

  for i in 1..path.size {
    if not @falls_on(path[i - 1], path[i], edit sky) { return false }
  }

  true
}

fn Light.falls_on(self, from: Point, to: Point, edit sky: List<Puff>) -> Bool {
  claim result == @reaches(from, to, old sky)
  claim is_permutation(sky, old sky)

  for source in @sources {
    if beam.lights_line(from, to, source, edit sky) { return true }
  }

  @is_crossed_by(from, to) and sunlight.is_lit(from, to, sky)
}

// The place is on the face, and no puff is over it.
fn is_open(place: Point, sun: Point, puffs: [Puff]) -> Bool {
  face_of(sun).contains(place) and not puffs.any(it => it.contains(place))
}

fn shows(place: Point, covers: [Puff]) -> Bool {
  spot = Puff { center: place, radius: spot_radius }
  not covers.any(it => it.overlaps(spot))
}

// If the light leapt to the rim as soon as a cloud touched it, every shadow would jump. So where
// the center has a clear line to the rim, the light goes only as far out as the clouds have come
// in.
fn round_the_rim(sun: Point, covers: [Puff]) -> List<Point> {
  center = Vector.at(sun)
  room = covers.map(it => it.middle().distance(center) - F64(it.radius)).min() else return []
  spread = 1.0 - room / F64(face_radius)
  rim.filter_map(sector => {
    places = sector.map(offset => Point(sun.x + offset.x, sun.y + offset.y))
    place = try places.first_where(it => shows(it, covers))
    if not sunlight.is_lit(place, sun, covers) { return place }
    center.toward(Vector.at(place), spread).rounded()
  })
}

fn find_hole(sun: Point, covers: [Puff]) -> Point? {
  inner_face = Puff { center: sun, radius: face_radius - spot_radius }
  most = face_radius / stride
  for row in -most..=most {
    for column in -most..=most {
      place = Point(sun.x + column * stride, sun.y + row * stride)
      if inner_face.contains(place) and shows(place, covers) { return place }
    }
  }

  none
}
