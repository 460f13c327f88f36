// The proof of `Light.new`.
part of light

// A place that's on the face and in a puff would make that puff one of the covers.
proof fn is_open_if_clear_of_covers(place: Point, sun: Point, covers: [Puff], sky: [Puff]) {
  require is_open(place, sun, covers), covers == sky.filter(it => it.overlaps(face_of(sun)))
  claim is_open(place, sun, sky)

  prove every one in sky {
    if one.contains(place) { one.overlaps(face_of(sun)) }
  } by {
    if one.contains(place) {
      (x, y) = (one.center.x - place.x, one.center.y - place.y)
      puff.triangle_inequality(x, y, one.radius, sun.x - place.x, sun.y - place.y, face_radius)
    }
  }
}
