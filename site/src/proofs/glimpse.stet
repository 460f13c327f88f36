// The proof of `is_sun_lost`.
part of glimpse

// A puff that was over a spot of the face would be one of the covers.
proof fn spot_is_in_view(place: Point, covers: [Puff], sky: [Puff], sun: Point, scenery: Scenery) {
  require spots.is_bare(place, grid.spot_radius, face_of(sun), covers, corner_of(scenery))
  require covers == sky.filter(it => it.overlaps(face_of(sun)))
  claim is_in_view(place, 6, sky, sun, scenery)

  prove every one in sky { not one.overlaps(Puff { center: place, radius: 6 }) } by {
    if one.overlaps(Puff { center: place, radius: 6 }) {
      (x, y) = (one.center.x - place.x, one.center.y - place.y)
      (u, v) = (sun.x - place.x, sun.y - place.y)
      puff.triangle_inequality(
        x,
        y,
        one.radius + grid.spot_radius,
        u,
        v,
        light.face_radius - grid.spot_radius,
      )
    }
  }
}
