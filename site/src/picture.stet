// The illustrator's work. Everything else on the sheet is worked out from it.
import json { Json }
import ./artwork { Artwork }
import ./clouds { Cloud }
import ./puff { Puff }
import ./scribble
import ./sheet { Point, Scenery }
import ./unravel { Piece }
import ./vector { Vector }

// With more than this, the lining would lag behind the sun.
pub const max_puffs = 500

pub type Picture {
  pub readonly puffs: List<Puff>,
  pub readonly sun: Point,
  pub readonly artwork: Artwork? = none,
}
  // Nothing can be lost off the edge of the sheet.
  claim @sun.is_in_sky(scenery_of(@artwork))
  claim every each_puff in @puffs { each_puff.center.is_in_sky(scenery_of(@artwork)) }
  claim @puffs.size <= max_puffs

// Stored pictures and saved files have always called the artwork a painting.
pub Picture is Json { artwork as "painting" }

fn scenery_of(artwork: Artwork?) -> Scenery {
  if artwork is none { :hills } else { :artwork }
}

pub fn Picture.scenery(self) -> Scenery { scenery_of(@artwork) }

// The picture that greets a first visit. Its large cloud shades part of another.
pub fn first_visit() -> Picture {
  var picture = Picture { puffs: [], sun: Point(1900, 450) }
  for seed, (x, y, width, height) in [
    (2500.0, 1370.0, 1450.0, 400.0),
    (4080.0, 1900.0, 850.0, 190.0),
    (3850.0, 720.0, 950.0, 190.0),
    (760.0, 1720.0, 900.0, 220.0),
  ] {
    line = scribble.zigzag(Vector(x, y), width, height)
    _ = picture.add(scribble.swell(line, :fluffy, seed, picture.puffs, :hills))
  }

  picture
}

pub fn Picture.use_artwork(edit self, artwork: Artwork) {
  claim @artwork == artwork and @puffs == old @puffs and @sun == old @sun

  @artwork = artwork
}

// Brings back the hills, and raises whatever is then too low. Returns false if a cloud is too tall.
pub fn Picture.remove_artwork(edit self) -> Bool {
  claim if not result { identical(self, old self) }
  claim if result {
    @artwork is none and @sun == Point(old @sun.x, min(old @sun.y, sheet.horizon))
  }

  // No puff is lost or resized, and none moves but straight up.
  claim @puffs.size == old @puffs.size
  claim every i, before in old @puffs {
    @puffs[i].radius == before.radius
      and @puffs[i].center.x == before.center.x
      and @puffs[i].center.y <= before.center.y
  }

  // Each puff rises by as much as its cloud is too low. It's refused just if that's too far for
  // one.
  claim if result {
    every i, before in old @puffs {
      @puffs[i].center.y == before.center.y - overhang((old self).cloud_of(before))
    }
  }

  claim result == every before in old @puffs {
    before.center.y - overhang((old self).cloud_of(before)) >= sheet.margin
  }

  gathered = clouds.gather(@puffs)
  risen = @puffs.map(it => Puff {
    ..it,
    center: Point(it.center.x, it.center.y - overhang(cloud_among(gathered, it))),
  })

  if risen.any(it => it.center.y < sheet.margin) { return false }
  self = Picture { puffs: risen, sun: Point(@sun.x, min(@sun.y, sheet.horizon)), artwork: none }
  true
}

// How far the lowest of a cloud's centers is below the horizon.
fn overhang(cloud: [Puff]) -> Int {
  claim result >= 0 and every one in cloud { one.center.y - result <= sheet.horizon }
  claim result == 0 or any one in cloud { one.center.y - result == sheet.horizon }

  var most = 0
  for one in cloud { most = max(most, one.center.y - sheet.horizon) }
  most
}

// Returns false if the sky has no room for them.
pub fn Picture.add(edit self, puffs: [Puff]) -> Bool {
  require puffs.all(it => it.center.is_in_sky(@scenery()))
  claim result == (old @puffs.size + puffs.size <= max_puffs)
  claim @puffs == if result { old @puffs + puffs } else { old @puffs }

  if @puffs.size + puffs.size > max_puffs { return false }
  @puffs.extend(puffs)
  true
}

pub fn Picture.clear(edit self) { @puffs.clear() }

pub fn Picture.move_sun(edit self, by: Vector) {
  @sun = Vector.at(@sun).plus(by).nearest_in_sky(@scenery())
}

// When the page chooses a cloud's place, it keeps out of this disc.
pub fn Picture.halo(self) -> Puff { Puff { center: @sun, radius: 350 } }

// The puffs of the cloud that this one belongs to.
pub fn Picture.cloud_of(self, member: Puff) -> List<Puff> {
  claim if @puffs.has(member) {
    result.has(member) and clouds.is_whole_cloud(result, @puffs)
  } else {
    result.is_empty()
  }

  cloud_among(clouds.gather(@puffs), member)
}

fn cloud_among(gathered: [Cloud], member: Puff) -> List<Puff> {
  gathered.first_where(it => it.puffs.has(member))?.puffs else []
}

// The puffs keep their places in the list, so the clouds keep their order.
pub fn Picture.move_cloud(edit self, member: Puff, by: Vector) {
  claim @puffs.size == old @puffs.size and @sun == old @sun
  claim every i, stayed in old @puffs {
    if not (old self).cloud_of(member).has(stayed) { @puffs[i] == stayed }
  }

  cloud = @cloud_of(member)
  moved = puff.shifted(cloud, by, @scenery())
  @puffs = @puffs.map(it => if cloud.find(it) is some(i) { moved[i] } else { it })
}

pub fn Picture.remove(edit self, unwanted: [Puff]) { @puffs.retain(it => not unwanted.has(it)) }

// `others` has the puffs of the clouds that stayed as they were.
pub data Parting { others: List<Puff>, pieces: List<Piece> }

// Parts a cloud into smaller ones. Returns none if it can't part, or if they find no room.
pub fn Picture.unravel(edit self, member: Puff) -> Parting? {
  claim @puffs.size == old @puffs.size
  claim if result is none { identical(self, old self) }
  claim if result is some(parting) {
    is_permutation(parting.others + parting.pieces.flat_map(piece => piece.before), old @puffs)
      and @puffs == parting.others + parting.pieces.flat_map(piece => piece.after)
      and parting.pieces.size >= 2
      and unravel.have_parted(parting.pieces, parting.others)
  }

  // It's the member's cloud that parts. The other clouds and the sun stay as they were.
  claim if result is some(parting) {
    pulled = (old self).cloud_of(member)
    pulled.has(member) and parting.others == (old @puffs).filter(it => not pulled.has(it))
  }

  claim @sun == old @sun

  members = @cloud_of(member)
  cloud = @puffs.filter(it => members.has(it))
  others = @puffs.filter(it => not members.has(it))
  proof permutation_size(others + cloud, @puffs)
  if not unravel.can_part(cloud) { return none }
  pieces = try unravel.scatter(cloud, others + [@halo()], @scenery())
  @puffs = others + pieces.flat_map(piece => piece.after)
  Parting { others, pieces }
}
