// One press of the pointer or an arrow key, from when it goes down until it comes up.
import ./picture { Picture }
import ./puff { Puff }
import ./sunlight
import ./thread
import ./vector { Vector }

// A finger wobbles by about this much in a tap.
const wobble = 50.0

// What was taken hold of. A cloud is known by any one of its puffs.
pub type Grip = pencil | eraser | sun | cloud(Puff) | thread(Puff)

// The page holds a thread while it pulls it on someone's behalf.
pub type Holder = pointer(Int) | keys | page

pub data Gesture { holder: Holder, grip: Grip, trail: List<Vector> } where trail.size > 0

pub fn Gesture.tip(self) -> Vector { @trail[@trail.size - 1] }
pub fn Gesture.travel(self) -> Vector { @tip().minus(@trail[0]) }

pub fn Gesture.is_tap(self) -> Bool { @trail.all(place => place.distance(@trail[0]) < wobble) }

// How much of a lining this has pulled out, if it holds a thread.
pub fn Gesture.pulled(self) -> F64 { min(@travel().length() / thread.full_pull, 1.0) }

// The picture with whatever has been rubbed out gone, and whatever is being carried put down.
pub fn Gesture.applied_to(self, take work: Picture) -> Picture {
  match @grip {
    :eraser => work.remove(work.puffs.filter(it => @crosses(it)))
    :cloud(member) => work.move_cloud(member, @travel())
    :sun => work.move_sun(@travel())
    :pencil | :thread(_) => {}
  }

  work
}

// A quick hand can pass right over a puff between two events, so this tries the lines between them.
fn Gesture.crosses(self, target: Puff) -> Bool {
  for i, place in @trail {
    if sunlight.blocks(target, @trail[max(i - 1, 0)].rounded(), place.rounded()) { return true }
  }

  false
}
