// One press of the pointer, from when it goes down until it comes up.
import ./picture { Picture }
import ./vector { Vector }

// What the pointer took hold of.
pub type Grip = pencil | sun

pub data Gesture { pointer: Int, grip: Grip, trail: List<Vector> } where trail.size > 0

pub fn Gesture.tip(self) -> Vector { @trail[@trail.size - 1] }
pub fn Gesture.travel(self) -> Vector { @tip().minus(@trail[0]) }

// The picture with whatever is being carried put down where the pointer is.
pub fn Gesture.applied_to(self, take work: Picture) -> Picture {
  match @grip {
    :sun => work.move_sun(@travel())
    :pencil => {}
  }

  work
}
