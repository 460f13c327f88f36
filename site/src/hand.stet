// Follows the pointer over the sheet. A gesture changes the picture only when it ends, so one
// that's interrupted leaves no trace.
import ./backdrop
import ./gesture { Gesture, Grip }
import ./sheet
import ./studio
import ./vector { Vector }

pub var held: Gesture? = none

// A button that's let go in another window is never reported.
task let_go_on_leaving {
  loop {
    await Window.wait_for(["blur"])
    let_go()
  }
}

// Undo, or another tab, may take away the very thing that's held.
task let_go_on_change {
  restart on studio.work

  let_go()
}

pub fn press(event: PointerEvent) {
  if event.button != 0 or @held is not none { return }
  place = on_sheet(event)
  @held = Gesture { pointer: event.id, grip: grip_at(place), trail: [place] }
}

pub fn drag(event: PointerEvent) {
  if edit @held is some(held) and held.pointer == event.id { held.trail.push(on_sheet(event)) }
}

pub fn release(event: PointerEvent) {
  ended = copy @held else return
  if ended.pointer != event.id { return }
  @held = none
  match ended.grip {
    :pencil => studio.add_scribble(ended.trail)
    :sun => studio.move_sun(ended.travel())
  }
}

pub fn let_go() { @held = none }

fn grip_at(place: Vector) -> Grip {
  if place.distance(Vector.at(studio.work.sun)) <= F64(backdrop.sun_radius) {
    :sun
  } else {
    :pencil
  }
}

// A drag may leave the sheet, and then runs along its edge.
fn on_sheet(event: PointerEvent) -> Vector {
  place = Vector(event.x, event.y).times(F64(sheet.width) / event.width)
  Vector(place.x.clamp(0.0, F64(sheet.width)), place.y.clamp(0.0, F64(sheet.height)))
}
