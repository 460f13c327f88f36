// The sheet as something to work on: the artwork, with the pencil line and the handles over it.
import ./artwork { Artwork }
import ./backdrop
import ./hand
import ./paths
import ./sheet
import ./studio
import ./vector { Vector }

const key_step = 100.0

pub view Easel() {
  <svg
    id="sheet"
    viewBox="0 0 {sheet.width} {sheet.height}"
    role="group"
    aria-label="The sky"
    class.carrying={hand.held is some(held) and held.grip != :pencil}
    on.pointerdown={hand.press(event)}
    on.pointermove={hand.drag(event)}
    on.pointerup={hand.release(event)}
    on.pointercancel={if hand.held?.pointer == event.id { hand.let_go() }}
  >
    <Artwork clouds={hand.clouds} sun={hand.shown.sun}/>
    if hand.held is some(held) and held.grip == :pencil {
      <path class="pencil" d={paths.of_line(held.trail)}/>
    }
    <SunHandle/>
  </svg>
}

// This is over the clouds, so the sun can be fetched out from behind one.
view SunHandle() {
  <circle
    class="handle sun-handle"
    class.eclipsed={hand.shown.is_sun_hidden()}
    cx={hand.shown.sun.x}
    cy={hand.shown.sun.y}
    r={backdrop.sun_radius}
    tabindex="0"
    role="application"
    aria-label="The sun, which the arrow keys move"
    on.keydown={if take_arrow(event) is some(step) { studio.move_sun(step) }}
  />
}

fn take_arrow(event: KeyEvent) -> Vector? {
  step = match event.key {
    "ArrowLeft" => Vector(-key_step, 0.0)
    "ArrowRight" => Vector(key_step, 0.0)
    "ArrowUp" => Vector(0.0, -key_step)
    "ArrowDown" => Vector(0.0, key_step)
    else => return none
  }

  event.prevent_default()
  step
}
