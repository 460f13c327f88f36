// Follows the pointer and the arrow keys. A gesture changes the picture only when it ends, so one
// that's interrupted leaves no trace.
import ./changes
import ./gesture { Gesture, Grip, Holder }
import ./light
import ./playback
import ./puff { Puff }
import ./scribble { Puffiness }
import ./sheet
import ./stage
import ./studio
import ./touch
import ./vector { Vector }

// A bead can be caught from this many units away, or on a small screen from a fingertip's pixels.
pub const bead_reach = 100.0
const fingertip = 20.0

// In units per millisecond.
const tug_speed = 1.1

pub table Tool | label: Str | shortcut: Str | hint: Str {
  scribble     | "Scribble" | "s"           | "Scribble a cloud, drag the sun, or pull a loose thread by its bead."
  move         | "Move"     | "m"           | "Drag a cloud. Drop it on another, and the two become one."
  rub_out      | "Rub out"  | "r"           | "Rub over the puffs that you don’t want."
}

pub var tool = Tool.scribble
pub var puffiness = Puffiness.fluffy
pub var held: Gesture? = none

pub fn pick_up(choice: Tool) { @tool = choice }
pub fn choose_puffiness(choice: Puffiness) { @puffiness = choice }

// A button that's let go in another window is never reported.
task let_go_on_leaving {
  loop {
    await Window.wait_for(["blur"])
    finish_tug()
    let_go()
  }
}

pub fn press(event: PointerEvent) {
  if event.touch or event.pen { touch.focus_as_a_mouse_would(event) }
  place = on_sheet(event)
  reach = max(fingertip * F64(sheet.width) / event.width, bead_reach)
  if event.button != 0 or is_second_tap(place, reach) or not make_way() { return }
  if grip_at(place, reach) is some(grip) { take_hold(:pointer(event.id), grip, place) }
}

pub fn drag(event: PointerEvent) {
  if is_held_by(:pointer(event.id)) { move_to(on_sheet(event)) }
}

pub fn release(event: PointerEvent) {
  if not is_held_by(:pointer(event.id)) { return }
  ended = @held.take() else return
  match ended.grip {
    :pencil => changes.make(:scribble(ended.trail))
    :eraser | :sun | :cloud(_) => changes.make(:put_down(ended))
    :thread(member) => if ended.is_tap() { pull(member, ended.tip()) }
  }
}

pub fn cancel(event: PointerEvent) {
  if is_held_by(:pointer(event.id)) { let_go() }
}

pub fn let_go() { @held = none }

// An arrow carries the sun or a cloud for as long as it's held down, just as a drag would.
pub fn nudge(grip: Grip, step: Vector) {
  if make_way() { take_hold(:keys, grip, Vector(0.0, 0.0)) }
  if @held is some(held) and held.holder == :keys { move_to(held.tip().plus(step)) }
}

// Any key will do, since a Mac doesn't report an arrow that's let go while ⌘ is down.
pub fn release_key() {
  if is_held_by(:keys) and @held.take() is some(ended) { changes.make(:put_down(ended)) }
}

pub fn handle_id(oldest: Puff) -> HtmlName { "handle-{oldest.center.x}-{oldest.center.y}" }

// Pulls a thread all the way out, for a tap or a key.
pub fn pull(member: Puff, bead: Vector) {
  if @held?.grip == Grip.thread(member) or not make_way() { return }
  take_hold(:page, :thread(member), bead)
  tug(member, bead)
}

// A thread that's pulling itself comes out at once, so that what follows needn't wait for it.
pub fn finish_tug() {
  if @held is some(held) and held.holder == :page and held.grip is :thread(member) {
    unravel(member)
  }
}

// Returns false if someone has hold of something already.
fn make_way() -> Bool {
  finish_tug()
  @held is none
}

// The second half of a double tap lands where the bead was, and would otherwise draw a dot there.
fn is_second_tap(place: Vector, reach: F64) -> Bool {
  @held is some(held) and held.trail.any(it => it.distance(place) <= reach)
}

action tug(member: Puff, bead: Vector) {
  restart if running

  heading = member.middle().angle_to(bead)
  began = await Window.next_frame()
  loop {
    now = await Window.next_frame()
    if not is_held_by(:page) { return }
    move_to(bead.plus(Vector.polar(heading, (now - began) * tug_speed)))
  }
}

fn is_held_by(holder: Holder) -> Bool { @held?.holder == holder }

fn take_hold(holder: Holder, grip: Grip, place: Vector) {
  // These work on the clouds as they'll end up, so those have to be the ones that show.
  if grip is :eraser | :cloud(_) | :thread(_) { playback.finish() }
  @held = Gesture { holder, grip, trail: [place] }
}

fn move_to(place: Vector) {
  if edit @held is some(held) { held.trail.push(place) }
  if @held is some(held) and held.grip is :thread(member) and held.pulled() >= 1.0 {
    unravel(member)
  }
}

fn unravel(member: Puff) {
  let_go()
  changes.make(:unravel(member))
}

// The beads and the sun can be taken with any tool.
fn grip_at(place: Vector, reach: F64) -> Grip? {
  from_sun = place.distance(Vector.at(stage.sun))
  is_on_face = from_sun <= F64(light.face_radius)
  if is_on_face and stage.light.phase == :peeping { return :sun }

  nearest = stage.loose_ends.min_by(it => it.bead().distance(place))
  if nearest is some(end) and end.bead().distance(place) <= min(reach, from_sun) {
    return :thread(end.member)
  }

  if is_on_face or from_sun <= reach { return :sun }
  match @tool {
    :scribble => :pencil
    :rub_out => :eraser
    :move => :cloud(try studio.work.puffs.first_where(it => it.contains(place.rounded())))
  }
}

// A drag may leave the sheet, and then runs along its edge.
fn on_sheet(event: PointerEvent) -> Vector {
  place = Vector(event.x, event.y).times(F64(sheet.width) / event.width)
  Vector(place.x.clamp(0.0, F64(sheet.width)), place.y.clamp(0.0, F64(sheet.height)))
}
