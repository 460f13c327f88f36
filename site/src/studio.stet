// The picture that's being worked on, and each way to change it.
import storage
import extra/undo { History }
import widgets/toasts
import ./picture { Picture }
import ./scribble { Puffiness }
import ./vector { Vector }

// Undo would erase another tab's work, so a change from there ends the history.
live saved = storage.slot("picture", picture.opening(), on.outside_change: @history.clear())
pub live work = @saved.value

pub var history = History<Picture>.new(max_steps: 200)
pub var puffiness = Puffiness.fluffy

pub fn choose_puffiness(choice: Puffiness) { @puffiness = choice }

fn commit(next: Picture) {
  if next == @work { return }
  @history.record(@work)
  @saved.set(next)
}

pub fn step_back() {
  var next = copy @work
  if @history.undo(edit next) { @saved.set(next) }
}

pub fn step_forward() {
  var next = copy @work
  if @history.redo(edit next) { @saved.set(next) }
}

pub fn add_scribble(line: [Vector]) {
  puffs = scribble.swell(line, @puffiness, Random.below(1_000_000), @work.puffs)
  var next = copy @work
  if not next.add(puffs) {
    toasts.show("The sky is too full for that one. Rub out a cloud to make room.")
    return
  }

  commit(next)
}

pub fn move_sun(by: Vector) {
  var next = copy @work
  next.move_sun(by)
  commit(next)
}

pub fn clear_sky() {
  var next = copy @work
  next.clear()
  commit(next)
}
