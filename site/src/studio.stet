// The picture that's being worked on, and each way to change it.
import widgets/toasts
import ./picture { Picture }
import ./scribble { Puffiness }
import ./vector { Vector }

pub var work = picture.opening()
pub var puffiness = Puffiness.fluffy

pub fn choose_puffiness(choice: Puffiness) { @puffiness = choice }

pub fn commit(next: Picture) { @work = next }

pub fn add_scribble(line: [Vector]) {
  puffs = scribble.swell(line, @puffiness, Random.below(1_000_000), @work.puffs)
  var next = copy @work
  if not next.add(puffs) {
    toasts.show("The sky is too full for that one. Rub out a cloud to make room.")
    return
  }

  commit(next)
}

pub fn move_sun(by: Vector) {
  var next = copy @work
  next.move_sun(by)
  commit(next)
}
