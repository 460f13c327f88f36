// Stands between the page and a slot, so that nothing is written over that this tab hasn't shown.
import json { Json }
import storage

// `key` is the name that the slot is stored under.
pub helper keeper<T: Json + Copy + Equal + Owned>(slot: storage.slot<T>, key: Str) {
  // What the last save left in the browser. If the storage was full, that's an older value.
  var left: Text? = none

  // Takes in a change that this tab has missed, and returns whether there was one.
  pub fn catch_up() -> Bool {
    stored = Storage.get(:local, key) else return false
    if slot.has_failed and stored == @left { return false }
    newer = json.try_decode<T>(stored) else return false
    if newer == slot.value { return false }

    // After a save has failed, a slot reads nothing more until it's set.
    if slot.has_failed { @left = write(slot, key, newer) } else { slot.read_again() }
    true
  }

  // Returns false if there was a change to catch up with, which is then the slot's value.
  pub fn set(next: T) -> Bool {
    if catch_up() { return false }
    @left = write(slot, key, next)
    true
  }
}

// Returns what's stored afterward.
fn write<T: Json + Copy + Owned>(slot: storage.slot<T>, key: Str, value: T) -> Text? {
  slot.set(value)
  Storage.get(:local, key)
}
