// Stands between the page and a slot, so that nothing is written over that this tab hasn't shown.
import json { Json }
import storage

// `key` is the name that the slot is stored under.
pub helper keeper<T: Json + Copy + Equal + Owned>(slot: storage.slot<T>, key: Str) {
  // What the last save left in the browser. If the storage was full, that's an older value.
  var left: Text? = none

  // After a save has failed, a slot reads nothing more until it's set.
  live is_deaf = slot.has_failed

  // While this is true, the page has to say that the next save will replace what's stored.
  pub live is_unreadable =
    slot.is_unreadable or (@is_deaf and @left is some(text) and json.try_decode<T>(text) is none)

  // Takes in a change that this tab has missed, and returns whether there was one.
  pub fn catch_up() -> Bool {
    stored = Storage.get(:local, key) else return false
    if @is_deaf and stored == @left { return false }
    found = json.try_decode<T>(stored)
    has_shown = if found is some(newer) { newer == slot.value } else { @is_unreadable }
    if has_shown { return false }

    @left = stored
    slot.read_again()
    if @is_deaf and found is some(newer) { @left = write(slot, key, newer) }
    true
  }

  // Returns false, and saves nothing, if there was a change to catch up with.
  pub fn set(next: T) -> Bool {
    if catch_up() { return false }
    @left = write(slot, key, next)
    true
  }
}

// Returns what's stored afterward.
fn write<T: Json + Copy + Equal + Owned>(slot: storage.slot<T>, key: Str, value: T) -> Text? {
  // A slot doesn't save the value that it has already, even over a text that it couldn't read.
  if slot.is_unreadable and value == slot.value { _ = Storage.set(:local, key, json.encode(value)) }
  slot.set(value)
  Storage.get(:local, key)
}

// Stores a file of artwork, or removes it. Returns false if the browser wouldn't.
pub fn write_file(key: Str, file: File?) -> Bool { await Storage.set_file(key, file) }
