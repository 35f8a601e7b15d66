// Earlier pages saved the drill in the area `:local`, where a crash could undo a minute of work.
import json
import page { StorageArea }
import ./rules/drill { Drill }

pub fn read() -> Drill? { json.try_decode<Drill>(try saved_text()) }

pub fn is_unreadable() -> Bool { saved_text() is not none and read() is none }

pub fn move_here() { move_to(:unsent, "drill") }

pub fn set_aside_if_unreadable() {
  if is_unreadable() { move_to(:local, "drill.unread") }
}

pub fn erase_if_readable() {
  if read() is not none { erase() }
}

fn saved_text() -> Text? { Storage.get(:local, "drill") }

fn erase() { _ = Storage.set(:local, "drill", none) }

// If the text can't be saved in its new place, it stays in the old one.
fn move_to(area: StorageArea, key: Str) {
  text = saved_text() else return
  if Storage.set(area, key, text) { return erase() }

  // A long drill leaves no room for a copy, so it has to go first. That's only safe in a browser
  // that would let it be put back.
  if not Storage.set(:local, "drill", text) { return }
  erase()
  if not Storage.set(area, key, text) { _ = Storage.set(:local, "drill", text) }
}
