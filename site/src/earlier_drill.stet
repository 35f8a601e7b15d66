// Earlier pages saved the drill in the area `:local`, where a crash could undo a minute of work.
import json
import page { StorageArea }
import ./rules/drill { Drill }

pub type Found = nothing | readable(Drill) | unreadable

pub fn find() -> Found {
  text = Storage.get(:local, "drill") else return :nothing
  :readable(json.try_decode<Drill>(text) else return :unreadable)
}

pub fn erase() { _ = Storage.set(:local, "drill", none) }

// If the text can't be saved in its new place, it stays in the old one.
pub fn move_to(area: StorageArea, key: Str) {
  text = Storage.get(:local, "drill") else return
  if Storage.set(area, key, text) { return erase() }

  // A long drill leaves no room for a copy, so it has to go first. That's only safe in a browser
  // that would let it be put back.
  if not Storage.set(:local, "drill", text) { return }
  erase()
  if not Storage.set(area, key, text) { _ = Storage.set(:local, "drill", text) }
}
