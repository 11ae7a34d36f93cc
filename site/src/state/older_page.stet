// What an older version of the page saved. It used an area that a crash can undo, and moved a
// damaged logbook to a second key. Both are left as they are while there's room, since a tab may
// still have that page open.
import ../rules/logbook { Leftover, Logbook }
import ../rules/salvage

data Texts { logbook: Text?, damaged: Text? }

fn read_texts() -> Texts {
  Texts { logbook: Storage.get(:local, "logbook"), damaged: Storage.get(:local, "logbook.unread") }
}

fn write_texts(written: Texts) {
  _ = Storage.set(:local, "logbook", written.logbook)
  _ = Storage.set(:local, "logbook.unread", written.damaged)
}

var texts = read_texts()

pub fn read_again() { @texts = read_texts() }

// This page starts from the older one's logbook, or from a new one if it saved none.
pub live first_logbook = @texts.logbook.map(it => salvage.read_logbook(it)) else Logbook()

pub live leftovers = [@texts.logbook, @texts.damaged].flat_map(
  text => text.map(it => salvage.leftovers_in(it)) else []
)

pub fn with_leftovers(take book: Logbook, found: [(Text, Leftover)]) -> Logbook {
  claim every entry in old book.entries { result.entries.has(entry) }
  claim every text in old book.unread { result.unread.has(text) }

  for (fingerprint, leftover) in found { book.take_in(fingerprint, leftover) }

  book
}

// Gives the older texts' room to a logbook that has taken in all of the leftovers. They're put back
// if `try_saving` still returns false.
pub fn give_up_room(try_saving: fn() -> Bool) {
  nothing = Texts { logbook: none, damaged: none }
  if @texts == nothing or @texts != read_texts() { return }

  // A browser that refuses every write couldn't be given the older text back.
  if not Storage.set(:local, "trial", "") { return }
  _ = Storage.set(:local, "trial", none)

  write_texts(nothing)
  if try_saving() { @texts = nothing } else { write_texts(@texts) }
}
