// How the browser keeps the logbook, through crashes, damage and older versions of the page.
import router
import storage
import widgets/toasts
import ../rules/logbook { Leftover, Logbook }
import ../rules/merge { Merged, Move, copy_title, moved }
import ../rules/salvage

// An older page saved in an area that a crash can undo, and moved a damaged logbook to a second
// key. Both are left as they are while there's room, since a tab may still have that page open.
data Older { logbook: Text?, damaged: Text? }

fn read_older() -> Older {
  Older { logbook: Storage.get(:local, "logbook"), damaged: Storage.get(:local, "logbook.unread") }
}

fn write_older(texts: Older) {
  _ = Storage.set(:local, "logbook", texts.logbook)
  _ = Storage.set(:local, "logbook.unread", texts.damaged)
}

var older = read_older()
live other_tabs = storage.watch("logbook", on.outside_change: hear_other_tabs())
live first_logbook = @older.logbook.map(it => salvage.read_logbook(it)) else Logbook()

live leftovers = [@older.logbook, @older.damaged].flat_map(
  text => text.map(it => salvage.leftovers_in(it)) else []
)

live store = storage.slot(
  "logbook",
  @first_logbook,
  from_text: read_logbook,
  area: :unsent,
  shows_notice: false,
)

// A logbook with changes that the browser had no room for, and the stored one that they were made
// to, with its text. They're kept here since a slot stops following other tabs once a save fails.
data Unstored { book: Logbook, base: Logbook, text: Text? }

var unstored: Unstored? = none
pub live has_unstored_changes = @unstored is not none

pub live book = @unstored?.book else with_leftovers(@store.value, @leftovers)

// Until something is saved, `book` is only a stand-in.
pub live has_logbook = @store.found is not none

fn read_logbook(text: Str) -> Logbook? { salvage.read_logbook(text) }

fn with_leftovers(take book: Logbook, found: [(Text, Leftover)]) -> Logbook {
  claim every entry in old book.entries { result.entries.has(entry) }
  claim every text in old book.unread { result.unread.has(text) }

  for (fingerprint, leftover) in found { book.take_in(fingerprint, leftover) }

  book
}

pub fn save<R: Owned, E>(make_change: pure fn(edit Logbook) -> R fails E) -> R fails E {
  found = @leftovers
  outcome = if @unstored is some(was) {
    var changed = copy was
    answer = make_change(edit changed.book)
    @store.set(catch_up(changed))
    answer
  } else {
    @store.change(newest => {
      newest = with_leftovers(newest, found)
      make_change(edit newest)
    })
  }

  if @store.has_failed { save_in_place_of_older() }
  if not @store.has_failed {
    @unstored = none
  } else if @unstored is none {
    text = Storage.get(:unsent, "logbook")
    @unstored = Unstored { book: @store.value, base: read_stored(text, @first_logbook), text }
  }

  outcome
}

fn read_stored(text: Str?, default: Logbook) -> Logbook {
  with_leftovers(text.map(it => salvage.read_logbook(it)) else default, @leftovers)
}

// This doesn't save, since the other tab may be about to save again.
fn hear_other_tabs() {
  @older = read_older()
  if @unstored is some(was) { _ = catch_up(was) }
}

// Takes in what other tabs have stored, and gives the logbook that has their changes and this
// tab's.
fn catch_up(was: Unstored) -> Logbook {
  text = Storage.get(:unsent, "logbook")
  stored = read_stored(if text == was.text { none } else { text }, was.base)
  merged = if stored == was.base {
    Merged { book: was.book }
  } else {
    merge.merge(was.base, was.book, stored)
  }

  @moves.extend(merged.moves)
  @unstored = Unstored { book: merged.book, base: stored, text }
  for title in merged.copied {
    toasts.show(
      "Another tab changed “{title}” too, so this tab's is now “{copy_title(title)}”.",
      duration: 20s,
    )
  }

  merged.book
}

// Catching up can give a race another id. The rest of this tab, such as a form or an Undo, goes on
// knowing it by its first.
var moves = List<Move>()

pub fn id_in_book(id_in_tab: Int) -> Int { moved(id_in_tab, @moves) }
pub fn id_in_tab(id_in_book: Int) -> Int { moved(id_in_book, @moves.reversed()) }

// The id that a race will have after a reload, or else 0, which no race has. One that isn't stored
// may be another race's by then.
pub fn id_after_reload(id_in_tab: Int) -> Int {
  id = id_in_book(id_in_tab)
  if @unstored is some(it) and id >= it.base.next_id { 0 } else { id }
}

// The logbook has taken in all that the older page saved, so it can have that room.
fn save_in_place_of_older() {
  nothing = Older { logbook: none, damaged: none }
  if @older == nothing or @older != read_older() { return }

  // A browser that refuses every write couldn't be given the older text back.
  if not Storage.set(:local, "trial", "") { return }
  _ = Storage.set(:local, "trial", none)

  write_older(nothing)
  @store.set(@store.value)
  if @store.has_failed { write_older(@older) } else { @older = nothing }
}

// Changes that the browser had no room for are only in this tab.
task guard_unstored_changes {
  run while @has_unstored_changes

  await router.ask_before_leaving("Leave, and lose the changes that couldn't be saved?")
}

// What a crash took is put back a moment after the page opens, over anything saved before then.
pub var is_recovered = false

task await_recovery {
  // Recovery reads from where files are kept, so a later read of a file waits behind it.
  _ = await Storage.get_file("none")
  @is_recovered = true
}
