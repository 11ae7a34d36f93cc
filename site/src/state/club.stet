// The club's races, which are saved in the browser, and the one that this tab has open. Each
// change names its race, since another may be open by the time that it's made.
import json { Json }
import router
import storage
import ../rules/draft { Draft }
import ../rules/fleet
import ../rules/ghost { Ghost }
import ../rules/logbook { Leftover, Logbook }
import ../rules/race { GateCount, Race }
import ../rules/run { Run }
import ../rules/salvage

live store = storage.slot("logbook", Logbook(), from_text: read_logbook)

// A second copy of the unread text, which later damage to the logbook doesn't reach.
data Spare { unread: List<Text> = [] }
Spare is Json

live spare = storage.slot("unread", Spare {}, from_text: read_spare, shows_notice: false)

// An older page put all of a damaged logbook under this key at its next save.
var leftovers = Storage.get(:local, "logbook.unread").map(it => salvage.leftovers_in(it)) else []

live saved = with_leftovers(@store.value, @leftovers)

fn with_leftovers(take book: Logbook, found: [(Text, Leftover)]) -> Logbook {
  claim every entry in old book.entries { result.entries.has(entry) }
  claim every text in old book.unread { result.unread.has(text) }

  for (fingerprint, leftover) in found { book.take_in(fingerprint, leftover) }

  book
}

fn save<R: Owned, E>(make_change: pure fn(edit Logbook) -> R fails E) -> R fails E {
  found = @leftovers
  @store.change(book => {
    book = with_leftovers(book, found)
    make_change(edit book)
  })
}

fn read_logbook(text: Str) -> Logbook? { salvage.read_logbook(text) }
fn read_spare(text: Str) -> Spare? {
  json.decode_strict<Spare>(text) catch _ { Spare { unread: [text] } }
}

var opened = @store.value.last_opened

pub live entries = @saved.entries
live entry = @saved.entry(@opened)
pub live race_id = @entry.id
pub live race = @entry.race
pub live ideal = Ghost.of(@race)
pub live boats = fleet.launch(@race)
pub live unread = merged(@spare.value.unread, @saved.unread)

fn merged(texts: [Text], more: [Text]) -> List<Text> {
  texts.list() + more.filter(text => not texts.has(text))
}

task copy_unread {
  restart on @saved.unread

  keep_spare(@saved.unread)
}

fn keep_spare(texts: [Text]) {
  if not texts.is_empty() { @spare.change(it => it.unread = merged(it.unread, texts)) }
}

// This names the texts that the coach was asked about, since more may have come meanwhile.
pub fn dismiss_unread(texts: [Text]) {
  save(book => book.dismiss(texts))
  @spare.change(it => it.unread.retain(text => not texts.has(text)))
}

// Changes that the browser had no room for are only in this tab.
task guard_unstored_changes {
  run while @store.has_failed

  await router.ask_before_leaving("Leave, and lose the changes that couldn't be saved?")
}

// Every change but deleting a race or dismissing unread text goes through here.
fn update<R: Owned, E>(make_change: pure fn(edit Logbook) -> R fails E) -> R fails E {
  save(book => keeping_races(edit book, make_change))
}

fn keeping_races<R: Owned, E>(
  edit book: Logbook,
  make_change: pure fn(edit Logbook) -> R fails E,
) -> R fails E {
  claim every was in old book.entries {
    any now in book.entries { now.id == was.id }
  }

  claim book.unread == old book.unread

  make_change(edit book)
}

pub fn open(id: Int) {
  @opened = id
  update(book => book.last_opened = id)
}

pub fn add_race(added: Race) { open(update(book => book.add(added))) }

pub fn remove_race(id: Int) {
  save(book => book.remove(id))
  open(@race_id)
}

// What's none here is left as it is, since another tab may have changed it.
pub fn set_course(id: Int, title: Str?, gates: GateCount?) {
  update(book => book.change(id, it => it.set_course(title else it.title, gates else it.gates)))
}

// A draft that replaces nothing is a new run.
pub fn save_run(id: Int, draft: Draft, replacing: Run?) {
  update(book => book.change(id, it => {
    it.fit_in(draft.to_run(replacing?.boat else it.next_boat), replacing: replacing)
  }))
}

pub fn remove_run(id: Int, boat: Int) -> Run? {
  update(book => book.change(id, it => it.remove(boat)))
}

pub fn restore_run(id: Int, run: Run) { update(book => book.change(id, it => it.fit_in(run))) }
