// The club's races, which are saved in the browser, and the one that this tab has open. Each
// change names its race, since another may be open by the time that it's made.
import storage
import ../rules/draft { Draft }
import ../rules/logbook { Logbook, RaceDeleted }
import ../rules/race { GateCount, Race }
import ../rules/run { Run }
import ./race_ids { RaceId, no_race }
import ./store
import ./vault

// This is none until it's known which race was opened last.
var opened: RaceId? = none

// A tab comes back to its own race after it's reloaded or discarded.
live shown = storage.slot("shown", no_race, area: :session, shows_notice: false)

live first_id = if vault.book.find(Int(@shown.value)) is none {
  vault.book.last_opened
} else {
  Int(@shown.value)
}

pub data Listing { key id: RaceId, race: Race }

pub live races =
  vault.book.entries.map(it => Listing { id: race_ids.from_book(it.id), race: it.race })

live entry = vault.book.entry(@opened.map(id => race_ids.in_book(id)) else @first_id)
pub live race_id = race_ids.from_book(@entry.id)
pub live race = @entry.race

// A race that only stood in for a missing one would give way to the next that another tab adds.
task settle_on_a_race {
  run while store.is_recovered and @opened != @race_id

  @opened = @race_id
}

// The sample that a first visit shows isn't the tab's own until it's changed.
task remember_race {
  run while store.is_recovered
  restart on race_ids.bookmark(@race_id), @race

  if store.has_logbook { @shown.set(race_ids.bookmark(@race_id)) }
}

// Every change but deleting a race or dismissing unread text goes through here.
fn update<R: Owned, E>(make_change: pure fn(edit Logbook) -> R fails E) -> R fails E {
  vault.save(book => keeping_races(edit book, make_change))
}

fn keeping_races<R: Owned, E>(
  edit book: Logbook,
  make_change: pure fn(edit Logbook) -> R fails E,
) -> R fails E {
  claim every was in old book.entries {
    any now in book.entries { now.id == was.id }
  }

  claim book.unread == old book.unread

  make_change(edit book)
}

fn change_race<R: Owned, E>(id: RaceId, make_change: pure fn(edit Race) -> R fails E) -> R
    fails E | RaceDeleted {
  id_in_book = race_ids.in_book(id)
  update(book => book.change(id_in_book, make_change))
}

pub fn show(id: RaceId) { @opened = id }

pub fn open(id: RaceId) {
  show(id)
  id_in_book = race_ids.in_book(id)
  update(book => book.last_opened = id_in_book)
}

// Any change stores all that this tab holds. Opening the race that it's on is the smallest there
// is.
pub fn save_again() { open(@race_id) }

pub fn add_race(added: Race) { open(race_ids.of_added(update(book => book.add(added)))) }

pub fn remove_race(id: RaceId) {
  id_in_book = race_ids.in_book(id)
  vault.save(book => book.remove(id_in_book))
  open(@race_id)
}

// What's none here is left as it is, since another tab may have changed it. So is a gate that isn't
// in `timing`, which pairs a gate with whether it's to be timed.
pub fn set_course(id: RaceId, title: Str?, gates: GateCount?, timing: [(Int, Bool)]) {
  change_race(id, it => {
    it.set_course(title else it.title, gates else it.gates)
    for (gate, is_timed) in timing {
      // Another tab may have taken the gate away.
      if gate <= it.gates { it.set_timed(gate, is_timed) }
    }
  })
}

// A draft that replaces nothing is a new run.
pub fn save_run(id: RaceId, draft: Draft, replacing: Run?) {
  change_race(id, it => {
    it.fit_in(draft.to_run(replacing?.boat else it.next_boat), replacing: replacing)
  })
}

pub fn remove_run(id: RaceId, boat: Int) -> Run? { change_race(id, it => it.remove(boat)) }

pub fn restore_run(id: RaceId, run: Run) { change_race(id, it => it.fit_in(run)) }
