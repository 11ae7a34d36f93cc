// The club's races, which are saved in the browser, and the one that this tab has open. Each
// change names its race, since another may be open by the time that it's made. The ids that come
// and go here are this tab's own, which a race keeps even if the logbook has to give it another.
import storage
import ../rules/draft { Draft }
import ../rules/logbook { Entry, Logbook, RaceDeleted }
import ../rules/race { GateCount, Race }
import ../rules/run { Run }
import ./store
import ./vault

// This is none until it's known which race was opened last.
var opened: Int? = none

// A tab comes back to its own race after it's reloaded or discarded.
live shown = storage.slot("shown", 0, area: :session, shows_notice: false)

live first_id = if vault.book.find(@shown.value) is none {
  vault.book.last_opened
} else {
  @shown.value
}

pub live entries = vault.book.entries.map(it => Entry { ..it, id: vault.id_in_tab(it.id) })
live entry = vault.book.entry(@opened.map(id => vault.id_in_book(id)) else @first_id)
pub live race_id = vault.id_in_tab(@entry.id)
pub live race = @entry.race

// A race that only stood in for a missing one would give way to the next that another tab adds.
task settle_on_a_race {
  run while store.is_recovered and @opened != @race_id

  @opened = @race_id
}

// The sample that a first visit shows isn't the tab's own until it's changed.
task remember_race {
  run while store.is_recovered
  restart on vault.id_after_reload(@race_id), @race

  if store.has_logbook { @shown.set(vault.id_after_reload(@race_id)) }
}

// Every change but deleting a race or dismissing unread text goes through here.
fn update<R: Owned, E>(make_change: pure fn(edit Logbook) -> R fails E) -> R fails E {
  vault.save(book => keeping_races(edit book, make_change))
}

fn keeping_races<R: Owned, E>(
  edit book: Logbook,
  make_change: pure fn(edit Logbook) -> R fails E,
) -> R fails E {
  claim every was in old book.entries {
    any now in book.entries { now.id == was.id }
  }

  claim book.unread == old book.unread

  make_change(edit book)
}

fn change_race<R: Owned, E>(id: Int, make_change: pure fn(edit Race) -> R fails E) -> R
    fails E | RaceDeleted {
  id_in_book = vault.id_in_book(id)
  update(book => book.change(id_in_book, make_change))
}

pub fn show(id: Int) { @opened = id }

pub fn open(id: Int) {
  show(id)
  id_in_book = vault.id_in_book(id)
  update(book => book.last_opened = id_in_book)
}

// An id that's new to the logbook is the same in this tab.
pub fn add_race(added: Race) { open(update(book => book.add(added))) }

pub fn remove_race(id: Int) {
  id_in_book = vault.id_in_book(id)
  vault.save(book => book.remove(id_in_book))
  open(@race_id)
}

// What's none here is left as it is, since another tab may have changed it. So is a gate that isn't
// in `timing`, which pairs a gate with whether it's to be timed.
pub fn set_course(id: Int, title: Str?, gates: GateCount?, timing: [(Int, Bool)]) {
  change_race(id, it => {
    it.set_course(title else it.title, gates else it.gates)
    for (gate, is_timed) in timing {
      // Another tab may have taken the gate away.
      if gate <= it.gates { it.set_timed(gate, is_timed) }
    }
  })
}

// A draft that replaces nothing is a new run.
pub fn save_run(id: Int, draft: Draft, replacing: Run?) {
  change_race(id, it => {
    it.fit_in(draft.to_run(replacing?.boat else it.next_boat), replacing: replacing)
  })
}

pub fn remove_run(id: Int, boat: Int) -> Run? { change_race(id, it => it.remove(boat)) }

pub fn restore_run(id: Int, run: Run) { change_race(id, it => it.fit_in(run)) }
