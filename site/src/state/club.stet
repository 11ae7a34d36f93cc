// The club's races, which are saved in the browser, and the one that this tab has open. Each
// change names its race, since another may be open by the time that it's made.
import ../rules/draft { Draft }
import ../rules/logbook { Logbook }
import ../rules/race { GateCount, Race }
import ../rules/run { Run }
import ./vault

// This is none until it's known which race was opened last.
var opened: Int? = none

pub live entries = vault.book.entries
live entry = vault.book.entry(@opened else vault.book.last_opened)
pub live race_id = @entry.id
pub live race = @entry.race

task settle_on_a_race {
  run while vault.is_recovered

  @opened = @race_id
}

// Every change but deleting a race or dismissing unread text goes through here.
fn update<R: Owned, E>(make_change: pure fn(edit Logbook) -> R fails E) -> R fails E {
  vault.save(book => keeping_races(edit book, make_change))
}

fn keeping_races<R: Owned, E>(
  edit book: Logbook,
  make_change: pure fn(edit Logbook) -> R fails E,
) -> R fails E {
  claim every was in old book.entries {
    any now in book.entries { now.id == was.id }
  }

  claim book.unread == old book.unread

  make_change(edit book)
}

pub fn show(id: Int) { @opened = id }

pub fn open(id: Int) {
  show(id)
  update(book => book.last_opened = id)
}

pub fn add_race(added: Race) { open(update(book => book.add(added))) }

pub fn remove_race(id: Int) {
  vault.save(book => book.remove(id))
  open(@race_id)
}

// What's none here is left as it is, since another tab may have changed it. So is a gate that isn't
// in `timing`, which pairs a gate with whether it's to be timed.
pub fn set_course(id: Int, title: Str?, gates: GateCount?, timing: [(Int, Bool)]) {
  update(book => book.change(id, it => {
    it.set_course(title else it.title, gates else it.gates)
    for (gate, is_timed) in timing {
      // Another tab may have taken the gate away.
      if gate <= it.gates { it.set_timed(gate, is_timed) }
    }
  }))
}

// A draft that replaces nothing is a new run.
pub fn save_run(id: Int, draft: Draft, replacing: Run?) {
  update(book => book.change(id, it => {
    it.fit_in(draft.to_run(replacing?.boat else it.next_boat), replacing: replacing)
  }))
}

pub fn remove_run(id: Int, boat: Int) -> Run? {
  update(book => book.change(id, it => it.remove(boat)))
}

pub fn restore_run(id: Int, run: Run) { update(book => book.change(id, it => it.fit_in(run))) }
