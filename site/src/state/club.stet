// The club's races, and the changes that can be made to them. Each change names its race, since
// another may be shown by the time that it's made.
import ../rules/draft { Draft }
import ../rules/logbook { Logbook, RaceDeleted }
import ../rules/race { GateCount, Race }
import ../rules/run { Run }
import ./race_ids { RaceId }
import ./shown
import ./vault

pub data Listing { key id: RaceId, race: Race }

pub live races =
  vault.book.entries.map(it => Listing { id: race_ids.from_book(it.id), race: it.race })

// Every change but deleting a race or dismissing unread text goes through here.
fn update<R: Owned, E>(make_change: pure fn(edit Logbook) -> R fails E) -> R fails E {
  vault.save(book => keeping_races(edit book, make_change))
}

fn keeping_races<R: Owned, E>(
  edit book: Logbook,
  make_change: pure fn(edit Logbook) -> R fails E,
) -> R fails E {
  claim every was in old book.entries {
    any now in book.entries { now.id == was.id }
  }

  claim book.unread == old book.unread

  make_change(edit book)
}

fn change_race<R: Owned, E>(id: RaceId, make_change: pure fn(edit Race) -> R fails E) -> R
    fails E | RaceDeleted {
  id_in_book = race_ids.in_book(id)
  update(book => book.change(id_in_book, make_change))
}

pub fn open(id: RaceId) {
  shown.go_to(id)
  id_in_book = race_ids.in_book(id)
  update(book => book.last_opened = id_in_book)
}

// Any change tries to store all that this tab holds, so this makes a small one: the race that's
// shown becomes the one that was opened last.
pub fn save_again() { open(shown.id) }

pub fn add_race(added: Race) { open(race_ids.of_added(update(book => book.add(added)))) }

pub fn remove_race(id: RaceId) {
  id_in_book = race_ids.in_book(id)
  vault.save(book => book.remove(id_in_book))
  open(shown.id)
}

// What's none here is left as it is, since another tab may have changed it. So is a gate that isn't
// in `timing`, which pairs a gate with whether it's to be timed.
pub fn set_course(id: RaceId, title: Str?, gates: GateCount?, timing: [(Int, Bool)]) {
  change_race(id, it => {
    it.set_course(title else it.title, gates else it.gates)
    for (gate, is_timed) in timing {
      // Another tab may have taken the gate away.
      if gate <= it.gates { it.set_timed(gate, is_timed) }
    }
  })
}

// A draft that replaces nothing is a new run.
pub fn save_run(id: RaceId, draft: Draft, replacing: Run?) {
  change_race(id, it => {
    it.fit_in(draft.to_run(replacing?.boat else it.next_boat), replacing: replacing)
  })
}

pub fn remove_run(id: RaceId, boat: Int) -> Run? { change_race(id, it => it.remove(boat)) }

pub fn restore_run(id: RaceId, run: Run) { change_race(id, it => it.fit_in(run)) }
