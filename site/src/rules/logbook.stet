// All of a club's races. This is what the browser keeps.
import json { Json }
import ./race { Race }
import ./sample

pub data Entry { key id: Int, race: Race }
pub Entry is Json

pub type Logbook { pub readonly entries: List<Entry>, pub last_opened: Int, next_id: Int }
  // There's always a race to show.
  claim @entries.size >= 1

pub Logbook is Json

pub fn Logbook.new() -> Logbook {
  Logbook { entries: [Entry { id: 1, race: sample.race() }], last_opened: 1, next_id: 2 }
}

// The newest race stands in for one that has been deleted.
pub fn Logbook.entry(self, id: Int) -> Entry {
  @entries[@entries.find_where(entry => entry.id == id) else (@entries.size - 1)]
}

// Returns the new race's id.
pub fn Logbook.add(edit self, take race: Race) -> Int {
  @entries.push(Entry { id: @next_id, race })
  @next_id += 1
  @next_id - 1
}

// Deleting the only race brings back the sample.
pub fn Logbook.remove(edit self, id: Int) {
  at = @entries.find_where(entry => entry.id == id) else return
  if @entries.size == 1 { _ = @add(sample.race()) }
  _ = @entries.remove(at)
}

pub data RaceDeleted {}

pub fn Logbook.change<R: Owned, E>(edit self, id: Int, make_change: fn(edit Race) -> R fails E) -> R
    fails E | RaceDeleted {
  at = @entries.find_where(entry => entry.id == id) else fail RaceDeleted {}
  make_change(edit @entries[at].race)
}
