// The club's races, which are saved in the browser, and the one that this tab has open.
import storage
import ../rules/draft { Draft }
import ../rules/fleet
import ../rules/ghost { Ghost }
import ../rules/logbook { Logbook }
import ../rules/run { Run }

live store = storage.slot("logbook", Logbook())

var opened = @store.value.last_opened

live entry = @store.value.entry(@opened)
pub live race_id = @entry.id
pub live race = @entry.race
pub live ideal = Ghost.of(@race)
pub live boats = fleet.launch(@race)
pub live is_unreadable = @store.is_unreadable

// Each change names its race, since another may be open by the time that it's made.

// A draft with no boat is a new run.
pub fn save_run(id: Int, boat: Int?, draft: Draft) {
  @store.change(book => book.change(id, it => it.put(draft.to_run(boat else it.next_boat))))
}

pub fn remove_run(id: Int, boat: Int) -> Run? {
  @store.change(book => book.change(id, it => it.remove(boat)))
}

pub fn restore_run(id: Int, run: Run) {
  @store.change(book => book.change(id, it => it.put(run.with_gates(it.gates))))
}
