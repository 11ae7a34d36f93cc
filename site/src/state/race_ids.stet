// The three ways to name a race. Each has its own type, so one can't be passed for another.
//
// The logbook's id is an Int. It can change when a tab catches up with others, so nothing holds on
// to one.
import json { Json }
import ../rules/merge { moved }
import ./vault

// What this tab knows a race by until it's reloaded, even if the logbook gives it another id. It's
// what a form or an Undo holds, and it can't be saved.
pub type RaceId { number: Int }

// What's saved so that a race can be found again after a reload.
pub type Bookmark = distinct Int
pub Bookmark is Json

// No race has the id 0.
pub const no_race = Bookmark(0)

pub fn in_book(id: RaceId) -> Int { moved(id.number, vault.moves) }
pub fn from_book(id: Int) -> RaceId { RaceId { number: moved(id, vault.moves.reversed()) } }

// For the id that `Logbook.add` gave, which the save that followed may already have moved.
pub fn of_added(id: Int) -> RaceId { RaceId { number: id } }

// The id of a race that isn't stored may be another race's after a reload.
pub fn bookmark(id: RaceId) -> Bookmark {
  if vault.is_provisional(in_book(id)) { no_race } else { Bookmark(in_book(id)) }
}

// A reloaded tab starts out knowing each race by the logbook's id.
pub fn from_bookmark(kept: Bookmark) -> RaceId { RaceId { number: Int(kept) } }
