// The race that this tab shows. A tab stays on its race, even through a reload, until another is
// opened there or that one is deleted.
import storage
import ./half_typed
import ./race_ids { RaceId, no_race }
import ./store
import ./vault

// A half-typed run that comes back after a reload brings its race with it. Otherwise this is none
// until the store has recovered, since the race to start on may be one that a crash took.
var staying_on: RaceId? = half_typed.kept_subject()?.race_id

live bookmark = storage.slot("shown", no_race, area: :session, shows_notice: false)

// The logbook's id for the race that the tab is staying on, or else the one that it showed before a
// reload, or else the one that any tab opened last.
fn wanted() -> Int {
  if @staying_on is some(chosen) { return race_ids.in_book(chosen) }
  before_reload = race_ids.in_book(race_ids.from_bookmark(@bookmark.value))
  if vault.book.find(before_reload) is none { vault.book.last_opened } else { before_reload }
}

// The newest race stands in if that one has gone.
live entry = vault.book.entry(wanted())

pub live id = race_ids.from_book(@entry.id)
pub live race = @entry.race

pub fn go_to(chosen: RaceId) { @staying_on = chosen }

// However the tab came to its race, it stays there. Otherwise a race that only stood in would give
// way to the next that another tab adds.
task stay {
  run while store.is_recovered
  restart on @staying_on, @id, race_ids.bookmark(@id), @race

  @staying_on = @id

  // The sample that a first visit shows isn't the tab's own until it's changed, which saves it.
  if store.has_logbook { @bookmark.set(race_ids.bookmark(@id)) }
}
