// The logbook that the browser has stored, which every tab shares. Whatever an older page saved is
// taken in here, so each logbook that this gives out already has it.
import storage
import ../rules/logbook { Logbook }
import ../rules/salvage
import ./older_page { with_leftovers }

live slot = storage.slot(
  "logbook",
  older_page.first_logbook,
  from_text: read_logbook,
  area: :unsent,
  shows_notice: false,
)

fn read_logbook(text: Str) -> Logbook? { salvage.read_logbook(text) }

// Once a save has failed, this is the logbook that wasn't stored, and stops following other tabs.
pub fn latest() -> Logbook { with_leftovers(@slot.value, older_page.leftovers) }

// Until something is saved, `latest` is only a stand-in.
pub live has_logbook = @slot.found is not none

// Whether the last `change` or `set` was refused.
pub live has_failed = @slot.has_failed

pub fn change<R: Owned, E>(make_change: pure fn(edit Logbook) -> R fails E) -> R fails E {
  found = older_page.leftovers
  outcome = @slot.change(newest => {
    newest = with_leftovers(newest, found)
    make_change(edit newest)
  })

  if @has_failed { retry_in_older_room() }
  outcome
}

pub fn set(book: Logbook) {
  @slot.set(book)
  if @has_failed { retry_in_older_room() }
}

fn retry_in_older_room() {
  older_page.give_up_room(() => {
    @slot.set(@slot.value)
    not @has_failed
  })
}

// What was really in the browser at one moment, even if a save had failed.
pub data Snapshot { book: Logbook, text: Text? }

pub fn snapshot() -> Snapshot {
  snapshot_after(Snapshot { book: older_page.first_logbook, text: none })
}

pub fn snapshot_after(last: Snapshot) -> Snapshot {
  text = Storage.get(:unsent, "logbook")
  book = match text {
    // Clearing the browser's storage isn't another tab's deleting every race.
    none => last.book

    // Reading thousands of runs again would add a fifth of a second to every save.
    some(_) if text == last.text => last.book
    some(changed) => salvage.read_logbook(changed)
  }

  Snapshot { book: with_leftovers(book, older_page.leftovers), text }
}

// What a crash took is put back a moment after the page opens, over anything saved before then.
pub var is_recovered = false

task await_recovery {
  // Recovery reads from where files are kept, so a later read of a file waits behind it.
  _ = await Storage.get_file("none")
  @is_recovered = true
}
