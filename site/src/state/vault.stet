// The logbook as this tab has it. That's the stored one, unless the browser had no room for a
// change. Then the tab holds its own, and merges in what other tabs store until it can store it.
import router
import storage
import widgets/toasts
import ../rules/logbook { Logbook }
import ../rules/merge { Merged, Move, copy_title }
import ./older_page
import ./store { Snapshot }

// A logbook with changes that aren't stored, and the stored one that they were made to.
data Unstored { book: Logbook, base: Snapshot }

var unstored: Unstored? = none

// Catching up can give a race another id in the logbook. These are all the times that it has.
pub var moves = List<Move>()

pub live book = @unstored?.book else store.latest()
pub live has_unstored_changes = @unstored is not none

// Whether this id was given out here and never stored, so that another tab may yet give it out too.
pub fn is_provisional(id: Int) -> Bool { @unstored is some(it) and id >= it.base.book.next_id }

// The change is made even if it can't be stored, and each later one tries to store them all.
pub fn save<R: Owned, E>(make_change: pure fn(edit Logbook) -> R fails E) -> R fails E {
  if @unstored is some(was) {
    var changed = copy was
    outcome = make_change(edit changed.book)
    store.set(catch_up(changed))
    if not store.has_failed { @unstored = none }
    outcome
  } else {
    outcome = store.change(make_change)
    if store.has_failed {
      @unstored = Unstored { book: store.latest(), base: store.snapshot() }
    }

    outcome
  }
}

live other_tabs = storage.watch("logbook", on.outside_change: hear_other_tabs())

// This doesn't save, since the other tab may be about to save again.
fn hear_other_tabs() {
  older_page.read_again()
  if @unstored is some(was) { _ = catch_up(was) }
}

// Takes in what other tabs have stored, and gives the logbook that has their changes and this
// tab's.
fn catch_up(was: Unstored) -> Logbook {
  stored = store.snapshot_after(was.base)
  merged = if stored.book == was.base.book {
    Merged { book: was.book }
  } else {
    merge.merge(was.base.book, was.book, stored.book)
  }

  @moves.extend(merged.moves)
  @unstored = Unstored { book: merged.book, base: stored }
  for title in merged.copied {
    toasts.show(
      "Another tab changed “{title}” too, so this tab's is now “{copy_title(title)}”.",
      duration: 20s,
    )
  }

  merged.book
}

// Changes that the browser had no room for are only in this tab.
task guard_unstored_changes {
  run while @has_unstored_changes

  await router.ask_before_leaving("Leave, and lose the changes that couldn't be saved?")
}
