// Bringing together a tab's unstored changes and what other tabs have stored since.
import ./logbook { Entry, Logbook }
import ./race { Race }

// What a tab knew as race `from` is now race `to`, and `from` is another tab's or nobody's.
pub data Move { from: Int, to: Int }

// `copied` has the titles of the races that both changed.
pub data Merged { book: Logbook, moves: List<Move> = [], copied: List<Text> = [] }

// `ours` and `theirs` both began as `base`. Their races keep their ids, since those are stored.
pub fn merge(base: Logbook, ours: Logbook, theirs: Logbook) -> Merged {
  // A stored race is only replaced or deleted if we did that to it, just as it's stored.
  claim every entry in theirs.entries {
    result.book.entries.has(entry)
      or (base.find(entry.id) == entry.race and ours.find(entry.id) != entry.race)
  }

  // Every race that we added or changed is kept, whatever they did.
  claim every entry in ours.entries {
    base.find(entry.id) == entry.race
      or any kept in result.book.entries { is_version_of(kept.race, entry.race) }
  }

  // A race that we deleted stays deleted, unless they changed it.
  claim every entry in base.entries {
    if ours.find(entry.id) is none and theirs.find(entry.id) == entry.race {
      result.book.find(entry.id) is none
    }
  }

  // Unread text only goes if we dismissed it.
  claim every text in theirs.unread {
    result.book.unread.has(text) == (ours.unread.has(text) or not base.unread.has(text))
  }

  var merged = Merged { book: theirs }
  merged.book.skip_ids_below(ours.next_id)
  spec new_ids = merged.book.next_id
  for at, entry in ours.entries {
    invariant merged.book.unread == theirs.unread and merged.book.next_id >= new_ids
    invariant every stored in theirs.entries {
      merged.book.entries.has(stored)
        or (stored.id < entry_id(ours, at) and is_overruled(stored, base, ours))
    }

    invariant every done in ours.entries[..at] { is_kept(done, base, merged.book, new_ids) }

    merged.keep(entry, base.find(entry.id), theirs.find(entry.id))
  }

  for at, entry in theirs.entries {
    invariant merged.book.unread == theirs.unread
    invariant every stored in theirs.entries {
      merged.book.entries.has(stored) or is_overruled(stored, base, ours)
    }

    invariant every done in ours.entries { is_kept(done, base, merged.book, new_ids) }
    invariant merged.book.next_id >= new_ids
    invariant every done in theirs.entries[..at] {
      if ours.find(done.id) is none and base.find(done.id) == done.race {
        every left in merged.book.entries { left.id != done.id }
      }
    }

    if ours.find(entry.id) is not none { continue }
    if base.find(entry.id) == entry.race {
      merged.book.remove(entry.id)
    } else {
      // They added or changed this race, and we may know its id as one that we've deleted.
      merged.move_to_nothing(entry.id)
    }
  }

  merged.book.dismiss(base.unread.filter(text => not ours.unread.has(text)))
  if ours.last_opened != base.last_opened {
    merged.book.last_opened = moved(ours.last_opened, merged.moves)
  }

  merged
}

spec fn entry_id(book: Logbook, at: Int) -> Int { book.entries.get(at)?.id else book.next_id }

spec fn is_overruled(stored: Entry, base: Logbook, ours: Logbook) -> Bool {
  base.find(stored.id) == stored.race and ours.find(stored.id) != stored.race
}

spec fn is_kept(entry: Entry, base: Logbook, book: Logbook, new_ids: Int) -> Bool {
  base.find(entry.id) == entry.race or any kept in book.entries {
    is_version_of(kept.race, entry.race) and (kept.id == entry.id or kept.id >= new_ids)
  }
}

spec fn is_version_of(kept: Race, race: Race) -> Bool {
  kept.runs == race.runs
    and kept.gates == race.gates
    and kept.untimed == race.untimed
    and (kept.title == race.title or kept.title == copy_title(race.title))
}

pub fn copy_title(title: Str) -> Text { "{title} (copy)" }

// `was` and `theirs` are the races that have our entry's id in the other two logbooks.
fn Merged.keep(edit self, ours: Entry, was: Race?, theirs: Race?) {
  proved require if theirs is some(race) { @book.entries.has(Entry { id: ours.id, race }) }
  claim @book.unread == old @book.unread and @book.next_id >= old @book.next_id
  claim every entry in old @book.entries {
    @book.entries.has(entry)
      or (entry.id == ours.id and was == entry.race and theirs == was and ours.race != was)
  }

  claim ours.race == was or any kept in @book.entries {
    is_version_of(kept.race, ours.race) and (kept.id == ours.id or kept.id >= old @book.next_id)
  }

  if ours.race == was or ours.race == theirs { return }
  if was is not none and theirs == was {
    @book.change(ours.id, race => race = ours.race) catch _ { panic("their logbook has this race") }
    return
  }

  var race = ours.race
  if was is not none and theirs is not none {
    @copied.push(race.title)
    race.set_title(copy_title(race.title))
  }

  @moves.push(Move { from: ours.id, to: @book.add(race) })
}

fn Merged.move_to_nothing(edit self, id: Int) {
  @moves.push(Move { from: id, to: @book.next_id })
  @book.skip_ids_below(@book.next_id + 1)
}

// The id that a race has after these moves. Each goes to an id that was never used, so swapping
// the two leaves every race with an id of its own, and `reversed` moves lead back.
pub fn moved(id: Int, moves: [Move]) -> Int {
  var now = id
  for move in moves {
    if now == move.from { now = move.to } else if now == move.to { now = move.from }
  }

  now
}
