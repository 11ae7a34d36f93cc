// All of a club's races. This is what the browser keeps.
import json { Json }
import ./race { Race }
import ./sample

pub data Entry { key id: Int, race: Race }
pub Entry is Json

pub type Logbook {
  pub readonly entries: List<Entry>,
  pub last_opened: Int,
  pub readonly next_id: Int,
  // Saved text that couldn't be read. It's here so that the save that overwrites it also keeps it.
  pub readonly unread: List<Text> = [],
  // The fingerprints of the leftovers that it has had, so that one that's deleted doesn't come
  // back.
  pub taken_in: List<Text> = [],
}
  // There's always a race to show.
  claim @entries.size >= 1
  // No id is given out twice, so a change can't land in the wrong race.
  claim every entry in @entries { entry.id < @next_id }
  // allow(slow-guard): A logbook has a club's worth of races.
  claim every later in 0..@entries.size {
    every earlier in 0..later { @entries[earlier].id < @entries[later].id }
  }
  claim every method { @next_id >= old @next_id }

pub Logbook is Json

pub fn Logbook.new() -> Logbook {
  Logbook { entries: [Entry { id: 1, race: sample.race() }], last_opened: 1, next_id: 2 }
}

// A logbook of what's left of a damaged one, or of the sample if that's nothing. A race whose id is
// out of line gets a new one.
pub fn Logbook.rebuilt(
  found: [Entry],
  last_opened: Int,
  next_id: Int,
  take unread: Text,
) -> Logbook {
  claim every was in found {
    any now in result.entries { now.race == was.race }
  }

  claim result.unread == [unread]

  var entries = List<Entry>(), strays = List<Race>()
  for at, entry in found {
    invariant every was in found[..at] { entries.has(was) or strays.has(was.race) }

    if (entries.last()?.id else 0) < entry.id < next_id {
      entries.push(entry)
    } else {
      strays.push(entry.race)
    }
  }

  if found.is_empty() { strays.push(sample.race()) }
  Logbook {
    entries: entries + List.filled_by(strays.size, i => Entry { id: next_id + i, race: strays[i] }),
    last_opened,
    next_id: next_id + strays.size,
    unread: [unread],
  }
}

// Something that an older page saved under a key of its own.
pub type Leftover = race(Race) | unread(Text)

pub fn Logbook.take_in(edit self, fingerprint: Str, leftover: Leftover) {
  claim every entry in old @entries { @entries.has(entry) }
  claim every text in old @unread { @unread.has(text) }
  claim (old @taken_in).has(fingerprint) or match leftover {
    :race(race) => any entry in @entries { entry.race == race }
    :unread(text) => @unread.has(text)
  }

  if @taken_in.has(fingerprint) { return }
  @taken_in.push(fingerprint)
  match leftover {
    :race(race) => if not @entries.any(entry => entry.race == race) { _ = @add(race) }
    :unread(text) => if not @unread.has(text) { @unread.push(text) }
  }
}

pub fn Logbook.dismiss(edit self, texts: [Text]) {
  claim identical(self, Logbook { ..old self, unread: @unread })
  claim every text in old @unread { @unread.has(text) == not texts.has(text) }

  @unread.retain(text => not texts.has(text))
}

pub fn Logbook.find(self, id: Int) -> Race? {
  claim every entry in @entries { entry.id != id or result == entry.race }
  claim (result is none) == every entry in @entries { entry.id != id }

  @entries.first_where(entry => entry.id == id)?.race
}

// The newest race stands in for one that has been deleted.
pub fn Logbook.entry(self, id: Int) -> Entry {
  claim @entries.has(result)
  claim (result.id == id) == any entry in @entries { entry.id == id }

  @entries[@entries.find_where(entry => entry.id == id) else (@entries.size - 1)]
}

// Returns the new race's id.
pub fn Logbook.add(edit self, take race: Race) -> Int {
  claim @entries == old @entries + [Entry { id: result, race }]
  claim result == old @next_id

  @entries.push(Entry { id: @next_id, race })
  @next_id += 1
  @next_id - 1
}

pub fn Logbook.skip_ids_below(edit self, id: Int) { @next_id = max(@next_id, id) }

// Deleting the only race brings back the sample.
pub fn Logbook.remove(edit self, id: Int) {
  claim every entry in old @entries { entry.id == id or @entries.has(entry) }
  claim every entry in @entries { entry.id != id }
  claim @unread == old @unread
  claim old @entries.size == 1 or every entry in @entries { (old @entries).has(entry) }

  at = @entries.find_where(entry => entry.id == id) else return
  if @entries.size == 1 { _ = @add(sample.race()) }
  _ = @entries.remove(at)
}

pub data RaceDeleted {}

pub fn Logbook.change<R: Owned, E>(edit self, id: Int, make_change: fn(edit Race) -> R fails E) -> R
    fails E | RaceDeleted {
  claim @entries.size == old @entries.size
  claim every i, entry in old @entries {
    @entries[i].id == entry.id and (entry.id == id or @entries[i] == entry)
  }

  at = @entries.find_where(entry => entry.id == id) else fail RaceDeleted {}
  make_change(edit @entries[at].race)
}
