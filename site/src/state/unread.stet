// The saved text that couldn't be read. The logbook holds it, and it has a second copy here, which
// later damage to the logbook doesn't reach.
import json { Json }
import storage
import ./store
import ./vault

data Spare { unread: List<Text> = [] }
Spare is Json

live spare = storage.slot("unread", Spare {}, from_text: read_spare, area: :unsent)

pub live texts = union(@spare.value.unread, vault.book.unread)

fn read_spare(text: Str) -> Spare? {
  json.decode_strict<Spare>(text) catch _ { Spare { unread: [text] } }
}

fn union(first: [Text], second: [Text]) -> List<Text> {
  first.list() + second.filter(text => not first.has(text))
}

task copy_from_logbook {
  run while store.is_recovered
  restart on vault.book.unread

  keep_spare(vault.book.unread)
}

fn keep_spare(found: [Text]) {
  if not found.is_empty() { change_spare(kept => union(kept, found)) }
}

// This goes around the slot, which would show a change that it had failed to store.
fn change_spare(make_change: pure fn([Text]) -> List<Text>) {
  @spare.read_again()
  unread = make_change(@spare.value.unread)
  written = if unread.is_empty() { none } else { some(json.encode(Spare { unread })) }
  _ = Storage.set(:unsent, "unread", written)
  @spare.read_again()
}

// This names the texts that the coach was asked about, since more may have come meanwhile.
pub fn dismiss(asked_about: [Text]) {
  vault.save(book => book.dismiss(asked_about))
  change_spare(kept => kept.filter(text => not asked_about.has(text)))
}
