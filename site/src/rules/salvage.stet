// Reading what the browser has saved, however damaged it is.
import codec
import json { Json }
import sha256
import ./logbook { Entry, Leftover, Logbook }
import ./race { Race }

pub fn read_logbook(text: Str) -> Logbook {
  claim if json.decode_strict<Logbook>(text) returns saved {
    result == saved
  } else {
    not result.unread.is_empty()
  }

  if read_whole<Logbook>(text) is some(saved) { return saved }
  (found, rest) = take_races(text)
  last_opened = number_after(`"last_opened":`, rest)
  var book = Logbook.rebuilt(found.map(it => it.entry), last_opened, unused_id(rest), rest)
  book.taken_in = list_after(`"taken_in":`, rest)
  book
}

// A damaged race's id isn't given out again, since a form may be waiting to save into it. If the
// count is lost, the ids jump far ahead, by as much in every tab that reads this text.
fn unused_id(text: Str) -> Int {
  counted = number_after(`"next_id":`, text)
  highest = text.split_text(`"id":`).map(it => leading_number(it)).max() else 0
  if counted > highest { return counted }
  highest + 100_000 + (sha256.sha256(text).be16(0) else panic("a digest has 32 bytes"))
}

// What an older page saved, by the fingerprint of each part's text.
pub fn leftovers_in(text: Str) -> List<(Text, Leftover)> {
  (found, rest) = take_races(text)
  var leftovers = found.map(it => (fingerprint(it.written), Leftover.race(it.entry.race)))
  if read_whole<Logbook>(text) is none { leftovers.push((fingerprint(rest), :unread(rest))) }

  leftovers
}

fn fingerprint(text: Str) -> Text { codec.hex(sha256.sha256(text)[..8]) }

// A reader that wasn't strict would skip a time whose name is damaged, and the next save lose it.
fn read_whole<T: Json + Owned>(text: Str) -> T? {
  json.decode_strict<T>(text) catch _ { return none }
}

// The races that were read only in part, which unread text keeps in full. It may itself hold
// earlier unread text, if the logbook was damaged again.
pub fn partly_read(unread: Str) -> List<Entry> {
  earlier = list_after(`"unread":`, unread).flat_map(text => partly_read(text))
  earlier + take_races(unread).0.filter(it => not it.is_whole).map(it => it.entry)
}

data Find { entry: Entry, written: Text, is_whole: Bool }

// The races that can be read, and the text with "…" in place of each that was read in full. One
// stray quote stops a whole text being JSON, so each race is found by the label before it. A title
// can't pass for a label, since its quotes are escaped.
fn take_races(text: Str) -> (List<Find>, Text) {
  label = `"race":`
  pieces = text.split_text(label)
  var found = List<Find>(), rest = Text(pieces[0])
  for i in 1..pieces.size {
    written = through_closing_bracket(pieces[i])
    after = pieces[i][written.size..]
    whole = if begins_with_untimed_gates(after) { none } else { read_whole<Race>(written) }
    if (whole else json.try_decode<Race>(written)) is some(race) {
      entry = Entry { id: number_after(`"id":`, pieces[i - 1]), race }
      found.push(Find { entry, written, is_whole: whole is not none })
    }

    rest.add(label)
    rest.add(if whole is none { pieces[i] } else { "…{after}" })
  }

  (found, rest)
}

// They come last, so a stray brace before them closes a race that can be read without them.
fn begins_with_untimed_gates(text: Str) -> Bool {
  gates = (text.strip_prefix(",") else text).strip_prefix(`"untimed":[`) else return false
  not gates.starts_with("]")
}

fn list_after(label: Str, text: Str) -> List<Text> {
  json.try_decode<List<Text>>(through_closing_bracket(text.cut_text(label).1 else "")) else []
}

// The object or list that the text begins with, or all of the text if that's never closed.
fn through_closing_bracket(text: Str) -> Str {
  var depth = 0, is_quoted = false, is_escaped = false
  for at, byte in text.bytes {
    match byte {
      _ if is_escaped => is_escaped = false
      '\\' => is_escaped = true
      '"' => is_quoted = not is_quoted
      '{' | '[' if not is_quoted => depth += 1
      '}' | ']' if not is_quoted => {
        depth -= 1
        if depth == 0 { return text[..at + 1] }
      }
      else => {}
    }
  }

  text
}

// These give 0 if there's no number to read, and no race has that id.
fn number_after(label: Str, text: Str) -> Int {
  leading_number(text.cut_last_text(label).1 else "")
}

const number_ends = ascii_set(",}")

fn leading_number(text: Str) -> Int { json.try_decode<u32>(text.cut_in(number_ends).0) else 0 }
