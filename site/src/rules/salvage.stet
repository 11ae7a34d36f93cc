// Reading what the browser has saved, however damaged it is.
import json
import ./logbook { Entry, Logbook }
import ./race { Race }

pub fn read_logbook(text: Str) -> Logbook {
  claim if json.decode_strict<Logbook>(text) returns saved {
    result == saved
  } else {
    not result.unread.is_empty()
  }

  // A reader that wasn't strict would skip a time whose name is damaged, and the next save lose it.
  json.decode_strict<Logbook>(text) catch _ {
    (found, rest) = take_races(text)

    // A damaged race's id isn't given out again, since a form may be waiting to save into it.
    ids = rest.split_text(`"id":`).map(it => leading_number(it))
    next_id = max(number_after(`"next_id":`, rest), (ids.max() else 0) + 1)
    Logbook.rebuilt(found, number_after(`"last_opened":`, rest), next_id, rest)
  }
}

// The races that can be read, and the text with "…" in place of each that was read in full. One
// stray quote stops a whole text being JSON, so each race is found by the label before it. A title
// can't pass for a label, since its quotes are escaped.
fn take_races(text: Str) -> (List<Entry>, Text) {
  label = `"race":`
  pieces = text.split_text(label)
  var found = List<Entry>(), rest = Text(pieces[0])
  for i in 1..pieces.size {
    written = through_closing_bracket(pieces[i])
    if json.try_decode<Race>(written) is some(race) {
      found.push(Entry { id: number_after(`"id":`, pieces[i - 1]), race })
    }

    rest.add(label)
    rest.add(if is_whole_race(written) { "…{pieces[i][written.size..]}" } else { pieces[i] })
  }

  (found, rest)
}

fn is_whole_race(text: Str) -> Bool {
  _ = json.decode_strict<Race>(text) catch _ { return false }
  true
}

// The object or list that the text begins with, or all of the text if that's never closed.
fn through_closing_bracket(text: Str) -> Str {
  var depth = 0, is_quoted = false, is_escaped = false
  for at, byte in text.bytes {
    match byte {
      _ if is_escaped => is_escaped = false
      '\\' => is_escaped = true
      '"' => is_quoted = not is_quoted
      '{' | '[' if not is_quoted => depth += 1
      '}' | ']' if not is_quoted => {
        depth -= 1
        if depth == 0 { return text[..at + 1] }
      }
      else => {}
    }
  }

  text
}

// These give 0 if there's no number to read, and no race has that id.
fn number_after(label: Str, text: Str) -> Int {
  leading_number(text.cut_last_text(label).1 else "")
}

const number_ends = ascii_set(",}")

fn leading_number(text: Str) -> Int { json.try_decode<u32>(text.cut_in(number_ends).0) else 0 }
