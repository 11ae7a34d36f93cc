import ./fixtures { race_of }

// The sample has been deleted, so the ids are 2, 3 and 4.
fn three_races() -> Logbook {
  var book = Logbook()
  _ = book.add(race_of(["11.11 22.22"]))
  book.last_opened = book.add(Race(`ê \ }] "race":{"id":7,`, 1))
  _ = book.add(race_of(["33.33+2 44.44"]))
  book.remove(1)
  book
}

expect read_logbook(json.encode(three_races())) == three_races()

fn without_empty_lists(take text: Text) -> Text {
  for name in [`"unread"`, `"taken_in"`, `"untimed"`] { text = text.replace(",{name}:[]", "") }

  text
}

test "wherever a slip is, the other races open, and all of the text is accounted for" {
  book = three_races()
  saved = json.encode(book).char_list().map(it => "{it}")
  slip = each("", "x", "9", `"`, `\`, `{`, "}", "]", ",", "é")
  is_cut_short = each(false, true)
  for at in 0..saved.size {
    text = saved[..at].join("") + slip + if is_cut_short { "" } else { saved[at + 1..].join("") }
    found = read_logbook(text)
    races = found.entries.map(it => it.race)
    for entry in book.entries {
      if text.contains(json.encode(entry)) { expect races.has(entry.race) }
    }

    // A race or a logbook that's closed off before its empty lists is whole, as an older page's is.
    var left_over = copy text
    for race in races {
      written = `"race":` + json.encode(race)
      for whole in [written, without_empty_lists(written)] {
        left_over = left_over.replace(whole, `"race":…`)
      }
    }

    is_whole = without_empty_lists(json.encode(found)) == without_empty_lists(text)
    expect found.unread == if is_whole { [] } else { [left_over] }
  }
}

test "the races keep their ids, and a damaged one's isn't given out again" {
  text = json.encode(three_races()).replace("4444", "1")
  var found = read_logbook(each(text, json.pretty(text)))
  expect found.entries == three_races().entries[..2] and found.last_opened == 3
  expect found.add(Race("Next", 1)) == 5
}

test "no id is given out again after the count of them is lost" {
  saved = json.encode(three_races())
  var found = read_logbook(saved.first_bytes(each(0, 5, saved.size / 2, saved.size - 2)))
  expect found.entries.all(it => it.id > 4 or three_races().entries.has(it))
  expect found.add(Race("Next", 1)) > 4
}

test "a race whose id is damaged still opens" {
  id = each("2", "-3", "x", "9223372036854775807")
  found = read_logbook(json.encode(three_races()).replace(`"id":3`, `"id":` + id))
  expect found.entries.map(it => it.id) == [2, 4, 5]
}

test "a time whose name is damaged is kept as text, and the rest of its race opens" {
  found = read_logbook(json.encode(three_races()).replace(`split":1111`, `splat":1111`))
  expect found.entries[0].race == race_of(["? 22.22"]) and found.unread[0].contains("1111")
}
