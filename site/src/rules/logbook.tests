test "a logbook reads back as it was saved" {
  var book = Logbook()
  _ = book.add(Race("Regatta", 3))
  expect json.try_decode<Logbook>(json.encode(book)) == book
}

test "a saved logbook that breaks the rules isn't loaded" {
  (good, bad) = each(
    ("1296", "592"),
    (`"next_id":2`, `"next_id":1`),
    (`"gates":12`, `"gates":11`),
    (`"boat":2`, `"boat":1`),
    (`9446,"penalty":0`, `9446,"penalty":200`),
  )
  expect json.try_decode<Logbook>(json.encode(Logbook()).replace(good, bad)) is none
}

test "a deleted race can't be changed, and its id isn't used again" {
  var book = Logbook()
  book.remove(1)
  expect book.entries.size == 1 and book.entry(1).id == 2
  expect book.change(1, race => race.remove(1)) fails RaceDeleted {}
}
