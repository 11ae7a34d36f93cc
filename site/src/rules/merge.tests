// Two tabs' changes, in any order, against a plain model of what each of them did.
import ./run { Mark, Run }

type Few = Int where 0 <= it <= 2
type Change = add_run(Few) | add_race | delete_race(Few)
data Step { is_ours: Bool, change: Change }

fn start() -> Logbook {
  var book = Logbook()
  for title in ["A", "B", "C"] { _ = book.add(Race(title, 1)) }
  book.remove(1)
  book
}

fn names_in(race: Race) -> List<Text> { race.runs.map(run => copy run.name) }

fn has_run(book: Logbook, name: Str) -> Bool {
  book.entries.any(entry => names_in(entry.race).has(name))
}

// Our tab never stores, and catches up after each of their changes, or only at the end.
test "no run is lost unless its race was deleted, and our ids go on naming our races" (
  steps: List<Step>,
  is_told: Bool,
) {
  var base = start(), ours = start(), theirs = start(), moves = List<Move>()
  var kept = List<Text>(), deleted = List<Text>()

  // The id that our tab knew each of its runs' races by.
  var homes = Map<Text, Int>()
  for at, step in steps {
    edit book = if step.is_ours { ours } else { theirs }
    name = "Run {at}"
    match step.change {
      :delete_race(which) => {
        entry = copy book.entries[which % book.entries.size]
        deleted += names_in(entry.race)
        book.remove(entry.id)
      }
      :add_race | :add_run(_) => {
        id = match step.change {
          :add_run(which) => book.entries[which % book.entries.size].id
          else => book.add(Race("Race {at}", 1))
        }

        book.change(
          id,
          race => race.put(Run(race.next_boat, name, List.filled(race.legs(), Mark {}))),
        )
        kept.push(name)
        if step.is_ours { homes[name] = moved(id, moves.reversed()) }
      }
    }

    if is_told or at == steps.size - 1 {
      merged = merge(base, ours, theirs)
      (base, ours) = (theirs, merged.book)
      moves += merged.moves
    }
  }

  for name in kept { expect deleted.has(name) or has_run(ours, name) }
  for name, id in homes {
    match ours.find(moved(id, moves)) {
      some(race) => expect names_in(race).has(name)
      none => expect deleted.has(name)
    }
  }

  for entry in ours.entries {
    expect moved(moved(entry.id, moves.reversed()), moves) == entry.id
  }
}

test "a change that both tabs made isn't copied" {
  var book = start()
  book.change(2, race => race.set_title("Final"))
  _ = book.add(Race("Shared link", 1))
  expect merge(start(), book, book) == Merged { book }
}

test "the sample comes back if each tab deleted what the other had left" {
  var ours = start(), theirs = start()
  for id in [2, 3] { ours.remove(id) }
  theirs.remove(4)
  expect merge(start(), ours, theirs).book.entries.map(it => it.race) == [Logbook().entries[0].race]
}

test "the race that we opened last is the one that opens next, wherever it has moved" {
  var ours = start(), theirs = start()
  ours.last_opened = ours.add(Race("Ours", 1))
  theirs.last_opened = theirs.add(Race("Theirs", 1))
  book = merge(start(), ours, theirs).book
  expect book.entry(book.last_opened).race.title == "Ours"
}
