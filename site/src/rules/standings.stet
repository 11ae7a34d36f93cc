// Each class's paddlers, ranked on their best runs.
import ./results { beats, best_of }
import ./roster { Group, by_class, by_name, class_key, class_name, name_key }
import ./run { Run }

// A paddler with no finish has no place, and isn't any time `behind` the winner. `is_parted` says
// that their other runs broke a tie with someone.
pub data Standing { paddler: Group, best: Run, place: Int?, behind: Int?, is_parted: Bool }

pub data ClassTable { key id: Text, name: Text, rows: List<Standing> }

pub fn tables(runs: [Run]) -> List<ClassTable> {
  // Each class has one table, and no other class's runs affect it.
  claim every run in runs {
    any class in result { class.id == class_key(run) }
  }

  claim every later in 0..result.size {
    every earlier in 0..later { result[earlier].id != result[later].id }
  }

  claim every class in result {
    class.rows == ranked(runs.filter(run => class_key(run) == class.id))
  }

  by_class(runs).map(class => ClassTable {
    id: class.id,
    name: class_name(class.first()),
    rows: ranked(class.runs),
  })
}

// The standings of the class that has these runs.
fn ranked(runs: [Run]) -> List<Standing> {
  // Every paddler stands once, with all of their runs, and on the best of them.
  claim every run in runs {
    any row in result { row.paddler.id == name_key(run) }
  }

  claim every below in 0..result.size {
    every above in 0..below { result[above].paddler.id != result[below].paddler.id }
  }

  claim every row in result {
    row.paddler.runs == runs.filter(run => name_key(run) == row.paddler.id)
      and row.best == best_of(row.paddler.runs)
      and (row.place is none) == (row.best.total() is none)
  }

  // Whoever has the lower best total has the better place, and is listed higher.
  claim every row in result {
    every other in result { is_placed_fairly(row, other) }
  }

  claim every below in 0..result.size {
    every above in 0..below { not beats(result[below].best, result[above].best) }
  }

  // A place is one more than the number of paddlers whose totals outrank these.
  claim every row in result {
    row.place == place_among(by_name(runs).map(it => totals_of(it)), totals_of(row.paddler))
  }

  paddlers = by_name(runs)
  field = paddlers.map(paddler => totals_of(paddler))
  rows = List.filled_by(paddlers.size, i => standing_of(paddlers[i], field[i], field))
  prove every i, row in rows {
    every j, other in rows { is_placed_fairly(row, other) }
  } by {
    a_lower_total_places_better(field, i, j)
  }

  rows.sorted_by(row => (row.place is none, row.place else 0, row.paddler.first().boat))
}

spec fn is_placed_fairly(row: Standing, other: Standing) -> Bool {
  if beats(row.best, other.best) {
    row.place is some(place) and (other.place is none or place < (other.place else 0))
  } else {
    true
  }
}

// The totals of a paddler's finished runs, with the lowest first.
type Totals = List<Int>

fn totals_of(paddler: Group) -> Totals {
  claim result.is_sorted() and is_permutation(result, paddler.runs.filter_map(run => run.total()))
  claim result.first() == best_of(paddler.runs).total()

  paddler.runs.filter_map(run => run.total()).sorted()
}

fn outranks(ours: [Int], theirs: [Int]) -> Bool {
  // The first totals that differ decide, and having a further one beats having none.
  claim result == any i in 0..ours.size { is_decided_at(ours, theirs, i) }

  for i, total in ours {
    prove is_decided_at(ours, theirs, i) == (i == theirs.size or total < theirs[i])

    if i == theirs.size { return true }
    if total != theirs[i] { return total < theirs[i] }
  }

  false
}

spec fn is_decided_at(ours: [Int], theirs: [Int], i: Int) -> Bool {
  opaque
  0 <= i < ours.size
    and i <= theirs.size
    and (every same in 0..i { ours[same] == theirs[same] })
    and (i == theirs.size or ours[i] < theirs[i])
}

// `field` has the totals of everyone in the class.
fn standing_of(paddler: Group, totals: Totals, field: [Totals]) -> Standing {
  claim identical(result.paddler, paddler) and result.best == best_of(paddler.runs)
  claim result.place == place_among(field, totals)

  best = best_of(paddler.runs)
  lowest = totals.first()
    else return Standing { paddler, best, place: none, behind: none, is_parted: false }
  winning = field.filter_map(other => other.first()).min() else panic("this paddler finished")
  Standing {
    paddler,
    best,
    place: 1 + field.count(other => outranks(other, totals)),
    behind: lowest - winning,
    is_parted: field.any(other => other.first() == lowest and other != totals),
  }
}

spec fn place_among(field: [Totals], totals: [Int]) -> Int? {
  if totals.is_empty() { none } else { 1 + field.count(other => outranks(other, totals)) }
}

proof fn a_lower_total_places_better(field: [Totals], quicker: Int, slower: Int) {
  require 0 <= quicker < field.size and 0 <= slower < field.size
  claim if field[quicker].first() is some(low)
      and field[slower].first() is some(high)
      and low < high {
    (place_among(field, field[quicker]) else 0) < (place_among(field, field[slower]) else 0)
  }
}
