// Each class's paddlers, ranked on their best runs.
import ./results { best_of }
import ./roster { Group, by_class, by_name, class_name }
import ./run { Run }

// A paddler with no finish has no place, and isn't any time `behind` the winner. `is_parted` says
// that their other runs broke a tie with someone.
pub data Standing { paddler: Group, best: Run, place: Int?, behind: Int?, is_parted: Bool }

pub data ClassTable { key id: Text, name: Text, rows: List<Standing> }

pub fn tables(runs: [Run]) -> List<ClassTable> {
  by_class(runs).map(class => ClassTable {
    id: class.id,
    name: class_name(class.first()),
    rows: ranked(by_name(class.runs)),
  })
}

fn ranked(paddlers: [Group]) -> List<Standing> {
  field = paddlers.map(paddler => totals_of(paddler))
  rows = paddlers.map(paddler => standing_of(paddler, field))
  rows.sorted_by(row => (row.place is none, row.place else 0, row.paddler.first().boat))
}

// The totals of a paddler's finished runs, with the lowest first.
type Totals = List<Int>

fn totals_of(paddler: Group) -> Totals { paddler.runs.filter_map(run => run.total()).sorted() }

fn outranks(ours: [Int], theirs: [Int]) -> Bool {
  for i, total in ours {
    if i == theirs.size { return true }
    if total != theirs[i] { return total < theirs[i] }
  }

  false
}

// `field` has the totals of everyone in the class.
fn standing_of(paddler: Group, field: [Totals]) -> Standing {
  (best, totals) = (best_of(paddler.runs), totals_of(paddler))
  lowest = totals.first()
    else return Standing { paddler, best, place: none, behind: none, is_parted: false }
  winning = field.filter_map(other => other.first()).min() else panic("this paddler finished")
  Standing {
    paddler,
    best,
    place: 1 + field.count(other => outranks(other, totals)),
    behind: lowest - winning,
    is_parted: field.any(other => other.first() == lowest and other != totals),
  }
}
