// The rules for classes and for who races, against a plain model that uses none of the page's own.
import ./choice { Who, best_runs, runs_of }
import ./fleet { launch }
import ./race { Race }
import ./results { closest_contest }
import ./sheet
import ./standings

// With so few names and times to choose from, second runs and ties are common.
type Few = Int where 0 <= it <= 2
data Row { name: Few, class: Few, is_shouted: Bool, split: Few?, has_touch: Bool, finish: Few? }

fn Row.to_gate(self) -> Int? {
  1000 + 100 * try @split + if @has_touch { 200 } else { 0 }
}

fn Row.from_gate(self) -> Int? { 1000 + 200 * try @finish - 100 * try @split }

fn Row.total(self) -> Int? {
  2000 + 200 * try @finish + if @has_touch { 200 } else { 0 }
}

fn Row.line(self) -> Text {
  who = "{["Ana", "Ben", "Inês"][@name]},{["k1", "", "k1"][@class]}"
  spelled = if @is_shouted { " {who.upper_ascii().replace("ê", "Ê")} " } else { who }
  (split, finish) = (@split.map(it => "{10 + it}"), @finish.map(it => "{20 + 2 * it}"))
  "{spelled},{split else ""},{if @has_touch { 2 } else { 0 }},{finish else ""}\n"
}

fn Row.shares_class(self, other: Row) -> Bool { (@class == 1) == (other.class == 1) }
fn Row.shares_paddler(self, other: Row) -> Bool { @shares_class(other) and @name == other.name }

fn race_from(rows: [Row]) -> Race {
  sheet.from_csv("", "Paddler,Class,Gate 1,Penalty 1,Finish\n" + rows.map(it => it.line()).join(""))
}

fn boats_where(rows: [Row], fits: fn(Row) -> Bool) -> List<Int> {
  List.filled_by(rows.size, i => i + 1).filter(boat => fits(rows[boat - 1]))
}

fn own_boats(rows: [Row], boat: Int) -> List<Int> {
  boats_where(rows, row => row.shares_paddler(rows[boat - 1]))
}

const no_total = 9999

fn best_boat(rows: [Row], boat: Int) -> Int {
  own_boats(rows, boat)
    .sorted_by(own => {
      row = rows[own - 1]
      row.total() else if row.split is none { no_total + 1 } else { no_total }
    })[0]
}

// The paddler's totals from the lowest up, padded so that everyone has as many.
fn score(rows: [Row], boat: Int) -> List<Int> {
  rows
    .map(row => if row.shares_paddler(rows[boat - 1]) {
      row.total() else no_total
    } else {
      no_total
    })
    .sorted()
}

test "any race's standings are the model's" (rows: List<Row>) {
  all = boats_where(rows, _ => true)
  founders = all.filter(boat => boats_where(rows, it => it.shares_class(rows[boat - 1]))[0] == boat)
  tables = standings.tables(race_from(rows).runs)
  expect tables.size == founders.size
  for i, founder in founders {
    paddlers = boats_where(rows, row => row.shares_class(rows[founder - 1]))
      .filter(boat => own_boats(rows, boat)[0] == boat)
      .sorted_by(boat => score(rows, boat))
    scores = paddlers.map(boat => score(rows, boat))
    expect tables[i].rows.size == paddlers.size
    for at, row in tables[i].rows {
      own = scores[at]
      expect row.paddler.runs.map(run => run.boat) == own_boats(rows, paddlers[at])
      expect row.best.boat == best_boat(rows, paddlers[at])
      if own[0] == no_total {
        expect row.place is none and row.behind is none and not row.is_parted
      } else {
        expect row.place == 1 + scores.count(other => other < own)
        expect row.behind == own[0] - scores[0][0]
        expect row.is_parted == scores.any(other => other[0] == own[0] and other != own)
      }
    }
  }
}

test "any choice has the model's boats, ghost and closest contest" (
  rows: List<Row>,
  scope: Few,
  is_best_only: Bool,
) {
  who = [Who.everyone, :class("k1"), :paddler("k1", "inês")][scope]
  theirs =
    boats_where(rows, row => scope == 0 or (row.class != 1 and (scope == 1 or row.name == 2)))
  afloat = theirs.filter(boat => not is_best_only or best_boat(rows, boat) == boat)
  chosen = runs_of(who, race_from(rows))
  racing = if is_best_only { best_runs(chosen) } else { chosen }
  expect racing.runs.map(run => run.boat) == afloat

  sections = [
    theirs.filter_map(boat => rows[boat - 1].to_gate()).min(),
    theirs.filter_map(boat => rows[boat - 1].from_gate()).min(),
  ]
  ideal = if sections is [some(upper), some(lower)] { some(upper + lower) } else { none }
  expect launch(racing, chosen).first()?.total == ideal

  finishers = afloat.map(boat => rows[boat - 1]).filter_map(row => (row.name, try row.total()))
  var margins = List<Int>()
  for i, (name, total) in finishers {
    for (other_name, other_total) in finishers[..i] {
      if name != other_name or finishers.all(it => it.0 == name) {
        margins.push((total - other_total).abs())
      }
    }
  }

  expect closest_contest(racing.runs)?.margin == margins.min()
}
