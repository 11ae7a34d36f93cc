// A race as a spreadsheet with a row for each run, and as a link that carries that sheet.
import codec
import csv
import ./draft { Draft, Entry, Field }
import ./race { GateCount, Race }

pub data Unreadable { why: Text }

fn headings(gates: GateCount) -> List<Text> {
  var names: List<Text> = ["Paddler"]
  for gate in 1..=gates { names.extend(["Gate {gate}", "Penalty {gate}"]) }

  names + ["Finish"]
}

fn column_of(field: Field) -> Int {
  match field {
    :name => 0
    :split(mark) => 2 * mark + 1
    :penalty(mark) => 2 * mark + 2
  }
}

pub fn to_csv(race: Race) -> Text {
  var out = csv.Writer.for_people(',')
  out.write_row(headings(race.gates))
  for run in race.runs {
    out.write_cell(run.name)
    for mark, entry in Draft.of(run).entries {
      out.write_cell(entry.split)
      if mark < race.gates { out.write_cell(entry.penalty) }
    }

    out.end_row()
  }

  out.take_text()
}

// The boats are numbered in the order of the rows.
pub fn from_csv(title: Str, text: Str) -> Race fails Unreadable {
  rows = csv.rows(text, csv.guess_separator(text)) catch e {
    fail Unreadable { why: "It isn't CSV: {e}." }
  }

  gates = gates_in(rows.first() else []) else fail Unreadable {
    why: "The columns must be Paddler, Gate 1, Penalty 1 and so on for up to 30 gates, and then Finish.",
  }

  var race = Race(title, gates)
  for row in rows[1..] {
    if row.all(cell => cell.is_blank()) { continue }
    run = draft_in(row, gates).to_run(race.next_boat) catch draft.Mistake(mistake) {
      fail Unreadable {
        why: "Run {race.next_boat}, {headings(gates)[column_of(mistake.field)]}: {mistake.advice}",
      }
    }

    race.put(run) catch _ { panic("the draft has an entry for each mark") }
  }

  race
}

fn gates_in(header: [Text]) -> GateCount? {
  gates = try GateCount.of(header.size / 2 - 1)
  is_as_expected =
    header.map(it => it.trim().lower_ascii()) == headings(gates).map(it => it.lower_ascii())
  if is_as_expected { gates } else { none }
}

// A row of the wrong length has probably slipped a column, which would turn splits into penalties.
fn draft_in(row: [Text], gates: GateCount) -> Draft {
  if row.size != headings(gates).size {
    fail Unreadable { why: "The row for {row[0]} doesn't have one cell for each column." }
  }

  entries = List.filled_by(gates + 1, mark => Entry {
    split: row[column_of(:split(mark))],
    penalty: if mark < gates { row[column_of(:penalty(mark))] } else { "" },
  })

  Draft { name: csv.unescape_formula(row[0]), entries }
}

// The title comes last, so that a link that's cut short can't be read as a race with other times.
pub fn to_link(race: Race) -> Text {
  "{codec.base64_url(to_csv(race))}.{codec.base64_url(race.title)}"
}

pub fn from_link(text: Str) -> Race? {
  (runs, title) = text.cut('.')
  from_csv(try decoded(try title), try decoded(runs)) catch _ { return none }
}

fn decoded(text: Str) -> Text? {
  bytes = try codec.from_base64_exact(text, codec.base64_url_safe)
  Text(try bytes.utf8())
}
