// A race as a spreadsheet with a row for each run, and as a link that carries that sheet.
import codec
import csv
import ./draft { Draft, Field }
import ./race { GateCount, Race }

pub data Unreadable { why: Text }

// A column is named by the field of a draft that it holds. An untimed gate has just a penalty.
fn columns(race: Race, has_class: Bool) -> List<Field> {
  var fields: List<Field> = [:name]
  if has_class { fields.push(:class) }
  for mark in 0..race.gates {
    if race.is_timed(mark + 1) { fields.push(:split(mark)) }
    fields.push(:penalty(mark))
  }

  fields + [:split(race.gates)]
}

fn heading(field: Field, race: Race) -> Text {
  match field {
    :name => "Paddler"
    :class => "Class"
    :split(mark) if mark == race.gates => "Finish"
    :split(mark) => "Gate {mark + 1}"
    :penalty(mark) => "Penalty {mark + 1}"
  }
}

pub fn to_csv(race: Race) -> Text {
  fields = columns(race, race.has_classes())
  var out = csv.Writer.for_people(',')
  out.write_row(fields.map(field => heading(field, race)))
  for run in race.runs {
    typed = Draft.of(run)
    out.write_row(fields.map(field => match field {
      :name => typed.name
      :class => typed.class
      :split(mark) => typed.marks[mark].split
      :penalty(mark) => typed.marks[mark].penalty
    }))
  }

  out.take_text()
}

// The boats are numbered in the order of the rows.
pub fn from_csv(title: Str, text: Str) -> Race fails Unreadable {
  rows = csv.rows(text, csv.guess_separator(text)) catch e {
    fail Unreadable { why: "It isn't CSV: {e}." }
  }

  (course, fields) = course_in(rows.first() else [], title) else fail Unreadable {
    why: "The columns must be Paddler, Class if you want one, Gate 1, Penalty 1 and so on for up to 30 gates, and then Finish. An untimed gate has just its Penalty.",
  }

  var race = course
  for row in rows[1..] {
    if row.all(cell => cell.is_blank()) { continue }
    run = draft_in(row, fields, race.legs()).to_run(race.next_boat) catch draft.Mistake(mistake) {
      fail Unreadable {
        why: "Run {race.next_boat}, {heading(mistake.field, race)}: {mistake.advice}",
      }
    }

    race.put(run) catch _ { panic("the draft was made for this course") }
  }

  race
}

// A race with no runs yet, on the course that a sheet's first row describes, and that row's
// columns.
fn course_in(header: [Text], title: Str) -> (Race, List<Field>)? {
  names = header.map(it => it.trim().lower_ascii())
  gates = try GateCount.of(names.count(it => it.starts_with("penalty")))
  race = Race.timed_where(title, gates, gate => names.has("gate {gate}"))
  fields = columns(race, names.has("class"))
  if names != fields.map(field => heading(field, race).lower_ascii()) { return none }
  (race, fields)
}

// A row of the wrong length has probably slipped a column, which would turn splits into penalties.
fn draft_in(row: [Text], fields: [Field], legs: Size) -> Draft {
  if row.size != fields.size {
    fail Unreadable { why: "The row for {row[0]} doesn't have one cell for each column." }
  }

  var typed = Draft.blank(legs)
  for i, field in fields {
    match field {
      :name => typed.name = csv.unescape_formula(row[i])
      :class => typed.class = csv.unescape_formula(row[i])
      :split(mark) => typed.marks[mark].split = row[i]
      :penalty(mark) => typed.marks[mark].penalty = row[i]
    }
  }

  typed
}

// The title comes last, so that a link that's cut short can't be read as a race with other times.
pub fn to_link(race: Race) -> Text {
  "{codec.base64_url(to_csv(race))}.{codec.base64_url(race.title)}"
}

pub fn from_link(text: Str) -> Race? {
  (runs, title) = text.cut('.')
  from_csv(try decoded(try title), try decoded(runs)) catch _ { return none }
}

fn decoded(text: Str) -> Text? {
  bytes = try codec.from_base64_exact(text, codec.base64_url_safe)
  Text(try bytes.utf8())
}
