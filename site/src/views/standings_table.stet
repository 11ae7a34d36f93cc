// Each class's standings.
import fields
import icons { Icon }
import extra/data_table { column }
import ../rules/hundredths { show, show_signed }
import ../rules/standings { ClassTable, Standing }
import ../state/shown
import ./run_editor
import ./words { ordinal }

data Row { paddler: Text, position: Size }
Row is fields.Fields

pub view Standings() {
  live classes = standings.tables(shown.race.runs)

  // With no classes and one run each, they would only repeat the results.
  if shown.race.has_classes() or @classes.sum(class => class.rows.size) < shown.race.runs.size {
    <section class="sheet standings">
      <hgroup>
        <h2>"Standings"</h2>
        <p>"By class, on each paddler's best run, which is marked."</p>
      </hgroup>
      for class in @classes { <Class standings={class}/> }
    </section>
  }
}

view Class(standings: ClassTable) {
  live rows = List.filled_by(standings.rows.size, position => Row {
    paddler: standings.rows[position].paddler.id,
    position,
  })

  live columns = [
    column("place", "Place", numeric: true, has_data: false),
    column("name", "Paddler", has_data: false),
    column("runs", "Runs", has_data: false),
    column("behind", "Behind", numeric: true, has_data: false),
    data_table.actions_column("Another run", width: 48),
  ]
  live table = data_table.table(@rows, row => row.paddler, @columns)

  <h3>{standings.name}</h3>
  <data_table.Table table={@table} label="Standings in {standings.name}" cards={false}>
    view cell(row, field) {
      <Cell standing={standings.rows[row.position]} class_name={standings.name} field={field}/>
    }
  </data_table.Table>
  if @table.page_count > 1 { <data_table.Footer table={@table}/> }
}

view Cell(standing: Standing, class_name: Str, field: Str) {
  first = standing.paddler.first()

  match field {
    "place" => "{standing.place.map(ordinal) else "–"}"
    "name" => <span class="name">
      <strong>{first.name}</strong>
      if standing.is_parted { <small class="muted">" Tie parted by other runs"</small> }
    </span>
    "runs" => <Totals standing={standing}/>
    "behind" => "{standing.behind.map(show_signed) else "–"}"
    else => <button
      class="ghost icon small"
      aria-label="Add a run for {first.name} in {class_name}"
      data-tip="Add another run"
      on.click={run_editor.add_run(name: first.name, class: first.class)}
    >
      <Icon name={icons.plus}/>
    </button>
  }
}

view Totals(standing: Standing) {
  <ul class="totals">
    for run in standing.paddler.runs key run.boat {
      total = run.total().map(show) else "No finish"
      if run.boat == standing.best.boat {
        <li class="best">{total}<span class="sr-only">" (best)"</span></li>
      } else {
        <li>{total}</li>
      }
    }
  </ul>
}
