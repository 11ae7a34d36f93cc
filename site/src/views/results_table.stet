// The finishing order.
import fields
import extra/data_table { column }
import ../rules/hundredths { show, show_short, show_signed }
import ../rules/results { Standing }
import ../state/club
import ./paint { Bib }
import ./words { ordinal }

data Row {
  boat: Int,
  place: Int?,
  name: Text,
  time: Int?,
  penalties: Int,
  total: Int?,
  behind: Int?,
}

Row is fields.Fields

fn rows_for(standings: [Standing]) -> List<Row> {
  best = standings.first()?.run.total() else 0
  standings.map(it => Row {
    boat: it.run.boat,
    place: it.place,
    name: it.run.name,
    time: it.run.time(),
    penalties: it.run.penalties(),
    total: it.run.total(),
    behind: it.run.total().map(total => total - best),
  })
}

pub view Results() {
  live rows = rows_for(results.standings(club.race.runs))
  live columns = [
    column("place", "Place"),
    column("name", "Paddler", cell_class: "card-top"),
    column("time", "Time"),
    column("penalties", "Penalties"),
    column("total", "Total"),
    column("behind", "Behind"),
  ]
  live table = data_table.table(@rows, row => "{row.boat}", @columns)

  <section class="sheet results">
    <header>
      <hgroup>
        <h2>"Results"</h2>
        <p>"Time plus penalties, in seconds."</p>
      </hgroup>
    </header>
    <data_table.Table table={@table} label="Results" empty="No runs have been timed yet.">
      view cell(row, field) { <Cell row={row} field={field}/> }
    </data_table.Table>
    if @table.page_count > 1 { <data_table.Footer table={@table}/> }
  </section>
}

view Cell(row: Row, field: Str) {
  match field {
    "place" => "{row.place.map(ordinal) else "–"}"
    "name" => <span class="paddler"><Bib crew={:paddler(row.boat)}/>" {row.name}"</span>
    "time" => "{row.time.map(show) else "No finish time"}"
    "penalties" if row.penalties == 0 => <span class="muted">"Clean"</span>
    "penalties" => <span class="penalty">"+{show_short(row.penalties)}"</span>
    "total" => <strong>{row.total.map(show) else "–"}</strong>
    else => "{row.behind.map(show_signed) else "–"}"
  }
}
