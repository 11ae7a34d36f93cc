// The finishing order.
import fields
import icons { Icon }
import extra/data_table { column }
import widgets/toasts
import ../rules/hundredths { show, show_short, show_signed }
import ../rules/race { GateUntimed, RunChanged }
import ../rules/results { Placing }
import ../rules/run { GateInUse, Run }
import ../state/club
import ../state/race_ids { RaceId }
import ../state/shown
import ../state/water
import ./paint { Bib }
import ./run_editor
import ./words { ordinal }

data Row {
  boat: Int,
  place: Int?,
  name: Text,
  time: Int?,
  penalties: Int,
  total: Int?,
  behind: Int?,
}

Row is fields.Fields

fn rows_for(placings: [Placing]) -> List<Row> {
  best = placings.first()?.run.total() else 0
  placings.map(it => Row {
    boat: it.run.boat,
    place: it.place,
    name: it.run.name,
    time: it.run.time(),
    penalties: it.run.penalties(),
    total: it.run.total(),
    behind: it.run.total().map(total => total - best),
  })
}

pub view Results() {
  live rows = rows_for(results.placings(water.race.runs))
  live columns = [
    column("place", "Place"),
    column("name", "Paddler"),
    column("time", "Time"),
    column("penalties", "Penalties"),
    column("total", "Total"),
    column("behind", "Behind"),
    data_table.actions_column("Changes", width: 96),
  ]
  live table = data_table.table(@rows, row => "{row.boat}", @columns)

  <section class="sheet results">
    <hgroup>
      <h2>"Results"</h2>
      <p>
        "Time plus penalties, in seconds."
        if @rows.size < shown.race.runs.size { " These are just the runs on the water." }
      </p>
    </hgroup>
    <data_table.Table
      table={@table}
      label="Results"
      cards={false}
      empty="No runs have been timed yet."
    >
      view cell(row, field) { <Cell row={row} field={field}/> }
    </data_table.Table>
    if @table.page_count > 1 { <data_table.Footer table={@table}/> }
  </section>
}

view Cell(row: Row, field: Str) {
  match field {
    "place" => "{row.place.map(ordinal) else "–"}"
    "name" => <span class="paddler"><Bib crew={:paddler(row.boat)}/>" {row.name}"</span>
    "time" => "{row.time.map(show) else "No finish time"}"
    "penalties" if row.penalties == 0 => <span class="muted">"Clean"</span>
    "penalties" => <span class="penalty">"+{show_short(row.penalties)}"</span>
    "total" => <strong>{row.total.map(show) else "–"}</strong>
    "behind" => "{row.behind.map(show_signed) else "–"}"
    else => <Changes boat={row.boat} name={row.name}/>
  }
}

view Changes(boat: Int, name: Str) {
  <button
    class="ghost icon small"
    aria-label="Edit {name}, boat {boat}"
    data-tip="Edit"
    on.click={run_editor.edit_run(boat)}
  >
    <Icon name={icons.pencil}/>
  </button>
  <button
    class="ghost icon small"
    aria-label="Delete {name}, boat {boat}"
    data-tip="Delete"
    on.click={delete_run(shown.id, boat)}
  >
    <Icon name={icons.trash_2}/>
  </button>
}

action delete_run(race_id: RaceId, boat: Int) {
  overlap if running

  {
    run = club.remove_run(race_id, boat) else return
    if await toasts.show_with_button("Deleted {run.name}'s run.", "Undo") {
      await restore(race_id, run)
    }
  } catch e {
    match e {
      RunChanged(changed) =>
        toasts.show("{changed.now.name}'s run is already back, since another tab saved it.")
      else => toasts.show("That run's race has since been deleted.", kind: :error)
    }
  }
}

// This has the only copy of the run, so it holds on to it for as long as it's wanted.
fn restore(race_id: RaceId, run: Run) {
  loop {
    advice = try_restoring(race_id, run) else return
    if not await toasts.show_with_button(advice, "Undo", kind: :warning, duration: 0s) { return }
  }
}

// Says what the run is waiting for, if it doesn't fit the course.
fn try_restoring(race_id: RaceId, run: Run) -> Text? {
  {
    club.restore_run(race_id, run) catch GateInUse(used) {
      return "{run.name}'s run needs gate {used.gate}. Put that back, and then undo."
    }
  } catch GateUntimed(it) {
    return "{run.name}'s run has a time at gate {it.gate}. Make that timed, and then undo."
  }

  none
}
