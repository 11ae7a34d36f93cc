// The chosen paddlers' section times, and which of them the ghost is made of.
import fields
import icons { Icon }
import extra/data_table { Column, Query, column }
import widgets/toasts
import ../rules/choice { Who }
import ../rules/ghost { Ghost }
import ../rules/hundredths { show, show_short }
import ../rules/race { GateHasTime, Race }
import ../state/club
import ../state/shown
import ../state/water
import ./about { About }
import ./paint { Bib, paint_of }
import ./words { best_sections, end_of, gate_names }

data Row { section: Size }
Row is fields.Fields

// A run's column is named by its position among the runs.
fn columns_for(race: Race) -> List<Column> {
  var columns: List<Column> = [
    column("name", "Section", has_data: false),
    column("ghost", "Ghost", numeric: true, has_data: false),
    column("supplier", "From", has_data: false),
  ]
  for i, run in race.runs {
    columns.push(column("{i}", "{run.boat} {run.name}", numeric: true, has_data: false))
  }

  columns
}

pub view GhostSections() {
  live rows = List.filled_by(water.ideal.sections.size, section => Row { section })
  live columns = columns_for(water.chosen)
  live table =
    data_table.table(@rows, row => "{row.section}", @columns, query: Query { page_size: 50 })

  <section class="sheet sections">
    <hgroup>
      <h2>"The ghost's run"</h2>
      <p class="summary">
        {summary(water.ideal, water.chosen, water.who, whose: water.chosen_name)}
      </p>
    </hgroup>
    <OfferToUntime/>
    <data_table.Table table={@table} label="Section times" cards={false} class="pin-first">
      view cell(row, field) {
        match field.to_int() {
          some(position) => <SectionTime position={position} section={row.section}/>
          none if field == "ghost" => <strong>
            {water.ideal.stitches[row.section].map(it => show(it.time)) else "–"}
          </strong>
          none if field == "supplier" => <Supplier section={row.section}/>
          none => "To {end_of(water.ideal.sections[row.section], shown.race.gates)}"
        }
      }
    </data_table.Table>
    <small class="muted">
      "Each time includes the penalties that are noted beside it. “≈” means “about”: a split was missed at one end of the section, so its time is estimated from the usual pace, and can't supply the ghost. A dash means that a run's splits stop short of there, or that nobody can supply the ghost."
    </small>
  </section>
}

// Nobody can supply a section that ends at one of these gates, so the ghost is stopped.
view OfferToUntime() {
  live gates = shown.race.gates_without_times()

  fn accept() {
    club.set_course(shown.id, none, none, @gates.map(gate => (gate, false))) catch e {
      why = match e {
        GateHasTime(used) => "{used.name} now has a time at gate {used.gate}."
        else => "This race was deleted in another tab."
      }

      toasts.show(why, kind: :error)
    }
  }

  if not @gates.is_empty() {
    <p class="row offer">
      "No run has a time at {gate_names(@gates)}."
      <button class="small" on.click={accept()}>"Make {gate_names(@gates)} untimed"</button>
    </p>
  }
}

view Supplier(section: Size) {
  if water.ideal.stitches[section] is some(stitch) {
    run = water.chosen.runs[stitch.supplier]
    <span class="paddler supplier"><Bib crew={:paddler(run.boat)}/>" {run.name}"</span>
  } else {
    <span class="muted">"–"</span>
  }
}

view SectionTime(position: Size, section: Size) {
  run = water.chosen.runs[position]
  penalty = run.penalties_in(water.ideal.sections[section])

  if penalty > 0 { <small class="penalty">"({show_short(penalty)} s) "</small> }
  match water.section_times[position][section] {
    none => <span class="muted">"–"</span>
    some(figure) if water.ideal.stitches[section]?.supplier == position => {
      <mark class={paint_of(:paddler(run.boat))}>
        <Icon name={icons.ghost}/>{show(figure.time)}
      </mark>
    }
    some(figure) => {
      <About figure={figure}/> "{show(figure.time)}"
    }
  }
}

fn summary(ghost: Ghost, race: Race, who: Who, whose: Str? = none) -> Text {
  ideal = ghost.total() else {
    gap = ghost.gap() else panic("a whole ghost has a total")
    nobody = if whose is some(name) { "no run of {name}" } else { "no run" }
    return "The ghost can't finish, since {nobody} has both splits for the section to {end_of(gap, race.gates)}."
  }

  // Someone supplied the last section, so someone has a finish time.
  best = race.runs.filter_map(run => run.total()).min() else panic("nobody finished")
  rival = if who is :paddler(_, _) { "their best run" } else { "the winner" }
  comparison = if ideal < best {
    "{show(best - ideal)} s quicker than {rival}"
  } else if ideal == best {
    "level with {rival}"
  } else {
    "{show(ideal - best)} s slower than {rival}, whose missing splits keep some sections from it"
  }

  "{best_sections(whose)} add up to {show(ideal)}, which is {comparison}."
}
