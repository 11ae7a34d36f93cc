// The boats in their running order, beside the river.
import icons { Icon }
import ../rules/fleet { Boat, running_order }
import ../rules/ghost { Ghost }
import ../rules/hundredths { show }
import ../rules/race { Race }
import ../rules/voyage { position_at }
import ../state/playback
import ../state/selection
import ../state/water
import ./paint { Bib, paint_of }
import ./words { best_sections, end_of, mark_name, ordinal }

pub view Lineup() {
  live order = running_order(water.boats, playback.clock)

  <aside class="panel">
    <h2>"On the water"</h2>
    <p class="hint muted" role="status">
      match selection.picked {
        [] if water.boats.is_empty() => "Each run that you add gets a boat here."
        [] => "Pick two boats to bend the river into a chart of their contest."
        [only] => "Now pick a rival for {only.name}."
        [first, ..] => "Pick another boat to try against {first.name}."
      }
    </p>
    // The rows slide to their ranks, but keep their order in the markup so as not to lose the
    // focus.
    <div class="scroller">
      <ul style.--rows={water.boats.size}>
        for boat in water.boats {
          <li class="entrant {paint_of(boat.crew)}" style.--rank={@order.find(boat.crew) else 0}>
            <Entrant boat={boat}/>
          </li>
        }
      </ul>
    </div>
    if selection.closest is some(contest) {
      <button on.click={selection.pick_closest()}>
        <Icon name={icons.swords}/>"Closest contest: {show(contest.margin)} s"
      </button>
    }
  </aside>
}

view Entrant(boat: Boat) {
  live label = match boat.crew {
    :ghost => "Compare the ghost"
    :paddler(number) => "Compare {boat.name}, boat {number}"
  }

  <button
    class="plain tile"
    aria-label={@label}
    aria-pressed={selection.is_picked(boat.crew)}
    on.click={selection.toggle(boat.crew)}
  >
    <Bib crew={boat.crew}/>
    <span class="who">
      <strong>
        {boat.name}
        if boat.crew is :ghost and water.chosen_name is some(name) { " of {name}" }
      </strong>
      <small class="doing">{doing(boat, playback.clock, water.chosen, water.ideal)}</small>
    </span>
    if boat.is_home(playback.clock) and boat.total is some(total) {
      <span class="total">{show(total)}</span>
    }
  </button>
}

fn doing(boat: Boat, clock: Int, race: Race, ideal: Ghost) -> Text {
  gates = race.gates
  match position_at(boat.legs, clock) {
    :paddling(_, _) if clock == 0 and boat.crew is :ghost => best_sections(water.chosen_name)
    :paddling(_, _) if clock == 0 => "At the start"
    :paddling(leg, _) if boat.crew is :ghost and ideal.stitch_over(leg) is some(stitch) => {
      "As {race.runs[stitch.supplier].name}, to {mark_name(leg, gates)}"
    }
    :paddling(leg, _) => "To {mark_name(leg, gates)}"
    :in_eddy(leg, _) => "In the eddy at {mark_name(leg, gates)}"
    :at_rest => match (boat.crew, boat.place) {
      (:ghost, _) if ideal.gap() is some(gap) => "No section to {end_of(gap, gates)}"
      (:ghost, _) => "The ideal run"
      (_, some(place)) => "Finished {ordinal(place)}"
      else => "No finish time"
    }
  }
}
