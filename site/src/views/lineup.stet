// The boats in their running order, beside the river.
import ../rules/fleet { Boat, running_order }
import ../rules/hundredths { show }
import ../rules/voyage { position_at }
import ../state/club
import ../state/playback
import ./paint { Bib, paint_of }
import ./words { mark_name, ordinal }

pub view Lineup() {
  live order = running_order(club.boats, playback.clock)

  <aside class="panel">
    <h2>"On the water"</h2>
    // The rows slide to their ranks, but keep their order in the markup so as not to lose the
    // focus.
    <div class="scroller">
      <ul style.--rows={club.boats.size}>
        for boat in club.boats {
          <li class="entrant {paint_of(boat.crew)}" style.--rank={@order.find(boat.crew) else 0}>
            <Entrant boat={boat}/>
          </li>
        }
      </ul>
    </div>
  </aside>
}

view Entrant(boat: Boat) {
  <div class="tile">
    <Bib crew={boat.crew}/>
    <span class="who">
      <strong>{boat.name}</strong>
      <small class="doing">{doing(boat, playback.clock, club.race.gates)}</small>
    </span>
    if boat.is_home(playback.clock) and boat.total is some(total) {
      <span class="total">{show(total)}</span>
    }
  </div>
}

fn doing(boat: Boat, clock: Int, gates: Int) -> Text {
  match position_at(boat.legs, clock) {
    :paddling(_, _) if clock == 0 => "At the start"
    :paddling(section, _) => "To {mark_name(section, gates)}"
    :in_eddy(section, _) => "In the eddy at {mark_name(section, gates)}"
    :at_rest => match (boat.crew, boat.place, boat.total) {
      (:ghost, _, some(_)) => "The ideal run"
      (:ghost, _, none) => "No section to {mark_name(boat.legs.size, gates)}"
      (_, some(place), _) => "Finished {ordinal(place)}"
      else => "No finish time"
    }
  }
}
