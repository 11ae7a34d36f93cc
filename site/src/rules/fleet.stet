// All the boats that launch together: one for each run, and the ghost.
import ./duel { Checkpoints }
import ./ghost { Ghost }
import ./race { Race }
import ./results { place_of }
import ./run { Run }
import ./voyage { Leg, Weight, ghost_legs, legs_of, pace_of, position_at, time_taken }

pub type Crew = ghost | paddler(boat: Int)

pub data Boat {
  key crew: Crew,
  name: Text,
  legs: List<Leg>,
  checkpoints: Checkpoints,
  total: Int?,
  place: Int? = none,
}

// The ghost comes first. It stays ashore until there's a run to make it from.
pub fn launch(race: Race) -> List<Boat> {
  claim result.size == if race.runs.is_empty() { 0 } else { race.runs.size + 1 }
  claim if result.first() is some(boat) {
    ideal = Ghost.of(race)
    boat.crew is :ghost
      and boat.legs == ghost_legs(ideal, race.runs)
      and boat.checkpoints == ideal.checkpoints()
      and boat.total == ideal.total()
      and boat.place is none
  }

  // Each run has a boat, which carries that run's times and nobody else's.
  claim every i, run in race.runs {
    boat = result[i + 1]
    boat.crew == :paddler(run.boat)
      and boat.name == run.name
      and boat.legs == legs_of(run, pace_of(race))
      and boat.checkpoints == run.checkpoints()
      and boat.total == run.total()
      and boat.place == place_of(run, race.runs)
  }

  // The chart never disagrees with the race that's watched.
  claim every boat in result { keeps_to_checkpoints(boat) }

  if race.runs.is_empty() { return [] }
  pace = pace_of(race)
  [ghost_boat(Ghost.of(race), race.runs)] + race.runs.map(run => boat_for(run, race.runs, pace))
}

// The boat leaves each gate at just the time that the chart has for it there.
spec fn keeps_to_checkpoints(boat: Boat) -> Bool {
  every gate, checkpoint in boat.checkpoints {
    if checkpoint is some(time) {
      gate <= boat.legs.size and time_taken(boat.legs[..gate]) == time
    }
  }
}

fn ghost_boat(ghost: Ghost, runs: [Run]) -> Boat {
  claim keeps_to_checkpoints(result)

  Boat {
    crew: :ghost,
    name: "Ghost",
    legs: ghost_legs(ghost, runs),
    checkpoints: ghost.checkpoints(),
    total: ghost.total(),
  }
}

fn boat_for(run: Run, runs: [Run], pace: [Weight]) -> Boat {
  claim keeps_to_checkpoints(result)

  Boat {
    crew: :paddler(run.boat),
    name: run.name,
    legs: legs_of(run, pace),
    checkpoints: run.checkpoints(),
    total: run.total(),
    place: place_of(run, runs),
  }
}

// How many sections the boat has behind it, with a fraction for the one that it's in.
pub fn Boat.progress(self, clock: Int) -> F64 {
  match position_at(@legs, clock) {
    :paddling(section, elapsed) => F64(section) + F64(elapsed) / F64(@legs[section].paddling)
    :in_eddy(section, _) => F64(section + 1)
    :at_rest => F64(@legs.size)
  }
}

pub fn Boat.is_home(self, clock: Int) -> Bool { @total is some(total) and total <= clock }

// The boats by how far they've got, and those that are home by when they got there.
pub fn running_order(boats: [Boat], clock: Int) -> List<Crew> {
  in_order = boats.sorted_by(boat => (-boat.progress(clock), min(boat.total else clock, clock)))
  in_order.map(boat => boat.crew)
}
