// All the boats that launch together: one for each run, and the ghost.
import ./estimate { timeline_of }
import ./figure { Timeline, without_estimates }
import ./ghost { Ghost }
import ./race { Race }
import ./results { goes_above, place_of, placings }
import ./run { Run, max_gates }
import ./voyage {
  Leg, Weight, duration, ghost_legs, legs_of, marks_behind, pace_of, position_at, time_taken,
}

pub type Crew = ghost | paddler(boat: Int)

pub data Boat {
  key crew: Crew,
  name: Text,
  legs: List<Leg>,
  timeline: Timeline,
  total: Int?,
  place: Int? = none,
} where legs.size <= max_gates + 1

// The ghost comes first, and stays ashore until there's a run to race. It's made from the runs in
// `chosen`, which may have more than are racing.
pub fn launch(race: Race, chosen: Race) -> List<Boat> {
  require chosen.gates == race.gates
  claim never panics
  claim result.size == if race.runs.is_empty() { 0 } else { race.runs.size + 1 }
  claim if result.first() is some(boat) {
    ideal = Ghost.of(chosen)
    boat.crew is :ghost
      and boat.legs == ghost_legs(chosen, pace_of(chosen))
      and boat.timeline == without_estimates(ideal.checkpoints())
      and boat.total == ideal.total()
      and boat.place is none
  }

  // Each run has a boat, which carries that run's times and nobody else's.
  claim every i, run in race.runs {
    boat = result[i + 1]
    boat.crew == :paddler(run.boat)
      and boat.name == run.name
      and boat.timeline == timeline_of(run, chosen, pace_of(chosen))
      and boat.total == run.total()
      and boat.place == place_of(run, race.runs)
  }

  claim every i, run in race.runs { result[i + 1].legs == legs_of(run, pace_of(chosen)) }

  // A boat gets as far as its run's last split, and if that's the finish it stops at its total.
  claim every i, run in race.runs { result[i + 1].legs.size == run.marks_reached() }
  claim every boat in result {
    if boat.total is some(total) { time_taken(boat.legs) == total }
  }

  // The chart never disagrees with the race that's watched.
  claim every boat in result { keeps_to_checkpoints(boat) }

  if race.runs.is_empty() { return [] }
  pace = pace_of(chosen)
  [ghost_boat(chosen, pace)] + race.runs.map(run => boat_for(run, race.runs, chosen, pace))
}

// The boat leaves each gate at just the time that the chart has for it there.
spec fn keeps_to_checkpoints(boat: Boat) -> Bool {
  every gate, checkpoint in boat.timeline {
    if checkpoint is some(figure) {
      gate <= boat.legs.size and time_taken(boat.legs[..gate]) == figure.time
    }
  }
}

fn ghost_boat(race: Race, pace: [Weight]) -> Boat {
  claim keeps_to_checkpoints(result)

  ghost = Ghost.of(race)
  Boat {
    crew: :ghost,
    name: "Ghost",
    legs: ghost_legs(race, pace),
    timeline: without_estimates(ghost.checkpoints()),
    total: ghost.total(),
  }
}

fn boat_for(run: Run, runs: [Run], chosen: Race, pace: [Weight]) -> Boat {
  claim keeps_to_checkpoints(result)

  Boat {
    crew: :paddler(run.boat),
    name: run.name,
    legs: legs_of(run, pace),
    timeline: timeline_of(run, chosen, pace),
    total: run.total(),
    place: place_of(run, runs),
  }
}

// How many legs the boat has behind it, with a fraction for the one that it's in.
pub fn Boat.progress(self, clock: Int) -> F64 {
  require clock >= 0
  spec position = position_at(@legs, clock)
  spec behind = marks_behind(@legs, position)
  claim F64(behind) <= result < F64(behind + 1)
  claim if position is not :paddling(_, _) { result == F64(behind) }

  match position_at(@legs, clock) {
    :paddling(leg, elapsed) => F64(leg) + F64(elapsed) / F64(@legs[leg].paddling)
    :in_eddy(leg, _) => F64(leg + 1)
    :at_rest => F64(@legs.size)
  }
}

pub fn Boat.is_home(self, clock: Int) -> Bool { @total is some(total) and total <= clock }

// A total appears beside a boat just as it crosses the line, and so never gives the result away.
pub proof fn a_boat_is_home_as_it_stops(race: Race, chosen: Race, boat: Boat, clock: Int) {
  require chosen.gates == race.gates
  require launch(race, chosen).has(boat) and clock >= 0
  claim boat.is_home(clock)
    == (boat.total is not none and position_at(boat.legs, clock) is :at_rest)
}

// The first moment at which every boat has stopped.
pub fn replay_end(boats: [Boat]) -> Int {
  claim result >= 0 and every boat in boats { time_taken(boat.legs) <= result }
  claim result == 0 or any boat in boats { time_taken(boat.legs) == result }

  boats.map(boat => duration(boat.legs)).max() else 0
}

// The boats by how far they've got, and those that are home by when they got there.
pub fn running_order(boats: [Boat], clock: Int) -> List<Crew> {
  require clock >= 0
  claim never panics
  claim is_permutation(result, boats.map(boat => boat.crew))

  // Boats that are level stay in the order that they launched.
  claim every later in 0..boats.size {
    every earlier in 0..later {
      if is_ahead(boats[later], boats[earlier], clock) {
        appears_before(result, boats[later].crew, boats[earlier].crew)
      } else {
        appears_before(result, boats[earlier].crew, boats[later].crew)
      }
    }
  }

  in_order = boats.sorted_by(boat => (-boat.progress(clock), min(boat.total else clock, clock)))
  in_order.map(boat => boat.crew)
}

spec fn is_ahead(boat: Boat, other: Boat, clock: Int) -> Bool {
  require 0 <= clock <= Int.max_value()

  if boat.progress(clock) != other.progress(clock) {
    return boat.progress(clock) > other.progress(clock)
  }

  boat.total is some(total) and total < clock and total < (other.total else clock)
}

// Once every boat has stopped, the paddlers on the water are in the order of the results.
pub proof fn the_replay_ends_as_the_results_do(
  race: Race,
  chosen: Race,
  clock: Int,
  above: Size,
  below: Size,
) {
  require chosen.gates == race.gates and above < below < race.runs.size
  require clock >= replay_end(launch(race, chosen))

  spec upper = placings(race.runs)[above].run
  spec lower = placings(race.runs)[below].run
  claim appears_before(
    running_order(launch(race, chosen), clock),
    :paddler(upper.boat),
    :paddler(lower.boat),
  )

  if race.runs.find(upper) is some(i) and race.runs.find(lower) is some(j) {
    stopped_boats_keep_their_order(
      upper,
      lower,
      launch(race, chosen)[i + 1],
      launch(race, chosen)[j + 1],
      clock,
    )
  }
}

spec fn has_stopped(boat: Boat, run: Run, clock: Int) -> Bool {
  boat.legs.size == run.marks_reached()
    and boat.total == run.total()
    and time_taken(boat.legs) <= clock
    and (boat.total else 0) <= clock
}

proof fn stopped_boats_keep_their_order(
  upper: Run,
  lower: Run,
  ahead: Boat,
  behind: Boat,
  clock: Int,
) {
  require 0 <= clock <= Int.max_value()
    and upper.marks.size == lower.marks.size
    and goes_above(upper, lower)
  require has_stopped(ahead, upper, clock) and has_stopped(behind, lower, clock)
  claim not is_ahead(behind, ahead, clock)
  claim is_ahead(ahead, behind, clock) or upper.boat < lower.boat
}
