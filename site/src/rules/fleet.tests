import ./fixtures { Effort, paddled, race_of }
import ./results { placings }

fn launch_all(race: Race) -> List<Boat> { launch(race, race) }

test "the ghost launches first, and then each run with its own total and place" {
  boats = launch_all(race_of(["9+2 20", "10 21", "12 ?"]))
  expect boats.map(boat => (boat.crew, boat.total, boat.place)) == [
    (:ghost, 2100, none), (:paddler(1), 2200, 2), (:paddler(2), 2100, 1), (:paddler(3), none, none),
  ]
}

expect launch_all(Race("Empty", 3)).is_empty()

test "of two runs with no finish time, the results and the water both put the further one first" {
  race = race_of(["10 ? ?", "10 20 ?", "10 20 30"])
  expect running_order(launch_all(race), 3000) == [:ghost, :paddler(3), :paddler(2), :paddler(1)]
  expect placings(race.runs).map(it => it.run.boat) == [3, 2, 1]
}

test "a boat moves evenly down a leg, and gets no further while it spins" {
  boat = launch_all(race_of(["10+2 30"]))[1]
  expect [0, 250, 1000, 1200, 2200, 3200, 9000].map(clock => boat.progress(clock))
    == [0.0, 0.25, 1.0, 1.0, 1.5, 2.0, 2.0]
}

test "a boat is overtaken in its eddy, and can take the lead back" {
  boats = launch_all(race_of(["9+2 17", "10 20"]))
  expect [500, 1000, 1001, 1499, 1501].map(clock => running_order(boats[1..], clock)[0])
    == [1, 1, 2, 2, 1].map(boat => Crew.paddler(boat))
}

test "at every moment, the paddlers who are home head the list as they head the results" (
  field: [[Effort; 3]; 4],
) {
  // With so few hundredths to choose from, most of these races have ties.
  var race = Race("Generated", 2)
  for i, efforts in field {
    race.put(paddled(i + 1, efforts.map(it => Effort {
      ..it,
      took: it.took % 3,
      penalty: it.penalty % 3,
    })))
  }

  boats = launch_all(race)
  listed = placings(race.runs).map(it => Crew.paddler(it.run.boat))
  for clock in 0..=replay_end(boats) {
    home = race.runs.count(run => run.total() is some(total) and total <= clock)
    on_water = running_order(boats, clock).filter(crew => crew is not :ghost)
    expect boats[1..].count(boat => boat.is_home(clock)) == home
    expect on_water[..home] == listed[..home]
    if clock == replay_end(boats) { expect on_water == listed }
  }
}
