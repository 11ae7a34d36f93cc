import ./fixtures { race_of }
import ./results { standings }

test "the ghost launches first, and then each run with its own total and place" {
  boats = launch(race_of(["9+2 20", "10 21", "12 ?"]))
  expect boats.map(boat => (boat.crew, boat.total, boat.place)) == [
    (:ghost, 2100, none), (:paddler(1), 2200, 2), (:paddler(2), 2100, 1), (:paddler(3), none, none),
  ]
}

expect launch(Race("Empty", 3)).is_empty()

test "of two runs with no finish time, the results and the water both put the further one first" {
  race = race_of(["10 ? ?", "10 20 ?", "10 20 30"])
  expect running_order(launch(race), 3000) == [:ghost, :paddler(3), :paddler(2), :paddler(1)]
  expect standings(race.runs).map(it => it.run.boat) == [3, 2, 1]
}
