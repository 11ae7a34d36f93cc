import ./fixtures { race_of }
import ./results { standings }

test "of two runs with no finish time, the results and the water both put the further one first" {
  race = race_of(["10 ? ?", "10 20 ?", "10 20 30"])
  expect running_order(launch(race), 3000) == [:ghost, :paddler(3), :paddler(2), :paddler(1)]
  expect standings(race.runs).map(it => it.run.boat) == [3, 2, 1]
}
