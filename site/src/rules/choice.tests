import ./fixtures { three_classes }
import ./fleet { launch }
import ./sheet

fn chosen(who: Who) -> Race { runs_of(who, sheet.from_csv("Club night", three_classes)) }
fn boats(race: Race) -> List<Int> { race.runs.map(run => run.boat) }

test "a paddler is a name within a class" {
  expect boats(chosen(:class("k1"))) == [1, 2, 3, 6, 7, 8]
  expect boats(chosen(:paddler("k1", "ana"))) == [1, 6]
  expect boats(chosen(:paddler("c1", "ben"))).is_empty()
}

test "every paddler has one best run, even with no finish" {
  expect boats(best_runs(chosen(:everyone))) == [1, 2, 3, 4, 5, 9]
}

test "the ghost is made of runs that stay ashore, and those take no place" {
  k1 = chosen(:class("k1"))
  expect launch(best_runs(k1), k1).map(boat => (boat.crew, boat.total, boat.place)) == [
    (:ghost, 4650, none), (:paddler(1), 5000, 1), (:paddler(2), 5000, 1), (:paddler(3), 5300, 3),
  ]
}
