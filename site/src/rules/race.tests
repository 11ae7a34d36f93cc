import ./fixtures { race_of, timed }

test "a run replaces the one with its number, in the same place" {
  var race = race_of(["10 20", "11 21"])
  race.put(timed(1, "9 19"), replacing: timed(1, "10 20"))
  expect race.runs.map(run => run.total()) == [1900, 2100]
}

test "a run from a course with other gates is refused" {
  var race = race_of(["10 20"])
  expect race.put(timed(2, "10 20 30")) fails WrongCourse {}
}

test "a deleted run goes back in its place, and nobody is given its number meanwhile" {
  var race = race_of(["10 20", "11 21"])
  deleted = race.remove(2) else panic("there's a boat 2")
  race.put(timed(race.next_boat, "12 22"))
  race.put(deleted)
  expect race.runs.map(run => run.total()) == [2000, 2100, 2200]
}

test "gates can be added above the finish, but only blank ones taken away" {
  var race = race_of(["10 ?+2 30"])
  race.set_course("Longer", 4)
  expect race.runs == [timed(1, "10 ?+2 ? ? 30")]
  expect race.set_course("Too short", 1) fails run.GateInUse { gate: 2, .. }
  race.set_course("As it was", 2)
  expect race.runs == [timed(1, "10 ?+2 30")]
}
