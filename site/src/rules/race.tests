import ./fixtures { race_of, timed }

test "a run replaces the one with its number, in the same place" {
  var race = race_of(["10 20", "11 21"])
  race.put(timed(1, "9 19"))
  expect race.runs.map(run => run.total()) == [1900, 2100]
}

test "a run from a course with other gates is refused" {
  var race = race_of(["10 20"])
  expect race.put(timed(2, "10 20 30")) fails WrongCourse {}
}
