import ./fixtures { race_of, timed }

test "a run replaces the one with its number, in the same place" {
  var race = race_of(["10 20", "11 21"])
  race.put(timed(1, "9 19"), replacing: timed(1, "10 20"))
  expect race.runs.map(run => run.total()) == [1900, 2100]
}

test "a run from a course with other gates is refused" {
  var race = race_of(["10 20"])
  expect race.put(timed(2, "10 20 30")) fails WrongCourse {}
}

test "a deleted run goes back in its place, and nobody is given its number meanwhile" {
  var race = race_of(["10 20", "11 21"])
  deleted = race.remove(2) else panic("there's a boat 2")
  race.put(timed(race.next_boat, "12 22"))
  race.put(deleted)
  expect race.runs.map(run => run.total()) == [2000, 2100, 2200]
}

test "gates can be added above the finish, but only blank ones taken away" {
  var race = race_of(["10 ?+2 30"])
  race.set_course("Longer", 4)
  expect race.runs == [timed(1, "10 ?+2 ? ? 30")]
  expect race.set_course("Too short", 1) fails run.GateInUse { gate: 2, .. }
  race.set_course("As it was", 2)
  expect race.runs == [timed(1, "10 ?+2 30")]
}

test "a gate can't be untimed while a run has a time there, or be given one while it's untimed" {
  var race = race_of(["? ? 30", "10 ?+2 30"], untimed: [2])
  expect race.set_timed(1, false) fails GateHasTime { gate: 1, name: "Boat 2" }
  expect race.put(timed(3, "10 20 30")) fails GateUntimed { gate: 2 }
  race.set_timed(2, true)
  race.put(timed(3, "10 20 30"))
}

test "an untimed gate that's taken away and added again is timed" {
  var race = race_of(["? ? 30"], untimed: [1, 2])
  race.set_course("Shorter", 1)
  race.set_course("Longer", 3)
  expect [1, 2, 3].map(gate => race.is_timed(gate)) == [false, true, true]
}

test "a saved race isn't read if its finish, or a gate that has a time, is untimed" {
  saved = json.encode(race_of(["10 ? ?"], untimed: [2]))
  gate = each(0..=4)
  expect (json.try_decode<Race>(saved.replace("[2]", "[{gate}]")) is none) == (gate != 2)
}
