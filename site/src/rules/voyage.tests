import ./fixtures { Effort, paddled, race_of, timed }

test "a boat spins for exactly its penalty, and is home at its total" {
  legs = legs_of(timed(1, "10+2 20"), [1, 1])
  expect position_at(legs, 999) == :paddling(0, 999)
  expect position_at(legs, 1000) == :in_eddy(0, 0)
  expect position_at(legs, 1199) == :in_eddy(0, 199)
  expect position_at(legs, 1200) == :paddling(1, 0)
  expect position_at(legs, 2199) == :paddling(1, 999)
  expect position_at(legs, 2200) == :at_rest
}

test "a boat keeps the field's pace past a missing split, and still serves its penalty there" {
  race = race_of(["?+2 40", "5+50 20"])
  expect pace_of(race) == [500, 1500]
  expect legs_of(race.runs[0], pace_of(race))
    == [Leg { paddling: 1000, eddy: 200 }, Leg { paddling: 3000, eddy: 0 }]
}

test "the field's pace is its middle time, which one slow run doesn't drag" {
  expect pace_of(race_of(["90 ? 99", "4 ? 20", "5 ? 20"])) == [500, 600, 600]
}

test "a section's usual time is shared among its legs" {
  expect pace_of(race_of(["?+2 ? 30 30.01 ? 30.02"], untimed: [1, 2, 5]))
    == [1000, 1000, 1000, 1, 1, 1]
}

test "a run with no finish time stops at its last split" {
  expect legs_of(timed(1, "? 10 ? ?"), [1, 1, 1, 1]).map(leg => leg.paddling) == [500, 500]
  expect legs_of(timed(1, "? ?"), [1, 1]).is_empty()
}

test "the ghost serves a penalty that comes with its section, and stops where nobody was timed" {
  race = race_of(["7+2 ? 30 40", "10 ? 30 40"])
  expect ghost_legs(race, pace_of(race)) == [Leg { paddling: 700, eddy: 200 }]
}

test "the longest course can be replayed, with the slowest times and the largest penalties" {
  race = race_of(["?+3599.99 ".repeat(30) + "3599.99", "3599.98 " + "? ".repeat(29) + "3599.99"])
  expect duration(legs_of(race.runs[0], pace_of(race))) == 31 * 359_999
}

test "any race can be replayed" (field: List<[Effort; 5]>) {
  var race = Race("Generated", 4)
  for boat, efforts in field { race.put(paddled(boat + 1, efforts)) }

  for run in race.runs {
    expect (legs_of(run, pace_of(race)).size == 5) == (run.total() is not none)
  }

  ghost = Ghost.of(race)
  expect (ghost_legs(race, pace_of(race)).size == 5) == (ghost.total() is not none)
}

test "whichever gates are timed, the ghost serves its suppliers' penalties and is home at its total" (
  field: [[Effort; 6]; 3],
  is_timed: [Bool; 5],
) {
  var race = Race.timed_where("Generated", 5, gate => is_timed[gate - 1])
  for i, efforts in field {
    // The last run has every split, so that the ghost gets home.
    race.put(paddled(i + 1, List.filled_by(6, at => Effort {
      ..efforts[at],
      is_caught: race.is_timed(at + 1) and (i == 2 or efforts[at].is_caught),
    })))
  }

  ghost = Ghost.of(race)
  legs = ghost_legs(race, pace_of(race))
  expect legs.size == 6 and duration(legs) == ghost.total()
  for at in 0..5 {
    stitch =
      ghost.stitches[is_timed[..at].count(it => it)] else panic("the last run has every split")
    expect legs[at].eddy == field[stitch.supplier][at].penalty
  }
}
