import ./fixtures { Effort, paddled, race_of }

fn stitched(runs: [Str]) -> List<(Int, Int)?> {
  Ghost.of(race_of(runs)).stitches.map(stitch => stitch.map(it => (Int(it.supplier), it.time)))
}

test "a penalty can cost the quickest run its section" {
  expect stitched(["9+2 18", "10 20"]) == [(1, 1000), (0, 900)]
  expect Ghost.of(race_of(["9+2 18", "10 20"])).total() == 1900
}

test "a run that's quickest even with its penalty supplies the section, penalty and all" {
  expect stitched(["7+2 18", "10 20"]) == [(0, 900), (1, 1000)]
}

test "a missing split rules out the sections on both sides of it" {
  expect stitched(["? 2 5", "10 20 30"]) == [(1, 1000), (1, 1000), (0, 300)]
}

test "a tie goes to the run that was entered first" {
  expect stitched(["11 30", "10 20", "8+2 18"]) == [(1, 1000), (1, 1000)]
}

test "the ghost has no total if nobody can supply a section" {
  expect stitched(["? 20 30", "10 ? 30"]) == [(1, 1000), none, (0, 1000)]
  expect Ghost.of(race_of(["? 20 30", "10 ? 30"])).total() is none
  expect Ghost.of(Race("Empty", 3)).total() is none
}

test "the ghost's checkpoints add up its sections, and don't start again after a gap" {
  expect Ghost.of(race_of(["7+2 18 ? 40 50"])).checkpoints() == [0, 900, 2000, none, none, none]
}

test "the ghost crosses untimed gates, has no time at them, and counts their penalties" {
  ghost = Ghost.of(race_of(["?+2 19 ? 40", "? 20 ?+2 38"], untimed: [1, 3]))
  expect ghost.checkpoints() == [0, none, 2000, none, 4000]
}

test "the ghost's sections are the least of the efforts whose splits were caught" (
  field: List<[Effort; 4]>,
) {
  var race = Race("Generated", 3)
  for boat, efforts in field { race.put(paddled(boat + 1, efforts)) }

  for section, stitch in Ghost.of(race).stitches {
    seen = field.filter(it => it[section].is_caught and (section == 0 or it[section - 1].is_caught))
    times =
      seen.map(it => Int(it[section].took) + 1 + if section < 3 { it[section].penalty } else { 0 })
    expect stitch?.time == times.min()
  }
}
