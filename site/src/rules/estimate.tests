import ./fixtures { race_of }

// The last run's sections, in hundredths, with ~ for an estimate.
fn last_sections(runs: [Str], untimed: [Int] = []) -> Text {
  section_times(race_of(runs, untimed: untimed))[runs.size - 1]
    .map(found => found.map(it => "{if it.is_estimate { "~" } else { "" }}{it.time}") else "-")
    .join(" ")
}

test "an unfinished run is estimated up to its last split, and no further" {
  expect last_sections(["10 30 40 50", "?+2 33 ?+50 ?"]) == "~1300 ~2200 - -"
  expect last_sections(["10 30 40 50", "? ? ? ?"]) == "- - - -"
}

test "a gate that nobody has a time at is estimated at an even pace" {
  expect last_sections(["? ? 10"]) == "~333 ~333 ~334"
}

test "an untimed gate has no estimate, and its penalty goes to its section" {
  race = race_of(["? 20 30", "?+2 ? 36"], untimed: [1])
  expect timeline_of(race.runs[1], race, pace_of(race))
    == [Figure { time: 0 }, none, Figure { time: 2600, is_estimate: true }, Figure { time: 3800 }]
}

test "splits that are a hundredth apart leave sections of no time between them" {
  expect last_sections(["10 ? ? 10.01"]) == "1000 ~0 ~0 ~1"
}

test "the longest course is estimated, with the slowest time and the largest penalties" {
  times = section_times(race_of(["?+3599.99 ".repeat(30) + "3599.99"]))[0]
  expect times.sum(it => it?.time else panic("it finished")) == 31 * 359_999
}
