import ./fixtures { Effort, paddled, race_of }

// The last run's sections, in hundredths, with ~ for an estimate.
fn last_sections(runs: [Str], untimed: [Int] = []) -> Text {
  section_times(race_of(runs, untimed: untimed))[runs.size - 1]
    .map(found => found.map(it => "{if it.is_estimate { "~" } else { "" }}{it.time}") else "-")
    .join(" ")
}

test "an unfinished run is estimated up to its last split, and no further" {
  expect last_sections(["10 30 40 50", "?+2 33 ?+50 ?"]) == "~1300 ~2200 - -"
  expect last_sections(["10 30 40 50", "? ? ? ?"]) == "- - - -"
}

test "a gate that nobody has a time at is estimated at an even pace" {
  expect last_sections(["? ? 10"]) == "~333 ~333 ~334"
}

test "an untimed gate has no estimate, and its penalty goes to its section" {
  race = race_of(["? 20 30", "?+2 ? 36"], untimed: [1])
  expect timeline_of(race.runs[1], race, pace_of(race))
    == [Figure { time: 0 }, none, Figure { time: 2600, is_estimate: true }, Figure { time: 3800 }]
}

test "splits that are a hundredth apart leave sections of no time between them" {
  expect last_sections(["10 ? ? 10.01"]) == "1000 ~0 ~0 ~1"
}

test "the longest course is estimated, with the slowest time and the largest penalties" {
  times = section_times(race_of(["?+3599.99 ".repeat(30) + "3599.99"]))[0]
  expect times.sum(it => it?.time else panic("it finished")) == 31 * 359_999
}

// A plain model, from what happened on the water. Each of these lists has the start first.
fn stopwatch(efforts: [Effort], gates: [Int]) -> List<Int?> {
  List.filled_by(efforts.size + 1, gate => {
    is_caught = gate == 0 or (gates.has(gate) and efforts[gate - 1].is_caught)
    if is_caught { some(efforts[..gate].sum(it => Int(it.took) + 1)) } else { none }
  })
}

fn usual_legs(watches: [List<Int?>], gates: [Int]) -> List<Int> {
  var usual = List<Int>()
  for i in 1..gates.size {
    (from, to) = (gates[i - 1], gates[i])
    times = watches.filter_map(watch => try watch[to] - try watch[from]).sorted()
    usual += List.filled(to - from, times.get(times.size / 2)?.ceil_div(to - from) else 600)
  }

  usual
}

// Gate by gate, the boat takes its leg's share of what's left until its next split.
fn filled_in(watch: [Int?], usual: [Int]) -> List<Int> {
  var times: List<Int> = [0]
  for gate in 1..watch.size {
    next = gate + (watch[gate..].find_where(it => it is not none) else break)
    left = (watch[next] else panic("it was found")) - times[gate - 1]
    times.push(times[gate - 1] + left * usual[gate - 1] / usual[gate - 1..next].sum())
  }

  times
}

test "any race's sections are the model's, and a finisher's add up to its total" (
  field: [[Effort; 6]; 4],
  is_timed: [Bool; 5],
) {
  gates = [0, 1, 2, 3, 4, 5, 6].filter(gate => gate is 0 | 6 or is_timed[gate - 1])
  watches = field.map(efforts => stopwatch(efforts, gates))
  var race = Race.timed_where("Generated", 5, gate => gates.has(gate))
  for i, efforts in field {
    race.put(paddled(i + 1, List.filled_by(6, at => Effort {
      ..efforts[at],
      is_caught: watches[i][at + 1] is not none,
    })))
  }

  for i, found in section_times(race) {
    times = filled_in(watches[i], usual_legs(watches, gates))
    expect found == List.filled_by(gates.size - 1, section => {
      (from, to) = (gates[section], gates[section + 1])
      some(Figure {
        time: try times.get(to)
          - times[from]
          + field[i][from..min(to, 5)].sum(it => Int(it.penalty)),
        is_estimate: watches[i][from] is none or watches[i][to] is none,
      })
    })

    if race.runs[i].total() is some(total) { expect found.sum(it => it?.time else 0) == total }
  }
}
