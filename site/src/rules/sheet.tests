import ./fixtures { Effort, few_splits, paddled, race_of, three_classes }
import ./run { Run }
import ./sample

const header = "Paddler,Gate 1,Penalty 1,Finish\r\n"

expect to_csv(race_of(["?+2 20.5"])) == header + "Boat 1,,2,20.50\r\n"

test "a race comes back from its sheet and from its link" (field: List<[Effort; 3]>) {
  var race = Race("Tête-à-tête", 2)
  for i, efforts in field {
    marks = paddled(1, efforts).marks
    race.put(Run(i + 1, [`Inês "Ace", K1`, "=1+1", "a;b;c;d;e;f;g"][i % 3], marks))
  }

  expect from_csv(race.title, to_csv(race)) == race
  expect from_link(to_link(race)) == race
}

test "an untimed gate has just a penalty's column" {
  race = from_csv("Club night", few_splits)
  expect race.gates == 4 and race.untimed == Set.of([1, 3, 4])
  expect race.runs.map(run => run.total()) == [5200, 5000, 4900, 5150]
  expect to_csv(race).lines() == few_splits.lines()
}

test "a sheet keeps each run's class as it was spelled" {
  race = from_csv("Club night", three_classes)
  expect race.runs.map(run => run.class).join(",") == "K1,K1,K1,C1,C1,k1,K1,K1,"
  expect to_csv(race).lines() == three_classes.lines()
}

test "a Class column that's all blank isn't written again" {
  race = from_csv("", "Paddler, CLASS ,Gate 1,Penalty 1,Finish\nAna, \u{a0},,,20")
  expect to_csv(race) == header + "Ana,,,20.00\r\n"
}

test "a link keeps which gates are timed" (is_timed: [Bool; 3], efforts: [Effort; 4]) {
  var race = Race("Generated", 3)
  race.put(Run(1, "a;b;c;d;e;f;g", paddled(1, efforts).marks))
  for mark, choice in is_timed { race.set_timed(mark + 1, choice or efforts[mark].is_caught) }

  expect from_link(to_link(race)) == race
}

test "a sheet may have semicolons, decimal commas and empty rows" {
  race = from_csv("", "\u{feff}paddler;gate 1;penalty 1;finish\nAna;9,5;2;20,25\n;;;\n")
  expect race.runs.map(run => run.total()) == [2225]
}

fn refusal(text: Str) -> Text {
  _ = from_csv("", text) catch e { return e.why }
  "accepted"
}

test "a sheet that can't be trusted is refused, with the reason" {
  expect refusal("").starts_with("The columns must be")
  expect refusal("Paddler,Gate 1,Gate 2,Finish\n").starts_with("The columns must be")
  expect refusal("Paddler,Penalty 1,Gate 1,Finish\n").starts_with("The columns must be")
  expect refusal("Paddler,Penalty 1,Penalty 3,Finish\n").starts_with("The columns must be")
  expect refusal("Paddler,Penalty 1,Class,Finish\n").starts_with("The columns must be")
  expect refusal(header + "Ana,9,20") == "The row for Ana doesn't have one cell for each column."
  expect refusal(header + "Ana,9,,20\nBo,9,,8").starts_with("Run 2, Finish: Times count from")
}

test "a link that's cut short never gives other times" {
  race = race_of(["10+2 20.55", "11 21.66"])
  link = to_link(race)
  for size in 0..link.size {
    if from_link(link.first_bytes(size)) is some(found) { expect found.runs == race.runs }
  }
}

test "any name, class and title come back from a link" (
  name: Text,
  title: Text,
  awkward: List<u8>,
) {
  signs = ["'", `"`, ",", ";", "\t", "\n", "|", "=", "+", "-", "@", " ", "1", "a"]
  typed = awkward.map(it => signs[it % signs.size]).join("") + name
  var race = Race(title, 1)
  race.put(Draft { ..Draft.blank(2), name: if typed.is_blank() { "Ana" } else { typed } }.to_run(1))
  expect from_link(to_link(race)) == race
  race.put(Draft { ..Draft.blank(2), name: "Ben", class: typed }.to_run(2))
  expect from_link(to_link(race)) == race
}

test "a sheet with a slip in it is refused, or gives a race that reads back" (
  place: u16,
  sign: u8,
) {
  slips = ["", ",", ";", `"`, "\n", "\t", ":", ".", "+", "-", "0", "9", "99999999999999999999"]
  good = to_csv(sample.race()).replace("ê", "e")
  at = Int(place) % good.size
  damaged = "{good[..at]}{slips[sign % slips.size]}{good[at + 1..]}"
  race = from_csv("Damaged", damaged) catch e {
    expect not e.why.is_blank()
    return
  }

  expect from_csv("Damaged", to_csv(race)) == race
}
