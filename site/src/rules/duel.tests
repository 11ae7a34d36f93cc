import ./fixtures { race_of }
import ./fleet

fn written(figure: Figure) -> Text { "{if figure.is_estimate { "~" } else { "" }}{figure.time}" }

// Boat 0 is the ghost.
fn compared(runs: [Str], first: Size, second: Size) -> Text {
  boats = fleet.launch(race_of(runs), race_of(runs))
  found = stretches(boats[first].timeline, boats[second].timeline)
  found.map(it => "{it.from}-{it.to}: {written(it.gained)} to {written(it.lead)}").join(", ")
}

test "a penalty is lost in the section whose gate it was given at" {
  expect compared(["9 19+2 28", "10 20 30"], 1, 2)
    == "0-1: 100 to 100, 1-2: -200 to -100, 2-3: 100 to 0"
}

test "a missing split has an estimated lead, with its penalty, and a gain on either side" {
  expect compared(["9 ?+2 28", "10 20 31"], 2, 1)
    == "0-1: -100 to -100, 1-2: ~104 to ~4, 2-3: ~-104 to -100"
}

test "the comparison stops at the last split of whichever boat stops first" {
  expect compared(["9 19 ?", "10 ? 30"], 1, 2) == "0-1: 100 to 100, 1-2: ~250 to ~350"
  expect compared(["9 ?", "? 30"], 1, 2) == "0-1: ~900 to ~900"
  expect compared(["? ?", "? 30"], 1, 2) == ""
}

test "the ghost can be compared, as far as it gets" {
  expect compared(["7+2 20", "10 20"], 0, 2) == "0-1: 100 to 100, 1-2: 0 to 100"
  expect compared(["9 ? 20 30", "10 ? 20 30"], 0, 2) == "0-1: 100 to 100"
}
