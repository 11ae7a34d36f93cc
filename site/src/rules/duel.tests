import ./fixtures { race_of }
import ./fleet

// Boat 0 is the ghost.
fn compared(runs: [Str], first: Size, second: Size) -> Text {
  boats = fleet.launch(race_of(runs), race_of(runs))
  found = stretches(boats[first].checkpoints, boats[second].checkpoints)
  found.map(it => "{it.from}-{it.to}: {it.gained} to {it.lead}").join(", ")
}

test "a penalty is lost in the section whose gate it was given at" {
  expect compared(["9 19+2 28", "10 20 30"], 1, 2)
    == "0-1: 100 to 100, 1-2: -200 to -100, 2-3: 100 to 0"
}

test "a missing split joins two sections into one stretch, which keeps their penalties" {
  expect compared(["9 ?+2 28", "10 20 31"], 2, 1) == "0-1: -100 to -100, 1-3: 0 to -100"
}

test "the comparison stops at the last split that both have" {
  expect compared(["9 19 ?", "10 ? 30"], 1, 2) == "0-1: 100 to 100"
  expect compared(["9 ?", "? 30"], 1, 2) == ""
}

test "the ghost can be compared, as far as it gets" {
  expect compared(["7+2 20", "10 20"], 0, 2) == "0-1: 100 to 100, 1-2: 0 to 100"
  expect compared(["9 ? 20 30", "10 ? 20 30"], 0, 2) == "0-1: 100 to 100"
}
