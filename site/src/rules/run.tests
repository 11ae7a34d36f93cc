import ./fixtures { timed }

fn took(run: Run, from: Size, to: Size) -> Int? { run.section_time(Section { from, to }) }

test "a total has every penalty, even at a gate whose split was missed" {
  expect timed(1, "10+2 ?+50 30.07").total() == 8207
  expect timed(1, "10 20 ?").total() is none
}

test "a section has the penalty of the gate that ends it" {
  run = timed(1, "10+2 21.5 30")
  expect (took(run, 0, 1), took(run, 1, 2), took(run, 2, 3)) == (1200, 1150, 850)
}

test "a long section has the penalties after its first gate, up to and including its last" {
  expect took(timed(1, "10+1 ?+2 ?+50 30+4 ?+8 40"), 1, 4) == 7600
}

test "a missing split leaves the sections on both sides of it without a time" {
  run = timed(1, "10 ? 30 41")
  expect took(run, 0, 1) == 1000 and took(run, 3, 4) == 1100
  expect took(run, 1, 2) is none and took(run, 2, 3) is none
}

test "splits have to rise, even across a missing one" {
  expect is_in_order([Mark { split: 1 }, Mark {}, Mark { split: 2 }])
  expect not is_in_order([Mark { split: 2 }, Mark {}, Mark { split: 2 }])
  expect not is_in_order([Mark { split: 0 }])
}

test "a checkpoint has the penalties so far, even one at a gate whose split was missed" {
  expect timed(1, "10+2 ?+50 30+2 40").checkpoints() == [0, 1200, none, 8400, 9400]
}
