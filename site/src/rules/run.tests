import ./fixtures { timed }

test "a total has every penalty, even at a gate whose split was missed" {
  expect timed(1, "10+2 ?+50 30.07").total() == 8207
  expect timed(1, "10 20 ?").total() is none
}

test "a section has the penalty of the gate that ends it" {
  run = timed(1, "10+2 21.5 30")
  expect (run.section_time(0), run.section_time(1), run.section_time(2)) == (1200, 1150, 850)
}

test "a missing split leaves the sections on both sides of it untimed" {
  run = timed(1, "10 ? 30 41")
  expect run.section_time(0) == 1000 and run.section_time(3) == 1100
  expect run.section_time(1) is none and run.section_time(2) is none
}

test "splits have to rise, even across a missing one" {
  expect is_in_order([Mark { split: 1 }, Mark {}, Mark { split: 2 }])
  expect not is_in_order([Mark { split: 2 }, Mark {}, Mark { split: 2 }])
  expect not is_in_order([Mark { split: 0 }])
}

test "a checkpoint has the penalties so far, even one at a gate whose split was missed" {
  expect timed(1, "10+2 ?+50 30+2 40").checkpoints() == [0, 1200, none, 8400, 9400]
}
