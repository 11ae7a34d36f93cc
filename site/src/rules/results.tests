import ./fixtures { entered, timed }

fn order(runs: [Run]) -> List<(Int, Int?)> { placings(runs).map(it => (it.run.boat, it.place)) }

test "a penalty drops the quickest run behind a clean one, by a hundredth" {
  expect order([timed(1, "10+2 20"), timed(2, "11 21.99")]) == [(2, 1), (1, 2)]
}

test "a tie shares its place, and a run with no finish time comes last with none" {
  runs = [timed(1, "5 ?"), timed(2, "10 23"), timed(3, "10+2 20.1"), timed(4, "? 22.1")]
  expect order(runs) == [(3, 1), (4, 1), (2, 3), (1, none)]
}

expect order([]).is_empty()

test "the closest contest needn't be for first place, and needs two finishers" {
  runs = [timed(1, "10+2 28.05"), timed(2, "10 20"), timed(3, "10 ?"), timed(4, "10 30")]
  expect closest_contest(runs) == Contest { ahead: 4, behind: 1, margin: 5 }
  expect closest_contest(runs[1..3]) is none
}

test "of two contests that are equally close, the closest is the one that's higher up" {
  runs = [timed(1, "10 41"), timed(2, "10 40"), timed(3, "10 21"), timed(4, "10 20")]
  expect closest_contest(runs) == Contest { ahead: 4, behind: 3, margin: 100 }
}

test "the closest contest is between different names, even if one name has two classes" {
  runs = entered(["Ana/K1/9 20", "ANA/C1/9 20.1", "Ben/K1/9 25", "Cleo/K1/9 ?"])
  expect closest_contest(runs) == Contest { ahead: 2, behind: 3, margin: 490 }

  // Cleo didn't finish, so without Ben there's just one name.
  expect closest_contest(runs.filter(run => run.name != "Ben"))
    == Contest { ahead: 1, behind: 2, margin: 10, is_one_name: true }
}
