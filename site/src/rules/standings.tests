import ./fixtures { entered }

// Each row's place, name and best boat, with a * if it was parted from an equal.
fn rows(runs: [Text]) -> Text {
  shown = tables(entered(runs))[0].rows.map(row => {
    mark = if row.is_parted { "*" } else { "" }
    "{row.place else 0} {row.paddler.first().name} #{row.best.boat}{mark}"
  })

  shown.join(", ")
}

test "a paddler stands on their lowest total, which is the first entered of equals" {
  expect rows(["A//9+50 19", "B//9 21", "a//9+2 20", "A//9 22", "C/C1/9 10"]) == "1 B #2, 2 A #3"
}

test "equals are parted by their next lowest totals, in whatever order those were entered" {
  runs = ["A//9 41", "A//9 30", "A//9 20", "B//9 20", "B//9 40", "B//9 30", "C//9 21"]
  expect rows(runs.map(it => Text(it))) == "1 B #4*, 2 A #3*, 3 C #7"
}

test "a further finished run beats none, and an unfinished one counts for nothing" {
  expect rows(["A//9 20", "B//9 20", "B//9+50 99"]) == "1 B #2*, 2 A #1*"
  expect rows(["A//9 20", "B//9 20", "B//9 ?", "C//9 21"]) == "1 A #1, 1 B #2, 3 C #4"
}

test "those who share a place are listed by their first runs" {
  expect rows(["A//9 30", "B//9 20", "B//9 30", "A//9 20"]) == "1 A #4, 1 B #2"
}

test "those with no finish come last in the order entered, on the run that got furthest" {
  expect rows(["A//? ?", "B//? ?", "B//9 ?", "B//8 ?", "C//9 20"]) == "1 C #5, 0 A #1, 0 B #3"
}

test "the gap is to the winner of the paddler's own class" {
  found = tables(entered(["A/K1/9 23", "A/C1/9 10", "B/k1/9+2 20", "C/K1/9 ?"]))
  expect found.map(it => it.name) == ["K1", "C1"]
  expect found[0].rows.map(row => row.behind) == [0, 100, none]
}

expect tables([]).is_empty()
