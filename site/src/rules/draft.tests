import ./fixtures { Effort, paddled }

fn typed(splits: [Text]) -> Draft {
  Draft { name: " Ana ", marks: splits.map(split => TypedMark { split }) }
}

test "opening a run and saving it changes nothing" (efforts: [Effort; 4]) {
  expect Draft.of(paddled(1, efforts)).to_run(1) == paddled(1, efforts)
}

test "spaces are ignored, and a blank is a missing split" {
  var draft = typed([" 9,5 ", " ", "1:02.03"])
  draft.marks[1].penalty = "+2"
  expect draft.to_run(1)
    == Run(1, "Ana", [Mark { split: 950 }, Mark { penalty: 200 }, Mark { split: 6203 }])
}

test "a mistake names its field" {
  expect Draft.blank(2).to_run(1) fails Mistake { field: :name, .. }
  expect typed(["0", "9"]).to_run(1) fails Mistake { field: :split(0), .. }
  expect typed(["9", "9.123"]).to_run(1) fails Mistake { field: :split(1), .. }
  expect typed(["9", "", "9"]).to_run(1) fails Mistake { field: :split(2), .. }
  var draft = typed(["9", "10"])
  draft.marks[0].penalty = "-2"
  expect draft.to_run(1) fails Mistake { field: :penalty(0), .. }
}

test "the finish can't have a penalty" {
  var draft = typed(["9", "10"])
  draft.marks[1].penalty = "2"
  expect draft.to_run(1) fails Mistake { field: :penalty(1), .. }
}

test "pasted times fill down and keep their gaps, unless there are too many" {
  var draft = typed(["1", "2", "3", "4"])
  cells = pasted_cells(each("5\r\n\r\n7\r\n", "5\t\t7")) else panic("that's a column or a row")
  expect draft.fill_from(1, cells, Set())
  expect not draft.fill_from(3, ["8", "9"], Set())
  expect draft == typed(["1", "5", "", "7"])
}
