import ../rules/fixtures { race_of }

fn summary_of(runs: [Str], who: Who = :everyone) -> Text {
  summary(Ghost.of(race_of(runs)), race_of(runs), who)
}

test "the summary explains a ghost that doesn't win" {
  expect summary_of(["10+2 20"]).ends_with("22.00, which is level with the winner.")
  expect summary_of(["? 18.5", "10 20"]).contains("20.00, which is 1.50 s slower than the winner")
  expect summary_of(["10 ? 30"]).ends_with("both splits for the section to gate 2.")
}

test "one paddler's ghost is compared with their best run, whether it's quicker or slower" {
  ana = Who.paddler("k1", "ana")
  expect summary_of(["9 21", "10 20"], who: ana).ends_with("1.00 s quicker than their best run.")
  expect summary_of(["? 18.5", "10 20"], who: ana).contains("1.50 s slower than their best run, ")
}
