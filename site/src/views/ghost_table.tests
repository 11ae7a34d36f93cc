import ../rules/fixtures { race_of }

fn summary_of(runs: [Str]) -> Text { summary(Ghost.of(race_of(runs)), race_of(runs)) }

test "the summary explains a ghost that doesn't win" {
  expect summary_of(["10+2 20"]).ends_with("22.00, which is level with the winner.")
  expect summary_of(["? 18.5", "10 20"]).contains("20.00, which is 1.50 s slower than the winner")
  expect summary_of(["10 ? 30"]).ends_with("both splits for the section to gate 2.")
}
