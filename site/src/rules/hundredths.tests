test "a time is read in any of the ways that a stopwatch shows it" {
  for text in ["83.45", "83,45", "1:23.45", "01:23,45"] { expect parse(text) == 8345 }
  expect parse("83") == 8300
  expect parse("83.4") == 8340
  expect parse("83.04") == 8304
  expect parse("59:59.99") == 359_999
}

test "anything else is refused" {
  for text in ["", "fast", "-2", "1e2", "8.123", "8.", "8.-1", "1,2.3", "1:5", "1:60", "1:02:03"] {
    expect parse(text) is none
  }

  expect parse("3600") is none
  expect parse("9223372036854775807:00") is none
}

test "a time reads back as it's shown" (time: Hundredths) {
  expect parse(show(time)) == time
  expect parse(show_short(time)) == time
}

test "times are shown to the hundredth" {
  expect show(10_407) == "104.07"
  expect [120, -4, 0].map(show_signed) == ["+1.20", "−0.04", "0.00"]
  expect [5000, 250].map(show_short) == ["50", "2.50"]
}
