import test_tabs { css, open_tab, wait }
import ./helpers { column, open_race, open_sheet }
import ./rules/fixtures { race_of, timed }

with test_tabs

test "a first visit shows the sample's course" {
  tab = open_tab("/")
  expect tab.texts(css(".board")).join(" ") == "Start 1 2 3 4 5 6 7 8 9 10 11 12 Finish"
}

test "the results are by time plus penalties" {
  tab = open_tab("/")
  expect column(tab, "results", 1) == "1st, 2nd, 3rd, 4th, 5th, 6th"
  expect column(tab, "results", 2) == "3 Maya, 1 Tom, 2 Inês, 4 Kofi, 5 Freya, 6 Jun"
  expect column(tab, "results", 3) == "96.42, 94.46, 93.80, 98.15, 102.63, 97.08"
  expect column(tab, "results", 4) == "Clean, +2, +4, +2, Clean, +50"
  expect column(tab, "results", 5) == "96.42, 96.46, 97.80, 100.15, 102.63, 147.08"
  expect column(tab, "results", 6) == "0.00, +0.04, +1.38, +3.73, +6.21, +50.66"
}

test "sorting the results by raw time leaves everyone their place" {
  tab = open_tab("/")
  tab.click("Time")
  expect column(tab, "results", 1) == "3rd, 2nd, 1st, 6th, 4th, 5th"
}

test "the ghost's table has everyone's sections, and marks the ones that it takes" {
  tab = open_tab("/")
  expect tab.is_visible(
    "Everyone's best sections add up to 88.97, which is 7.45 s quicker than the winner."
  )
  expect column(tab, "sections", 2)
    == "5.73, 6.62, 8.42, 6.02, 6.44, 8.67, 5.73, 6.38, 8.24, 6.17, 7.66, 7.03, 5.86"
  expect column(tab, "sections", 7)
    == "6.64, 6.62, 8.92, 6.74, 7.22, 9.21, about ≈6.75, about ≈7.90, 8.65, 6.80, (2 s) 10.15, 7.93, 6.62"
  expect tab.texts(css("mark.paint-1")) == ["8.42", "6.17", "7.03", "5.86"]
  expect tab.count(css("mark")) == 13
}

const readme_sheet = """
  Paddler,Gate 1,Penalty 1,Gate 2,Penalty 2,Finish
  Ana,20.00,,41.00,,60.00
  Ben,19.00,2,38.50,,59.00
  Cleo,21.00,,,,59.50
  """

test "the sheet in README.md gives the results and the ghost that are shown there" {
  tab = open_sheet(readme_sheet)
  expect tab.texts(css(".results tbody tr")) == [
    "1st 3 Cleo 59.50 Clean 59.50 0.00",
    "2nd 1 Ana 60.00 Clean 60.00 +0.50",
    "3rd 2 Ben 59.00 +2 61.00 +1.50",
  ]
  expect tab.texts(css(".sections tbody tr")) == [
    "To gate 1 20.00 1 Ana 20.00 (2 s) 21.00 21.00",
    "To gate 2 19.50 2 Ben 21.00 19.50 about ≈19.48",
    "To the finish 19.00 1 Ana 19.00 20.50 about ≈19.02",
  ]
  expect tab.has_text(css(".summary"), "58.50, which is 1.00 s quicker than the winner.")
}

test "the longest course shows all of its sections" {
  tab = open_race(race_of(["? ".repeat(29) + "90 97.5"]))
  expect tab.count(css(".sections tbody tr")) == 31 and tab.texts(css("mark")) == ["7.50"]
}

test "the last of a large field is on the results' second page" {
  var race = race_of(["10 20"])
  for boat in 2..=26 { race.put(timed(boat, "10 {20 + boat}")) }

  tab = open_race(race)
  tab.click("Next page")
  expect column(tab, "results", 1).ends_with("26th")
}

test "the page fits a phone, and brings the chart into view" {
  set_time_limit(120s)
  tab = open_tab("/")
  tab.resize(390, 800)
  tab.click("Closest contest: 0.04 s")
  wait(2s)
  expect not tab.overflows_horizontally(css("html"))
  expect tab.attribute(css(".stage"), "viewBox") == "0.0 0.0 600.0 840.0"
  expect tab.bounding_box(css(".stage")).y >= 0.0
}

test "nothing that's done at random breaks the page" {
  set_time_limit(5m)
  tab = open_tab("/")
  tab.set_frame_rate(4)
  tab.run_random_steps(150)
}
