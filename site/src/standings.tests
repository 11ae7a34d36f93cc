import test_tabs { css, open_tab }
import ./helpers { column, open_sheet, standings }
import ./rules/fixtures { three_classes }

with test_tabs

test "each class ranks its paddlers on their best runs, while all nine boats race" {
  tab = open_sheet(three_classes)
  expect standings(tab) == [
    "K1",
    "1st Ben Tie parted by other runs 50.00 (best) 52.50 0.00",
    "2nd Ana Tie parted by other runs 50.00 (best) 98.00 0.00",
    "3rd Cleo 53.00 (best) 53.10 +3.00",
    "C1",
    "1st Ana 58.00 (best) 0.00",
    "– Dev No finish (best) –",
    "No class",
    "1st Eli 55.00 (best) 0.00",
  ]
  expect tab.count(css(".helmet")) == 9 and column(tab, "results", 1).starts_with("1st, 1st, 3rd")
  expect column(tab, "results", 2).starts_with("1 Ana, 2 Ben")
  expect tab.has_text(css(".summary"), "Everyone's best sections add up to 45.50")
  expect tab.texts(css("mark.paint-5")) == ["18.50"] and tab.texts(css("mark.paint-6")) == ["27.00"]
}

test "a second run beats having none, and with one each equals share their place" {
  tab = open_sheet(three_classes)
  tab.click("Delete Ben, boat 7")
  expect standings(tab)[1..3] == [
    "1st Ana Tie parted by other runs 50.00 (best) 98.00 0.00",
    "2nd Ben Tie parted by other runs 50.00 (best) 0.00",
  ]
  tab.click("Delete ana, boat 6")
  expect standings(tab)[1..4] == [
    "1st Ana 50.00 (best) 0.00",
    "1st Ben 50.00 (best) 0.00",
    "3rd Cleo 53.00 (best) 53.10 +3.00",
  ]
}

test "a row adds another run for its paddler, whose class outlasts a reload" {
  set_time_limit(120s)
  tab = open_sheet(three_classes)
  tab.click("Add a run for Dev in C1")
  expect tab.value("Paddler's name") == "Dev" and tab.value("Class") == "C1"
  typed = [("Class", " c1 "), ("Time at gate 2", "25.00"), ("Time at the finish", "57.00")]
  for (field, text) in typed { tab.type(field, text) }
  tab.reload()
  for (field, text) in typed { expect tab.value(field) == text }
  tab.click("Save run")
  expect standings(tab)[4..7]
    == ["C1", "1st Dev No finish 57.00 (best) 0.00", "2nd Ana 58.00 (best) +1.00"]
  expect tab.texts(css(".standings h3")) == ["K1", "C1", "No class"]

  for name in ["Inês", "INÊS", "Ines"] {
    tab.click("Add a run for Dev in C1")
    tab.type("Paddler's name", name)
    tab.click("Save run")
  }

  expect standings(tab)[7..10]
    == ["– Inês No finish (best) No finish –", "– Ines No finish (best) –", "No class"]
}

test "the sample has no standings until a run has a class, or a paddler has two" {
  tab = open_tab("/")
  expect tab.count(css(".standings")) == 0
  tab.click("Edit Tom, boat 1")
  tab.type(each("Class", "Paddler's name"), "maya")
  tab.click("Save run")
  expect tab.count(css(".standings")) == 1
}

test "the last of a large class is on its second page" {
  rows = List.filled_by(26, i => "P{i},K1,,{20 + i}\n")
  tab = open_sheet("Paddler,Class,Penalty 1,Finish\n{rows.join("")}")
  tab.click(css(".standings [aria-label='Next page']"))
  expect standings(tab) == ["K1", "26th P25 45.00 (best) +25.00"]
}
