import test_tabs { css, open_tab }
import ./helpers { after_kill, begin_run, column, new_race, seek }

with test_tabs

test "a new run is ranked, supplies the ghost, and is still there after a reload" {
  tab = open_tab("/")
  begin_run(tab, "Ana", "1:34.42")
  tab.type("Time at gate 1", "5.5")
  tab.type("Penalty at gate 3", "2")
  expect tab.texts(css("output")) == ["94.42 + 2 = 96.42"]
  tab.click("Save run")
  tab.reload()
  expect column(tab, "results", 1) == "1st, 1st, 3rd, 4th, 5th, 6th, 7th"
  expect column(tab, "results", 2).starts_with("3 Maya, 7 Ana, 1 Tom")
  expect tab.texts(css("mark.paint-7")) == ["5.50"]
  tab.click("Closest contest: 0.00 s")
  expect tab.texts(css(".verdict")) == ["3 Maya and 7 Ana tie on 96.42"]
}

test "a saved run outlasts a killed browser" {
  set_time_limit(120s)
  tab = open_tab("/")
  new_race(tab, "Sprint", 1)
  begin_run(tab, "Ana", "22.22")
  tab.click("Save run")
  expect column(after_kill(tab), "results", 5) == "22.22"
}

test "taking away Tom's penalty turns the chart that's open" {
  tab = open_tab("/")
  tab.click("Closest contest: 0.04 s")
  tab.click("Edit Tom, boat 1")
  expect tab.value("Time at gate 5") == "34.67" and tab.value("Penalty at gate 5") == "2"
  tab.type("Penalty at gate 5", "")
  tab.click("Save run")
  expect tab.texts(css(".verdict")) == ["1 Tom beats 3 Maya by 1.96 s"]
}

test "a time that's out of order is pointed out, and nothing is saved" {
  tab = open_tab("/")
  tab.click("Edit Tom, boat 1")
  tab.type("Time at gate 3", "8.42")
  tab.click("Save run")
  expect tab.texts(css(".advice")) == ["Times count from the start, so this must be after 12.96."]
  expect tab.is_focused("Time at gate 3") and tab.stored(:unsent, "logbook") is none
  tab.type("Time at gate 3", "21")
  expect tab.count(css(".advice")) == 0
}

test "a half-filled form asks before it's thrown away, and doesn't come back" {
  tab = open_tab("/")
  begin_run(tab, "Ana", "99")
  tab.press("escape")
  tab.click("Keep editing")
  expect tab.value("Paddler's name") == "Ana"
  tab.click("Cancel")
  tab.click("Discard")
  tab.click("Add a run")
  expect tab.value("Paddler's name") == ""
  tab.click("Cancel")
  expect tab.count(css("dialog")) == 0
}

test "Enter goes down the gates, and a pasted column fills them" {
  tab = open_tab("/")
  tab.click("Add a run")
  tab.press_in("Time at gate 1", "enter")
  expect tab.is_focused("Time at gate 2")
  tab.paste("Time at gate 11", "80\n\n95.5\n")
  tab.paste("Time at gate 12", "1\n2\n3")
  expect tab.is_visible("Those 3 times would run past the finish.")
  expect ["gate 11", "gate 12", "the finish"].map(it => tab.value("Time at {it}"))
    == ["80", "", "95.5"]
}

test "times that are pasted with their penalties beside them aren't taken for one column" {
  tab = open_tab("/")
  tab.click("Add a run")
  tab.paste("Time at gate 1", "5.92\t\n12.96\t\n21.38\t50\n")
  expect [1, 2, 3, 4, 5, 6].map(gate => tab.value("Time at gate {gate}")).join(",") == ",,,,,"
  expect tab.is_visible("Paste just the column of times, with nothing beside it.")
}

test "a pasted column of penalties doesn't move gate 3's to gate 1" {
  tab = open_tab("/")
  tab.click("Add a run")
  tab.paste("Penalty at gate 1", "\n\n2\n\n")
  expect tab.value("Penalty at gate 1") == ""
  expect tab.is_visible("Enter each penalty by itself, at its own gate.")
}

test "cells that are pasted in any shape each go to their own gate, or else none goes in" {
  (rows, columns) = (each(1..=3), each(1..=2))
  cells = List.filled_by(rows * columns, i => "{i + 1}")
  text = cells.chunks(columns).list().map(row => row.join("\t") + "\r\n").join("")
  tab = open_tab("/")
  tab.click("Add a run")
  for (field, is_taken) in [("Time", rows == 1 or columns == 1), ("Penalty", cells.size == 1)] {
    tab.paste("{field} at gate 1", text)
    for i, cell in cells {
      expect tab.value("{field} at gate {i + 1}").trim() == if is_taken { cell } else { "" }
    }
  }
}

test "a run with no finish time has no place, and stops on the river" {
  tab = open_tab("/")
  tab.click("Edit Maya, boat 3")
  tab.type("Time at the finish", "")
  tab.click("Save run")
  expect column(tab, "results", 1) == "1st, 2nd, 3rd, 4th, 5th, –"
  seek(tab, 12_000)
  expect tab.texts(css(".entrant.paint-3 .doing")) == ["No finish time"]
  tab.click("Compare Maya, boat 3")
  tab.click("Compare Tom, boat 1")
  expect tab.texts(css(".verdict")) == ["3 Maya and 1 Tom, as far as both were timed"]
}

test "deleting a run closes its chart, and can be undone" {
  tab = open_tab("/")
  tab.click("Closest contest: 0.04 s")
  tab.click("Delete Maya, boat 3")
  expect tab.count(css(".verdict")) == 0 and column(tab, "results", 2).starts_with("1 Tom")
  tab.click("Undo")
  expect column(tab, "results", 2).starts_with("3 Maya, 1 Tom")
}
