import test_tabs { css, open_tab, wait }
import ./helpers {
  choose_race, column, delete_open_race, new_race, open_race, open_sheet, race_titles, sample_title,
  seek, set_gates, shown_title,
}
import ./rules/fixtures { ana_and_ben, race_of }

with test_tabs

test "a new race starts with an empty river, even from the middle of a replay on a chart" {
  tab = open_tab("/")
  tab.click("Closest contest: 0.04 s")
  seek(tab, 9000)
  tab.click("Resume")
  new_race(tab, "Sprint", 2)
  expect tab.texts(css(".board")) == ["Start", "1", "2", "Finish"]
  expect tab.is_disabled("Launch") and tab.count(css(".kayak")) == 0
  tab.click("Add the first run")
  tab.type("Paddler's name", "Ana")
  tab.paste("Time at gate 1", "5\n10\n15")
  tab.press_in("Time at the finish", "enter")
  expect tab.texts(css(".clock")) == ["0.00"] and tab.count(css(".kayak")) == 2
  expect tab.count(css(".tile[aria-pressed=true]")) == 0
}

test "a race with a blank title is called Untitled race, and Time all undoes Time none" {
  tab = open_tab("/")
  for step in ["Races", "New race…"] { tab.click(step) }
  tab.type("Title", "  ")
  tab.type("Gates", "3")
  for step in ["Time none", "Time all", "Save race"] { tab.click(step) }
  if each(false, true) { tab.reload() }
  expect shown_title(tab) == "Untitled race"
  expect tab.texts(css(".board:not(.untimed)")) == ["Start", "1", "2", "3", "Finish"]
}

test "a gate that's added changes no total, and one that's in use can't be taken away" {
  tab = open_tab("/")
  totals = column(tab, "results", 5)
  set_gates(tab, 13)
  expect tab.is_visible("6 runs · 13 gates") and column(tab, "results", 5) == totals
  seek(tab, 10_000)
  expect tab.texts(css(".paint-ghost .doing")) == ["No section to gate 13"]
  set_gates(tab, 11)
  expect tab.is_visible("Tom has a time or a penalty at gate 12, so it can't be taken away.")
}

test "a race is only deleted once that's confirmed" {
  tab = open_tab("/")
  new_race(tab, "Sprint", 2)
  delete_open_race(tab, answer: "Cancel")
  expect tab.is_visible("Sprint")
  delete_open_race(tab)
  expect tab.is_visible(sample_title) and not tab.is_visible("Sprint")
}

test "Undo puts a run back in its own race, even if another is open by then" {
  tab = open_tab("/")
  tab.click("Delete Maya, boat 3")
  new_race(tab, "Same course", 12)
  tab.click("Undo")
  expect tab.is_visible("0 runs · 12 gates")
  choose_race(tab, sample_title)
  expect tab.is_visible("6 runs · 12 gates")
}

test "Undo says so if the run's race has been deleted, and puts it in no other" {
  tab = open_sheet(ana_and_ben, titles: ["Club"])
  tab.click("Delete Ben, boat 2")
  delete_open_race(tab)
  tab.click("Undo")
  expect tab.is_visible("That run's race has since been deleted.")
  expect race_titles(tab) == [sample_title] and tab.is_visible("6 runs · 12 gates")
}

test "Undo puts a run back on a course that has gained a gate" {
  tab = open_tab("/")
  totals = column(tab, "results", 5)
  tab.click("Delete Maya, boat 3")
  set_gates(tab, 13)
  tab.click("Undo")
  expect tab.is_visible("6 runs · 13 gates") and column(tab, "results", 5) == totals
}

test "Undo keeps a run until the gate that it needs is put back" {
  tab = open_race(race_of(["10 20 30", "10 ? 31"]))
  tab.click("Delete Boat 1, boat 1")
  set_gates(tab, 1)
  tab.click("Undo")
  wait(1m)
  set_gates(tab, 2)
  expect tab.is_visible("Boat 1's run needs gate 2. Put that back, and then undo.")
  tab.click("Undo")
  expect column(tab, "results", 5) == "30.00, 31.00"
}
