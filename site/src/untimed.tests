// A course where every gate is judged, but only some are timed.
import test_tabs { css, open_tab, wait }
import ./helpers {
  column, copied_link, downloaded, ends, open_race, open_sheet, place, seek, set_gates,
  switch_timing,
}
import ./rules/fixtures { few_splits, race_of }
import ./rules/sheet

with test_tabs

test "the ghost takes whole sections, with the penalties at their untimed gates" {
  tab = open_sheet(few_splits)
  expect column(tab, "results", 2) == "3 Cleo, 2 Ben, 4 Dev, 1 Ana"
  expect column(tab, "results", 5) == "49.00, 50.00, 51.50, 52.00"
  expect tab.texts(css(".sections tbody tr")) == [
    "To gate 2 20.50 1 Ana (2 s) 20.50 21.00 about ≈18.87 (4 s) 22.00",
    "To the finish 29.00 2 Ben 31.50 (2 s) 29.00 about ≈30.13 29.50",
  ]
  expect tab.texts(css("mark.paint-1")) == ["20.50"] and tab.texts(css("mark.paint-2")) == ["29.00"]
  expect tab.has_text(
    css(".summary"),
    "49.50, which is 0.50 s slower than the winner, whose missing splits",
  )
}

test "the ghost spins at each gate where its supplier did" {
  tab = open_sheet(few_splits)
  for (time, doing) in [
    (924, "As Ana, to gate 1"), (925, "In the eddy at gate 1"), (1124, "In the eddy at gate 1"),
    (1125, "As Ana, to gate 2"), (2049, "As Ana, to gate 2"), (2050, "As Ben, to gate 3"),
    (2949, "As Ben, to gate 3"), (2950, "In the eddy at gate 3"), (3149, "In the eddy at gate 3"),
    (3150, "As Ben, to gate 4"), (4949, "As Ben, to the finish"), (4950, "The ideal run"),
  ] {
    seek(tab, time)
    expect tab.texts(css(".paint-ghost .doing")) == [doing]
    expect tab.texts(css(".paint-ghost .eddy")).has("+2 s") == doing.contains("eddy")
  }

  // Its thread changes color at gate 2.
  wait(2s)
  gate = place(tab, ":nth-child(2 of .gate)")
  expect ends(tab, ".seam.paint-1").1 == gate and ends(tab, ".seam.paint-2").0 == gate
}

test "the chart has a lead at each timed gate, and is only dotted for a missing split" {
  tab = open_sheet(few_splits)
  tab.click("Compare Ana, boat 1")
  tab.click("Compare Ben, boat 2")
  wait(2s)
  expect tab.texts(css(".lead")) == ["+0.50", "−2.00"]
  expect tab.texts(css(".gain")) == ["+0.50", "−2.50"]
  expect tab.count(css(".trace")) == 2 and tab.count(css(".guess, .note")) == 0
  tab.click("Compare Cleo, boat 3")
  expect tab.count(css(".guess")) == 2 and tab.count(css(".note")) == 1
}

test "a long course with a few timed gates has room for all of their leads" {
  splits = "? ".repeat(6) + "30 " + "? ".repeat(6) + "60 " + "? ".repeat(6)
  untimed = List.filled_by(20, i => i + 1).filter(gate => gate % 7 != 0)
  tab = open_race(race_of([splits + "90", splits + "91"], untimed: untimed))
  expect column(tab, "sections", 1) == "To gate 7, To gate 14, To the finish"
  expect tab.texts(css(".board:not(.untimed)")) == ["Start", "7", "14", "Finish"]
  tab.click("Closest contest: 1.00 s")
  wait(2s)
  expect tab.texts(css(".lead")) == ["0.00", "0.00", "+1.00"]
}

test "pasted times go to the timed gates, and the run outlasts a reload before it's saved" {
  set_time_limit(120s)
  tab = open_sheet(few_splits)
  tab.click("Add a run")
  expect tab.count(css("input[placeholder=time]")) == 2 and tab.count(css("input.penalty")) == 4
  tab.type("Paddler's name", "Eli")
  tab.paste("Time at gate 2", "1\n2\n3")
  expect tab.is_visible("Those 3 times would run past the finish.")
  tab.paste("Time at gate 2", "19.00\n49.25")
  tab.type("Penalty at gate 4", "50")
  if each(false, true) { tab.reload() }
  fields = ["Paddler's name", "Time at gate 2", "Time at the finish", "Penalty at gate 4"]
  expect fields.map(it => tab.value(it)) == ["Eli", "19.00", "49.25", "50"]
  tab.click("Save run")
  tab.reload()
  expect tab.count(css("dialog")) == 0
  expect tab.texts(css(".results tbody tr"))[4..] == ["5th 5 Eli 49.25 +50 99.25 +50.25"]
  expect column(tab, "sections", 8) == "19.00, (50 s) 80.25"
  expect tab.has_text(css(".summary"), "add up to 48.00")
}

test "Enter goes on to the next gate that's timed" {
  tab = open_sheet(few_splits)
  tab.click("Add a run")
  for (from, to) in [
    ("Paddler's name", "gate 2"), ("Time at gate 2", "the finish"),
    ("Penalty at gate 3", "the finish"),
  ] {
    tab.press_in(from, "enter")
    expect tab.is_focused("Time at {to}")
  }
}

test "a gate with a time can't be made untimed, and then nothing else in the form is saved" {
  tab = open_sheet(few_splits)
  saved = tab.stored(:unsent, "logbook") else panic("the sheet was saved")
  for step in ["This race", "Title and gates…", "Gate 1 is timed", "Gate 2 is timed"] {
    tab.click(step)
  }

  tab.type("Title", "Final")
  tab.click("Save race")
  expect tab.is_visible("Ana has a time at gate 2, so it can't be made untimed.")
  expect tab.stored(:unsent, "logbook") == saved
}

test "timing a gate that has no times keeps the results, and stops the ghost before it" {
  tab = open_sheet(few_splits)
  results = tab.texts(css(".results tbody tr"))
  gate = each(3, 4)
  switch_timing(tab, gate)
  expect tab.texts(css(".results tbody tr")) == results
  expect column(tab, "sections", 2) == "20.50, –, –"
  for (time, doing) in [(2049, "As Ana, to gate 2"), (2050, "No section to gate {gate}")] {
    seek(tab, time)
    expect tab.texts(css(".paint-ghost .doing")) == [doing]
  }

  seek(tab, 5200)
  wait(2s)
  expect place(tab, ".ghostly .body") == place(tab, ":nth-child(2 of .gate)")
  expect tab.count(css(".paint-ghost .total")) == 0
}

test "a new race may have no timed gates, and a gate that's added to it is timed" {
  tab = open_tab("/")
  for step in ["Races", "New race…", "Time none"] { tab.click(step) }
  tab.type("Gates", "10")
  tab.click("Save race")
  expect tab.texts(css(".board:not(.untimed)")) == ["Start", "Finish"]
  tab.click("Add the first run")
  tab.type("Paddler's name", "Ana")
  tab.type("Penalty at gate 10", "2")
  tab.type("Time at the finish", "90")
  tab.click("Save run")
  expect tab.texts(css(".sections tbody tr")) == ["To the finish 92.00 1 Ana (2 s) 92.00"]
  set_gates(tab, 11)
  expect tab.texts(css(".board:not(.untimed)")) == ["Start", "11", "Finish"]
}

test "Undo keeps a run until the gate where it has a time is timed again" {
  set_time_limit(120s)
  tab = open_race(race_of(["10 20 30", "10 ? 31"]))
  tab.click("Delete Boat 1, boat 1")
  switch_timing(tab, 2)
  tab.click("Undo")
  wait(1m)
  switch_timing(tab, 2)
  expect tab.is_visible("Boat 1's run has a time at gate 2. Make that timed, and then undo.")
  tab.click("Undo")
  expect column(tab, "sections", 4) == "10.00, 10.00, 10.00"
}

const blank_columns = """
  Paddler,Gate 1,Penalty 1,Gate 2,Penalty 2,Gate 3,Penalty 3,Gate 4,Penalty 4,Finish
  Ana,,2,18.50,,,,,,50.00
  Ben,,,21.00,,,2,,,48.00
  Cleo,,,,,,,,,49.00
  Dev,,2,18.00,2,,,,,47.50
  """

test "one click makes the gates that nobody timed untimed, which a reload, a link and a sheet keep" {
  set_time_limit(120s)
  wanted = open_race(sheet.from_csv("Wanted", few_splits)).texts(css("tbody tr, .summary"))
  tab = open_sheet(blank_columns)
  tab.reload()
  expect tab.texts(css(".results tbody tr")) == wanted[..4]
  expect tab.texts(css(".paint-ghost .doing")) == ["No section to gate 1"]
  tab.click("Make gates 1, 3 and 4 untimed")
  expect tab.texts(css("tbody tr, .summary, .offer")) == wanted
  tab.reload()
  friend = open_tab(copied_link(tab), browser: "phone")
  for it in [tab, friend] { expect it.texts(css("tbody tr, .summary, .offer")) == wanted }
  expect downloaded(tab) == few_splits
}

test "nothing is offered for a stopped ghost if every gate has someone's time" {
  tab = open_race(race_of(["? 20 30", "10 ? 30"]))
  expect tab.has_text(css(".summary"), "can't finish") and tab.count(css(".offer")) == 0
}
