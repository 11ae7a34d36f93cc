// A run's class, from the form to all that keeps it.
import test_tabs { css, open_tab }
import ./helpers {
  copied_link, downloaded, open_sheet, race_titles, sample_title, set_gates, standings,
}
import ./rules/fixtures { three_classes, two_paces }

with test_tabs

test "Undo, a change of gates, a reload and a link all keep the classes" {
  set_time_limit(120s)
  tab = open_sheet(three_classes)
  for step in ["Delete Dev, boat 5", "Undo"] { tab.click(step) }
  for gates in [3, 2] { set_gates(tab, gates) }
  tab.reload()
  expect downloaded(open_tab(copied_link(tab), browser: "phone")) == three_classes
}

test "the form suggests each of the race's names and classes once" {
  tab = open_sheet(three_classes)
  tab.click("Add a run")
  tab.press("down")
  expect tab.texts(css("[role=option]")) == ["Ana", "Ben", "Cleo", "Dev", "Eli"]
  tab.type("Paddler's name", "cl")
  for key in ["down", "enter", "tab", "down"] { tab.press(key) }
  expect tab.texts(css("[role=option]")) == ["K1", "C1"]
  tab.click(css("[role=option]", text: "C1"))
  tab.press_in("Class", "enter")
  expect tab.is_focused("Time at gate 2")
  tab.click("Save run")
  expect downloaded(tab).ends_with("\nCleo,C1,,,,")
}

test "picking a suggested name ends the advice to give one" {
  tab = open_sheet(three_classes)
  for step in ["Add a run", "Save run"] { tab.click(step) }
  expect tab.texts(css(".advice")) == ["Give the paddler's name."]
  for key in ["down", "enter"] { tab.press(key) }
  expect tab.value("Paddler's name") == "Ana" and tab.count(css(".advice")) == 0
}

test "Enter keeps a new name that's only part of one that's suggested" {
  tab = open_sheet(three_classes)
  tab.click("Edit ana, boat 6")
  tab.type("Paddler's name", "Leo")
  tab.press("enter")
  tab.click("Save run")
  expect downloaded(tab) == three_classes.replace("ana,k1", "Leo,k1")
}

test "Enter in the name goes to a blank class, and Enter there to the first time" {
  tab = open_sheet(two_paces)
  tab.click("Add a run")
  tab.type("Class", each("", " "))
  tab.type("Paddler's name", "Cleo")
  tab.press("enter")
  expect tab.is_focused("Class")
  tab.press("enter")
  expect tab.is_focused("Time at gate 1")
}

test "Enter in the name skips a class that's filled in, and so it does in a race with none" {
  tab = open_sheet(two_paces)
  for step in each(
    ["Add a run for Cleo in C1"].list(),
    ["Races", sample_title, "Add a run"].list(),
  ) {
    tab.click(step)
  }

  tab.press_in("Paddler's name", "enter")
  expect tab.is_focused("Time at gate 1")
}

const one_class: List<Text> = [
  "No class",
  "1st Ben Tie parted by other runs 50.00 (best) 52.50 0.00",
  "2nd Ana Tie parted by other runs 50.00 (best) 58.00 98.00 0.00",
  "3rd Cleo 53.00 (best) 53.10 +3.00",
  "4th Eli 55.00 (best) +5.00",
  "– Dev No finish (best) –",
]

test "a sheet with no Class column is one class, and downloads as it came" {
  var text = Text(three_classes).replace("Eli,", "Eli")
  for cell in [",Class", ",K1", ",k1", ",C1"] { text = text.replace(cell, "") }

  tab = open_sheet(text)
  expect standings(tab) == one_class and downloaded(tab) == text
}

// These are just as the page wrote them before it had classes.
const older_link = "/#race=UGFkZGxlcixQZW5hbHR5IDEsR2F0ZSAyLFBlbmFsdHkgMixGaW5pc2gNCkFuYSwsMjAuMDAsLDUwLjAwDQpCZW4sMiwxOS4wMCwsNDguMDANCkNsZW8sLDIyLjAwLCw1My4wMA0KQW5hLCwyNC4wMCwsNTguMDANCkRldiwsMTguNTAsLA0KYW5hLDUwLDIxLjAwLCw0OC4wMA0KQmVuLCwxOS41MCwsNTIuNTANCkNsZW8sLCwsNTMuMTANCkVsaSwsLCw1NS4wMA0K.Q2x1YiBuaWdodA"

const older_save = [
  `{"entries":[{"id":2,"race":{"title":"Club night","gates":2,"runs":[`,
  `{"boat":1,"name":"Ana","marks":[{"penalty":0},{"split":2000,"penalty":0},{"split":5000,"penalty":0}]},`,
  `{"boat":2,"name":"Ben","marks":[{"penalty":200},{"split":1900,"penalty":0},{"split":4800,"penalty":0}]},`,
  `{"boat":3,"name":"Cleo","marks":[{"penalty":0},{"split":2200,"penalty":0},{"split":5300,"penalty":0}]},`,
  `{"boat":4,"name":"Ana","marks":[{"penalty":0},{"split":2400,"penalty":0},{"split":5800,"penalty":0}]},`,
  `{"boat":5,"name":"Dev","marks":[{"penalty":0},{"split":1850,"penalty":0},{"penalty":0}]},`,
  `{"boat":6,"name":"ana","marks":[{"penalty":5000},{"split":2100,"penalty":0},{"split":4800,"penalty":0}]},`,
  `{"boat":7,"name":"Ben","marks":[{"penalty":0},{"split":1950,"penalty":0},{"split":5250,"penalty":0}]},`,
  `{"boat":8,"name":"Cleo","marks":[{"penalty":0},{"penalty":0},{"split":5310,"penalty":0}]},`,
  `{"boat":9,"name":"Eli","marks":[{"penalty":0},{"penalty":0},{"split":5500,"penalty":0}]}`,
  `],"next_boat":10,"untimed":[1]}}],"last_opened":2,"next_id":3,"unread":[],"taken_in":[]}`,
]
  .map(line => Text(line))
  .join("")

test "a race that was saved or linked before there were classes opens once, with no warning" {
  set_time_limit(120s)
  tab = open_tab("/")
  is_saved = each(true, false)
  if is_saved { tab.store(:unsent, "logbook", older_save, is_heard: false) }
  tab.reload()
  if not is_saved or each(true, false) { tab.visit(older_link) }
  expect race_titles(tab).count(it => it == "Club night") == 1 and tab.count(css(".unread")) == 0
  expect standings(tab) == one_class
  expect downloaded(tab).starts_with("Paddler,Penalty 1,Gate 2,Penalty 2,Finish\nAna,,20.00,,50.00")

  // A tab that still has that page would take a field that it doesn't know for damage.
  tab.click("Delete Eli, boat 9")
  expect tab.stored(:unsent, "logbook")?.contains("class") == false
}
