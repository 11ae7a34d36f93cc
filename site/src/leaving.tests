// Closing the tab loses whatever hasn't been saved, so the browser has to ask first, and it can't
// tell that from a reload. A half-typed run outlasts the reload.
import test_tabs { BrowserTab, css, open_tab }
import ./helpers { column, new_race }

with test_tabs

fn asks_before_reload(tab: BrowserTab) -> Bool {
  tab.reload()
  tab.browser_messages().has("Leave site?")
}

test "a reload asks before it loses a run that's half typed" {
  tab = open_tab("/")
  tab.click("Add a run")
  tab.paste("Time at gate 1", "5.92\n12.96\n21.38")
  expect asks_before_reload(tab)
}

type Work = untouched | typed | saved | not_stored

test "the browser asks before leaving just when something would be lost" {
  (steps, field, save) = each(
    ("Add a run", "Paddler's name", "Save run"),
    ("Edit Tom, boat 1", "Penalty at gate 2", "Save run"),
    ("Races/New race…", "Title", "Save race"),
    ("This race/Title and gates…", "Gates", "Save race"),
  )
  work = each(Work.all)
  tab = open_tab("/")
  tab.set_storage_full(work is :not_stored)
  for step in steps.split('/') { tab.click(step) }
  if work is not :untouched { tab.type(field, "20") }
  if work is :saved | :not_stored { tab.click(save) }
  expect asks_before_reload(tab) == (work is :typed | :not_stored)
}

test "a half-typed run comes back after each reload, until it's saved or cancelled" {
  set_time_limit(120s)
  tab = open_tab("/")
  tab.click(each("Add a run", "Edit Tom, boat 1"))
  typed = [("Paddler's name", "Eli"), ("Time at the finish", "1:3"), ("Penalty at gate 4", "50")]
  for (field, text) in typed {
    tab.type(field, text)
    tab.reload()
  }

  for (field, text) in typed { expect tab.value(field) == text }
  tab.type("Time at the finish", "1:39")
  is_saved = each(true, false)
  for step in (if is_saved { "Save run" } else { "Cancel/Discard" }).split('/') { tab.click(step) }
  tab.reload()
  expect tab.count(css("dialog")) == 0
  expect column(tab, "results", 2).count("Eli") == if is_saved { 1 } else { 0 }
}

test "each tab's run comes back for its own race" {
  set_time_limit(120s)
  (tab, other) = (open_tab("/"), open_tab("/"))
  tab.click("Add a run")
  tab.type("Paddler's name", "Eli")
  new_race(other, "Sprint", 12)
  other.click("Add a run")
  other.type("Paddler's name", "Flo")
  tab.reload()
  expect tab.value("Paddler's name") == "Eli"
  tab.click("Save run")
  other.click("Save run")
  expect tab.is_visible("7 runs · 12 gates") and column(other, "results", 2) == "1 Flo"
}

test "a run that comes back still asks before it replaces another tab's change" {
  set_time_limit(120s)
  (tab, other) = (open_tab("/"), open_tab("/"))
  for it in [tab, other] { it.click("Edit Maya, boat 3") }
  tab.type("Penalty at gate 1", "2")
  other.type("Penalty at gate 2", "50")
  other.click("Save run")
  tab.reload()
  tab.click("Save run")
  expect tab.is_visible("Replace Maya's run?")
}
