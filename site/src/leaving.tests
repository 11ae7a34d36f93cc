// Reloading or closing the tab loses whatever hasn't been saved, so the browser has to ask first.
import test_tabs { BrowserTab, open_tab }

with test_tabs

fn asks_before_reload(tab: BrowserTab) -> Bool {
  tab.reload()
  tab.browser_messages().has("Leave site?")
}

test "a reload asks before it loses a run that's half typed" {
  tab = open_tab("/")
  tab.click("Add a run")
  tab.paste("Time at gate 1", "5.92\n12.96\n21.38")
  expect asks_before_reload(tab)
}

type Work = untouched | typed | saved | not_stored

test "the browser asks before leaving just when something would be lost" {
  (steps, field, save) = each(
    ("Add a run", "Paddler's name", "Save run"),
    ("Edit Tom, boat 1", "Penalty at gate 2", "Save run"),
    ("Races/New race…", "Title", "Save race"),
    ("This race/Title and gates…", "Gates", "Save race"),
  )
  work = each(Work.all)
  tab = open_tab("/")
  tab.set_storage_full(work is :not_stored)
  for step in steps.split('/') { tab.click(step) }
  if work is not :untouched { tab.type(field, "20") }
  if work is :saved | :not_stored { tab.click(save) }
  expect asks_before_reload(tab) == (work is :typed | :not_stored)
}
