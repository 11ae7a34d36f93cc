// A form, a question or an Undo holds a copy of what was saved, which another tab may change
// meanwhile.
import test_tabs { BrowserTab, css, open_tab }
import ./helpers {
  begin_run, column, delete_open_race, download_unread, new_race, open_race_form, open_saved,
  open_sheet, race_titles, sample_title, set_gates, switch_timing, two_tabs_on,
}
import ./rules/fixtures { few_splits }

with test_tabs

fn mayas_total(tab: BrowserTab) -> Text {
  tab.texts(css(".results tr:has(.paint-3) strong")).join("")
}

test "a form that was left open asks before it replaces another tab's penalty" {
  set_time_limit(120s)
  (tab, other) = (open_tab("/"), open_tab("/"))
  tab.click("Edit Maya, boat 3")
  other.click("Edit Maya, boat 3")
  other.type("Penalty at gate 2", "50")
  other.click("Save run")
  tab.type("Time at the finish", "96.40")
  tab.click("Save run")
  expect mayas_total(other) == "146.42"
  tab.click("Keep editing")
  expect mayas_total(other) == "146.42" and tab.value("Time at the finish") == "96.40"
  tab.click("Save run")
  tab.click("Replace")
  expect mayas_total(other) == "96.40" and tab.count(css("dialog")) == 0
}

test "Undo doesn't replace a run that another tab has saved since" {
  set_time_limit(120s)
  (tab, other) = (open_tab("/"), open_tab("/"))
  other.click("Edit Maya, boat 3")
  tab.click("Delete Maya, boat 3")
  other.type("Penalty at gate 2", "50")
  other.click("Save run")
  tab.click("Undo")
  expect mayas_total(tab) == "146.42"
  expect tab.is_visible("Maya's run is already back, since another tab saved it.")
}

test "a new title keeps the gates that another tab has added" {
  set_time_limit(120s)
  (tab, other) = (open_tab("/"), open_tab("/"))
  open_race_form(tab)
  set_gates(other, 14)
  tab.type("Title", "Final")
  tab.click("Save race")
  expect other.texts(css(".strip")) == ["Final 6 runs · 14 gates"]
}

test "a run that's being typed can still be saved once another tab has added a gate" {
  set_time_limit(120s)
  (tab, other) = (open_tab("/"), open_tab("/"))
  tab.click("Edit Maya, boat 3")
  tab.type("Time at the finish", "96.40")
  set_gates(other, 13)
  tab.click("Save run")
  expect mayas_total(other) == "96.40"
}

test "a form says which of its gates another tab has taken away" {
  set_time_limit(120s)
  (tab, other) = (open_tab("/"), open_tab("/"))
  set_gates(other, 13)
  tab.click("Edit Maya, boat 3")
  tab.type("Penalty at gate 13", "2")
  set_gates(other, 12)
  tab.click("Save run")
  expect tab.has_text(css(".toast"), "Gate 13 was taken away in another tab.")
  set_gates(other, 13)
  tab.click("Save run")
  expect mayas_total(other) == "98.42"
}

test "a form keeps a time at a gate that another tab has made untimed, even through a reload" {
  set_time_limit(120s)
  (tab, other) = (open_tab("/"), open_tab("/"))
  set_gates(other, 13)
  tab.click("Edit Maya, boat 3")
  tab.type("Time at gate 13", "95")
  switch_timing(other, 13)
  tab.reload()
  tab.click("Save run")
  expect tab.has_text(css(".toast"), "Gate 13 was made untimed in another tab.")
  switch_timing(other, 13)
  tab.click("Save run")
  expect other.texts(css("mark.paint-3")).last() == "1.42"
}

test "a choice of timing keeps what another tab chose for other gates" {
  set_time_limit(120s)
  tab = open_sheet(few_splits)
  other = open_tab("/")
  for step in ["This race", "Title and gates…", "Gate 1 is timed", "Gate 4 is timed"] {
    tab.click(step)
  }

  switch_timing(other, 3)
  set_gates(other, 3)
  tab.click("Save race")
  expect other.texts(css(".board:not(.untimed)")) == ["Start", "1", "2", "3", "Finish"]
}

test "two tabs that each add a run at once keep both" {
  (one, other) = (open_tab("/"), open_tab("/"))
  begin_run(one, "Ana", "80")
  begin_run(other, "Bo", "81")
  one.click("Save run")
  other.click("Save run")
  expect column(one, "results", 2).starts_with("7 Ana, 8 Bo")
}

test "each tab's run comes back for its own race" {
  set_time_limit(120s)
  (tab, other) = (open_tab("/"), open_tab("/"))
  tab.click("Add a run")
  tab.type("Paddler's name", "Eli")
  new_race(other, "Sprint", 12)
  other.click("Add a run")
  other.type("Paddler's name", "Flo")
  tab.reload()
  expect tab.value("Paddler's name") == "Eli"
  tab.click("Save run")
  other.click("Save run")
  expect tab.is_visible("7 runs · 12 gates") and column(other, "results", 2) == "1 Flo"
}

test "a run that comes back still asks before it replaces another tab's change" {
  set_time_limit(120s)
  (tab, other) = (open_tab("/"), open_tab("/"))
  for it in [tab, other] { it.click("Edit Maya, boat 3") }
  tab.type("Penalty at gate 1", "2")
  other.type("Penalty at gate 2", "50")
  other.click("Save run")
  tab.reload()
  tab.click("Save run")
  expect tab.is_visible("Replace Maya's run?")
}

test "a run isn't saved into the wrong race when another tab deletes its own" {
  tab = open_tab("/")
  new_race(tab, "Same course", 12)
  tab.click("Add a run")
  tab.type("Paddler's name", "Ana")
  delete_open_race(open_tab("/"))
  tab.click("Save run")
  expect tab.has_text(css(".toast"), "can't be saved") and tab.value("Paddler's name") == "Ana"
  expect open_tab("/").is_visible("6 runs · 12 gates")
}

test "the race that's deleted is the one that was named, even if another opens meanwhile" {
  set_time_limit(120s)
  tab = open_tab("/")
  new_race(tab, "Sprint", 2)
  new_race(tab, "Final", 3)
  tab.click("This race")
  tab.click("Delete…")
  delete_open_race(open_tab("/"))
  expect tab.is_visible("Delete “Final”?")
  tab.click("Delete")
  expect race_titles(tab) == [sample_title, "Sprint"]
}

test "a race's form stays open, and says why, if another tab has deleted the race" {
  set_time_limit(120s)
  (tab, other) = two_tabs_on(["Club"])
  open_race_form(tab)
  tab.type("Title", "Final")
  delete_open_race(other)
  tab.click("Save race")
  expect tab.value("Title") == "Final" and tab.is_visible("This race was deleted in another tab.")
  tab.click("Cancel")
  expect race_titles(tab) == [sample_title]
}

test "a yes dismisses just the text that it was asked about, in every tab" {
  set_time_limit(120s)
  tab = open_saved("first damage")
  other = open_tab("/")
  tab.click("Dismiss…")
  other.store(:unsent, "logbook", "second damage")
  tab.click("Delete")
  expect download_unread(tab) == "second damage" and download_unread(other) == "second damage"
}

type Change = new_run | penalty | title | gates

// Fills in a form, and returns its button. Each `turn` makes the change differently.
fn begin(tab: BrowserTab, change: Change, turn: Int) -> Text {
  match change {
    :new_run => {
      tab.click("Add a run")
      tab.type("Paddler's name", "Guest {turn}")
    }
    :penalty => {
      tab.click("Edit Maya, boat 3")
      tab.type("Penalty at gate {turn}", "{10 + turn}")
    }
    :title | :gates => {
      open_race_form(tab)
      if change is :title {
        tab.type("Title", "Heat {turn}")
      } else {
        tab.type("Gates", "{12 + turn}")
      }
    }
  }

  if change is :title | :gates { "Save race" } else { "Save run" }
}

fn shows(tab: BrowserTab, change: Change, turn: Int) -> Bool {
  match change {
    :new_run => tab.has_text(css(".results"), "Guest {turn}")
    :penalty => tab.has_text(css(".sections"), "({10 + turn} s)")
    :title => tab.has_text(css(".strip"), "Heat {turn}")
    :gates => tab.has_text(css(".strip"), "{12 + turn} gates")
  }
}

test "any form can be saved, and keeps what another tab saved while it was open" {
  set_time_limit(120s)
  (ours, theirs) = (each(Change.all), each(Change.all))
  (tab, other) = (open_tab("/"), open_tab("/"))
  save = begin(tab, ours, 1)
  other.click(begin(other, theirs, 2))
  tab.click(save)

  is_same_field = ours == theirs and ours is :title | :gates
  expect shows(other, theirs, 2) == not is_same_field
  if ours == theirs and ours is :penalty { tab.click("Replace") }
  expect shows(other, ours, 1)
}
