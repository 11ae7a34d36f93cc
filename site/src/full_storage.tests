// What a tab does with the changes that the browser has no room for.
import test_tabs { BrowserTab, css, open_tab, wait }
import ./helpers {
  add_run, add_sheet, delete_open_race, dismiss_notices, downloaded, new_race, open_sheet, paddlers,
  race_titles, set_gates, warns_of_unstored,
}
import ./rules/fixtures { ana_and_ben, race_of }
import ./rules/sheet

with test_tabs

test "the warning outlasts whatever is dismissed, and goes once every run is stored" {
  set_time_limit(120s)
  tab = open_sheet(ana_and_ben)
  tab.set_storage_full(true)
  add_run(tab, "Zed", 65)
  dismiss_notices(tab)
  wait(1m)
  add_run(tab, "Eve", 70)
  dismiss_notices(tab)
  expect warns_of_unstored(tab) and paddlers(tab) == "Ana Ben Zed Eve"
  expect downloaded(tab) == ana_and_ben + "\nZed,,,65.00\nEve,,,70.00"

  tab.set_storage_full(false)
  add_run(tab, "Gus", 72)
  expect not warns_of_unstored(tab)
  tab.reload()
  expect tab.browser_messages().is_empty() and paddlers(tab) == "Ana Ben Zed Eve Gus"
}

type Change =
  | add_run
  | edit_run
  | delete_run
  | set_gates
  | new_race
  | open_sheet
  | open_link
  | delete_race
  | dismiss_unread

fn make(tab: BrowserTab, change: Change) {
  match change {
    :add_run => add_run(tab, "Eve", 70)
    :edit_run => {
      tab.click("Edit Ana, boat 1")
      tab.type("Penalty at gate 1", "50")
      tab.click("Save run")
    }
    :delete_run => tab.click("Delete Ana, boat 1")
    :set_gates => set_gates(tab, 2)
    :new_race => new_race(tab, "Sprint", 1)
    :open_sheet => add_sheet(tab, "Monday", ana_and_ben)
    :open_link => tab.visit("/#race={sheet.to_link(race_of(["10 20"]))}")
    :delete_race => delete_open_race(tab)
    :dismiss_unread => for step in ["Dismiss…", "Delete"] { tab.click(step) }
  }
}

fn all_shown(tab: BrowserTab) -> (List<Text>, Text, Int) {
  (race_titles(tab), downloaded(tab), tab.count(css(".unread")))
}

// A new tab has only what's stored.
fn is_all_stored(tab: BrowserTab) -> Bool {
  fresh = open_tab("/")
  is_same = all_shown(fresh) == all_shown(tab)
  fresh.close()
  is_same
}

test "any change is warned of for as long as it isn't stored, and the next one stores it" {
  set_time_limit(5m)
  tab = open_tab("/")
  tab.store(:unsent, "logbook", "damaged")
  add_sheet(tab, "Club", ana_and_ben)
  tab.set_storage_full(true)
  add_run(tab, "Zed", 65)
  make(tab, each(Change.all))
  dismiss_notices(tab)
  wait(1m)
  expect warns_of_unstored(tab) and not is_all_stored(tab)

  tab.set_storage_full(false)
  add_run(tab, "Gus", 72)
  expect not warns_of_unstored(tab) and is_all_stored(tab)
}

test "the warning stays in view far down a phone's page, and Try again stores the changes" {
  set_time_limit(120s)
  tab = open_tab("/")
  tab.resize(390, 800)
  tab.set_storage_full(true)
  tab.click("Delete Jun, boat 6")
  expect tab.bounding_box(css("h1")).y < 0.0 and tab.bounding_box(css(".unstored")).y >= 0.0
  tab.click("Try again")
  expect warns_of_unstored(tab)
  tab.set_storage_full(false)
  tab.click("Try again")
  expect not warns_of_unstored(tab) and is_all_stored(tab)
}

test "the form says if what's typed couldn't be kept, and that goes with the form" {
  tab = open_sheet(ana_and_ben)
  tab.set_storage_full(true)
  tab.click("Add a run")
  tab.type("Paddler's name", "Eve")
  expect tab.is_visible("The browser can't keep what you've typed through a reload.")
  for step in ["Cancel", "Discard"] { tab.click(step) }
  expect not warns_of_unstored(tab)
}
