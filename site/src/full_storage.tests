// What one tab does when the browser has no room for its changes.
import test_tabs { BrowserTab, css, open_blank_tab, open_tab, wait }
import ./helpers {
  add_run, add_sheet, asks_before_reload, delete_open_race, dismiss_notices, download_unread,
  downloaded, new_race, open_each_form, open_older, open_sheet, paddlers, race_titles, set_gates,
  warns_of_unstored,
}
import ./rules/fixtures { ana_and_ben, older_logbook, race_of }
import ./rules/sheet

with test_tabs

test "the warning outlasts whatever is dismissed, and goes once every run is stored" {
  set_time_limit(120s)
  tab = open_sheet(ana_and_ben)
  tab.set_storage_full(true)
  add_run(tab, "Zed", 65)
  expect tab.screen().contains("Your changes couldn't be saved on this device.")
  dismiss_notices(tab)
  wait(1m)
  add_run(tab, "Eve", 70)
  dismiss_notices(tab)
  expect warns_of_unstored(tab) and paddlers(tab) == "Ana Ben Zed Eve"
  expect downloaded(tab) == ana_and_ben + "\nZed,,,65.00\nEve,,,70.00"

  tab.set_storage_full(false)
  add_run(tab, "Gus", 72)
  expect not warns_of_unstored(tab)
  tab.reload()
  expect tab.browser_messages().is_empty() and paddlers(tab) == "Ana Ben Zed Eve Gus"
}

type Change =
  | add_run
  | edit_run
  | delete_run
  | set_gates
  | new_race
  | open_sheet
  | open_link
  | delete_race
  | dismiss_unread

fn make(tab: BrowserTab, change: Change) {
  match change {
    :add_run => add_run(tab, "Eve", 70)
    :edit_run => {
      tab.click("Edit Ana, boat 1")
      tab.type("Penalty at gate 1", "50")
      tab.click("Save run")
    }
    :delete_run => tab.click("Delete Ana, boat 1")
    :set_gates => set_gates(tab, 2)
    :new_race => new_race(tab, "Sprint", 1)
    :open_sheet => add_sheet(tab, "Monday", ana_and_ben)
    :open_link => tab.visit("/#race={sheet.to_link(race_of(["10 20"]))}")
    :delete_race => delete_open_race(tab)
    :dismiss_unread => for step in ["Dismiss…", "Delete"] { tab.click(step) }
  }
}

fn all_shown(tab: BrowserTab) -> (List<Text>, Text, Int) {
  (race_titles(tab), downloaded(tab), tab.count(css(".unread")))
}

// A new tab has only what's stored.
fn is_all_stored(tab: BrowserTab) -> Bool {
  fresh = open_tab("/")
  is_same = all_shown(fresh) == all_shown(tab)
  fresh.close()
  is_same
}

test "any change is warned of for as long as it isn't stored, and the next one stores it" {
  set_time_limit(5m)
  tab = open_tab("/")
  tab.store(:unsent, "logbook", "damaged")
  add_sheet(tab, "Club", ana_and_ben)
  tab.set_storage_full(true)
  add_run(tab, "Zed", 65)
  make(tab, each(Change.all))
  dismiss_notices(tab)
  wait(1m)
  expect warns_of_unstored(tab) and not is_all_stored(tab)

  tab.set_storage_full(false)
  add_run(tab, "Gus", 72)
  expect not warns_of_unstored(tab) and is_all_stored(tab)
}

test "the warning stays in view far down a phone's page, and Try again stores the changes" {
  set_time_limit(120s)
  tab = open_tab("/")
  tab.resize(390, 800)
  tab.set_storage_full(true)
  tab.click("Delete Jun, boat 6")
  expect tab.bounding_box(css("h1")).y < 0.0 and tab.bounding_box(css(".unstored")).y >= 0.0
  tab.click("Try again")
  expect warns_of_unstored(tab)
  tab.set_storage_full(false)
  tab.click("Try again")
  expect not warns_of_unstored(tab) and is_all_stored(tab)
}

test "the form says if what's typed couldn't be kept, and that goes with the form" {
  tab = open_sheet(ana_and_ben)
  tab.set_storage_full(true)
  tab.click("Add a run")
  tab.type("Paddler's name", "Eve")
  expect tab.is_visible("The browser can't keep what you've typed through a reload.")
  for step in ["Cancel", "Discard"] { tab.click(step) }
  expect not warns_of_unstored(tab)
}

test "the browser asks before leaving a change that it had no room for" {
  tab = open_tab("/")
  tab.set_storage_full(true)
  (field, save) = open_each_form(tab)
  tab.type(field, "20")
  tab.click(save)
  expect warns_of_unstored(tab) and asks_before_reload(tab)
}

test "unread text isn't lost if there was no room for its second copy" {
  tab = open_blank_tab()
  tab.store(:local, "logbook", "damaged")
  tab.set_storage_full(true)
  tab.visit("/")
  tab.set_storage_full(false)
  new_race(tab, "Sunday", 1)
  tab.reload()
  expect download_unread(tab) == "damaged"
}

test "an older page's races can be changed even if they fill over half of the storage" {
  set_time_limit(120s)
  tab = open_blank_tab()

  // This takes the test to Chromium, whose storage really does hold just 5 MB.
  tab.set_reduced_motion(true)
  tab.store(:local, "logbook", older_logbook.replace("Friday", "F".repeat(3_000_000)))
  tab.visit("/")
  tab.click("Delete Ana, boat 1")
  expect not warns_of_unstored(tab)
  tab.reload()
  expect tab.is_visible("0 runs · 1 gate") and tab.stored(:local, "logbook") is none
  expect (tab.stored(:unsent, "logbook")?.size else 0) > 3_000_000
}

test "a save that the browser refuses leaves the older page's races where they were" {
  tab = open_older()
  tab.set_storage_full(true)
  tab.click("Delete Ana, boat 1")
  expect warns_of_unstored(tab)
  expect tab.stored(:local, "logbook") == older_logbook
}

test "the older page's races are put back if their room wasn't enough" {
  set_time_limit(120s)
  tab = open_older()
  tab.set_reduced_motion(true)
  tab.store(:local, "filler", "x".repeat(5_235_000))
  add_sheet(tab, "Large", "Paddler,Penalty 1,Finish\n{"A".repeat(20_000)},,20")
  expect warns_of_unstored(tab)
  expect tab.stored(:local, "logbook") == older_logbook
}
