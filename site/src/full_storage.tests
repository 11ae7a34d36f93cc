// What a tab does with the changes that the browser has no room for.
import test_tabs { BrowserTab, open_tab, wait }
import ./helpers { add_run, add_sheet, dismiss_notices, downloaded, paddlers, warns_of_unstored }
import ./rules/fixtures { ana_and_ben }

with test_tabs

fn open_club() -> BrowserTab {
  tab = open_tab("/")
  add_sheet(tab, "Club", ana_and_ben)
  tab
}

test "the warning outlasts whatever is dismissed, and goes once every run is stored" {
  set_time_limit(120s)
  tab = open_club()
  tab.set_storage_full(true)
  add_run(tab, "Zed", 65)
  dismiss_notices(tab)
  wait(1m)
  add_run(tab, "Eve", 70)
  dismiss_notices(tab)
  expect warns_of_unstored(tab) and paddlers(tab) == "Ana Ben Zed Eve"
  expect downloaded(tab) == ana_and_ben + "\nZed,,,65.00\nEve,,,70.00"

  tab.set_storage_full(false)
  add_run(tab, "Gus", 72)
  expect not warns_of_unstored(tab)
  tab.reload()
  expect tab.browser_messages().is_empty() and paddlers(tab) == "Ana Ben Zed Eve Gus"
}
