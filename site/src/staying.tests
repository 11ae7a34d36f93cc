// A tab stays on the race that it shows, so that the next run is saved there.
import test_tabs { BrowserTab, css, open_tab }
import ./helpers { add_run, add_sheet, choose_race, delete_open_race, paddlers }
import ./rules/fixtures { ana_and_ben }

with test_tabs

fn title(tab: BrowserTab) -> Text { tab.texts(css(".strip h2")).join("") }

test "a tab whose race was deleted stays on the one that took its place" {
  set_time_limit(120s)
  other = open_tab("/")
  for name in ["Monday", "Copy"] { add_sheet(other, name, ana_and_ben) }
  tab = open_tab("/")
  expect title(tab) == "Copy"
  delete_open_race(other)
  expect title(tab) == "Monday"
  has_eve = each(true, false)
  if has_eve { add_run(tab, "Eve", 70) }
  add_sheet(other, "Tuesday", ana_and_ben)
  expect title(tab) == "Monday"
  add_run(tab, "Fay", 71)
  expect paddlers(other) == "Ana Ben"
  choose_race(other, "Monday")
  expect paddlers(other) == if has_eve { "Ana Ben Eve Fay" } else { "Ana Ben Fay" }
}
