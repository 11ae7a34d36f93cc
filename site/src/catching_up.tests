// One tab has changes that there was no room for, and another tab stores its own meanwhile.
import test_tabs { BrowserTab, open_tab }
import ./helpers {
  add_run, add_sheet, choose_race, delete_open_race, paddlers, race_titles, warns_of_unstored,
}
import ./rules/fixtures { ana_and_ben }

with test_tabs

const sample = "Sample: Thursday at the weir"

fn two_tabs_on(titles: [Str]) -> (BrowserTab, BrowserTab) {
  tab = open_tab("/")
  for title in titles { add_sheet(tab, title, ana_and_ben) }

  (tab, open_tab("/"))
}

fn without_room(tab: BrowserTab, steps: fn()) {
  tab.set_storage_full(true)
  steps()
  tab.set_storage_full(false)
}

fn paddlers_in(tab: BrowserTab, title: Str) -> Text {
  choose_race(tab, title)
  paddlers(tab)
}

test "a race that both tabs changed is kept from each" {
  set_time_limit(120s)
  (tab, other) = two_tabs_on(["Club"])
  without_room(tab, () => add_run(tab, "Eve", 70))
  add_run(other, "Fay", 71)
  add_run(tab, "Gus", 72)
  expect not warns_of_unstored(tab)
  expect paddlers(tab) == "Ana Ben Eve Gus" and paddlers(other) == "Ana Ben Fay"
  for it in [tab, other] {
    it.reload()
    expect race_titles(it) == [sample, "Club", "Club (copy)"]
    expect paddlers_in(it, "Club") == "Ana Ben Fay"
    expect paddlers_in(it, "Club (copy)") == "Ana Ben Eve Gus"
  }
}

test "a deletion catches up too, and a race that only one tab changed isn't copied" {
  set_time_limit(120s)
  (tab, other) = two_tabs_on(["Monday", "Club"])
  without_room(tab, () => add_run(tab, "Eve", 70))
  choose_race(other, sample)
  choose_race(tab, "Monday")
  delete_open_race(tab)
  tab.reload()
  expect race_titles(tab) == [sample, "Club"] and paddlers_in(tab, "Club") == "Ana Ben Eve"
}
