// One tab has changes that there was no room for, and another tab stores its own meanwhile.
import json
import test_tabs { BrowserTab, open_tab }
import ./helpers {
  add_run, add_sheet, choose_race, delete_open_race, paddlers, race_titles, warns_of_unstored,
}
import ./rules/fixtures { ana_and_ben }
import ./rules/logbook { Logbook }

with test_tabs

const sample = "Sample: Thursday at the weir"

fn two_tabs_on(titles: [Str]) -> (BrowserTab, BrowserTab) {
  tab = open_tab("/")
  for title in titles { add_sheet(tab, title, ana_and_ben) }

  (tab, open_tab("/"))
}

fn without_room(tab: BrowserTab, steps: fn()) {
  tab.set_storage_full(true)
  steps()
  tab.set_storage_full(false)
}

fn paddlers_in(tab: BrowserTab, title: Str) -> Text {
  choose_race(tab, title)
  paddlers(tab)
}

test "a race that both tabs changed is kept from each" {
  set_time_limit(120s)
  (tab, other) = two_tabs_on(["Club"])
  without_room(tab, () => add_run(tab, "Eve", 70))
  add_run(other, "Fay", 71)
  add_run(tab, "Gus", 72)
  expect not warns_of_unstored(tab)
  expect paddlers(tab) == "Ana Ben Eve Gus" and paddlers(other) == "Ana Ben Fay"
  for it in [tab, other] {
    it.reload()
    expect race_titles(it) == [sample, "Club", "Club (copy)"]
    expect paddlers_in(it, "Club") == "Ana Ben Fay"
    expect paddlers_in(it, "Club (copy)") == "Ana Ben Eve Gus"
  }
}

test "a deletion catches up too, and a race that only one tab changed isn't copied" {
  set_time_limit(120s)
  (tab, other) = two_tabs_on(["Monday", "Club"])
  without_room(tab, () => add_run(tab, "Eve", 70))
  choose_race(other, sample)
  choose_race(tab, "Monday")
  delete_open_race(tab)
  tab.reload()
  expect race_titles(tab) == [sample, "Club"] and paddlers_in(tab, "Club") == "Ana Ben Eve"
}

type Change = add_run | add_run_elsewhere | add_race | delete_race

// Club is open. `races` is the model, which has each race's paddlers by its title.
fn make(tab: BrowserTab, change: Change, name: Str, edit races: Map<Text, Text>) {
  match change {
    :add_run => {
      add_run(tab, name, 70)
      races["Club"] += " {name}"
    }
    :add_run_elsewhere => {
      choose_race(tab, "Monday")
      add_run(tab, name, 70)
      races["Monday"] += " {name}"
    }
    :add_race => {
      add_sheet(tab, "{name}'s", ana_and_ben)
      races["{name}'s"] = "Ana Ben"
    }
    :delete_race => {
      delete_open_race(tab)
      _ = races.swap_remove("Club")
    }
  }
}

// A copy goes by the title that it had.
fn stored_races(tab: BrowserTab) -> List<(Text, Text)> {
  book = json.decode<Logbook>(tab.stored(:unsent, "logbook") else "")
  book.entries[1..].map(
    it => (it.race.title.replace(" (copy)", ""), it.race.runs.map(run => copy run.name).join(" "))
  )
}

test "whatever two tabs change, all of it is stored once the first catches up" {
  set_time_limit(5m)
  (tab, other) = two_tabs_on(["Monday", "Club"])
  before = Map.of(["Monday", "Club"], title => (Text(title), Text("Ana Ben")))
  var ours = copy before, theirs = copy before
  (our_change, their_change) = (each(Change.all), each(Change.all))
  without_room(tab, () => make(tab, our_change, "Eve", edit ours))
  make(other, their_change, "Fay", edit theirs)
  tab.click("Try again")

  // A race is kept as either tab changed it, or as both left it.
  var expected = List<(Text, Text)>()
  for title, names in ours {
    if before.get(title) != names or theirs.get(title) == names { expected.push((title, names)) }
  }

  for title, names in theirs {
    if before.get(title) != names { expected.push((title, names)) }
  }

  expect stored_races(tab).sorted() == expected.sorted()
  expect not warns_of_unstored(tab) and race_titles(tab) == race_titles(other)
}
