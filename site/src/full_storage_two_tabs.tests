// One tab has changes that there was no room for, and another tab stores its own meanwhile.
import json
import test_tabs { BrowserTab, css }
import ./helpers {
  add_run, add_sheet, choose_race, delete_open_race, paddlers, race_titles, retitle, sample_title,
  shown_title, two_tabs_on, warns_of_unstored,
}
import ./rules/fixtures { ana_and_ben }
import ./rules/logbook { Logbook }
import ./rules/sheet

with test_tabs

fn without_room(tab: BrowserTab, steps: fn()) {
  tab.set_storage_full(true)
  steps()
  tab.set_storage_full(false)
}

fn paddlers_in(tab: BrowserTab, title: Str) -> Text {
  choose_race(tab, title)
  paddlers(tab)
}

test "a race that both tabs changed is kept from each" {
  set_time_limit(120s)
  (tab, other) = two_tabs_on(["Club"])
  without_room(tab, () => add_run(tab, "Eve", 70))
  add_run(other, "Fay", 71)
  add_run(tab, "Gus", 72)
  expect not warns_of_unstored(tab)
  expect paddlers(tab) == "Ana Ben Eve Gus" and paddlers(other) == "Ana Ben Fay"
  for it in [tab, other] {
    it.reload()
    expect race_titles(it) == [sample_title, "Club", "Club (copy)"]
    expect paddlers_in(it, "Club") == "Ana Ben Fay"
    expect paddlers_in(it, "Club (copy)") == "Ana Ben Eve Gus"
  }
}

test "a race and its copy can each be changed or deleted afterward, and the other is left alone" {
  set_time_limit(120s)
  (tab, other) = two_tabs_on(["Club"])
  without_room(tab, () => add_run(tab, "Eve", 70))
  add_run(other, "Fay", 71)
  tab.click("Try again")
  expect shown_title(tab) == "Club (copy)"
  retitle(tab, "Final")
  choose_race(tab, "Club")
  add_run(tab, "Gus", 72)
  for it in [tab, other] {
    expect shown_title(it) == "Club" and paddlers(it) == "Ana Ben Fay Gus"
  }

  expect paddlers_in(tab, "Final") == "Ana Ben Eve"
  delete_open_race(tab)
  tab.reload()
  expect shown_title(tab) == "Club" and paddlers(tab) == "Ana Ben Fay Gus"
  expect race_titles(tab) == [sample_title, "Club"]
}

test "a race that this tab deleted and the other changed is kept, and this tab doesn't go back to it" {
  set_time_limit(120s)
  (tab, other) = two_tabs_on(["Club"])
  without_room(tab, () => delete_open_race(tab))
  expect warns_of_unstored(tab) and shown_title(tab) == sample_title
  add_run(other, "Fay", 71)
  tab.click("Try again")
  expect not warns_of_unstored(tab) and shown_title(tab) == sample_title
  expect stored_races(tab) == [("Club", "Ana Ben Fay")]
}

test "a deletion catches up too, and a race that only one tab changed isn't copied" {
  set_time_limit(120s)
  (tab, other) = two_tabs_on(["Monday", "Club"])
  without_room(tab, () => add_run(tab, "Eve", 70))
  choose_race(other, sample_title)
  choose_race(tab, "Monday")
  delete_open_race(tab)
  tab.reload()
  expect race_titles(tab) == [sample_title, "Club"] and paddlers_in(tab, "Club") == "Ana Ben Eve"
}

type Change = add_run | add_run_elsewhere | add_race | delete_race

// Club is open. `races` is the model, which has each race's paddlers by its title.
fn make(tab: BrowserTab, change: Change, name: Str, edit races: Map<Text, Text>) {
  match change {
    :add_run => {
      add_run(tab, name, 70)
      races["Club"] += " {name}"
    }
    :add_run_elsewhere => {
      choose_race(tab, "Monday")
      add_run(tab, name, 70)
      races["Monday"] += " {name}"
    }
    :add_race => {
      add_sheet(tab, "{name}'s", ana_and_ben)
      races["{name}'s"] = "Ana Ben"
    }
    :delete_race => {
      delete_open_race(tab)
      _ = races.swap_remove("Club")
    }
  }
}

// A copy goes by the title that it had.
fn stored_races(tab: BrowserTab) -> List<(Text, Text)> {
  book = json.decode<Logbook>(tab.stored(:unsent, "logbook") else "")
  book.entries[1..].map(
    it => (it.race.title.replace(" (copy)", ""), it.race.runs.map(run => copy run.name).join(" "))
  )
}

test "whatever two tabs change, all of it is stored once the first catches up" {
  set_time_limit(5m)
  (tab, other) = two_tabs_on(["Monday", "Club"])
  before = Map.of(["Monday", "Club"], title => (Text(title), Text("Ana Ben")))
  var ours = copy before, theirs = copy before
  (our_change, their_change) = (each(Change.all), each(Change.all))
  without_room(tab, () => make(tab, our_change, "Eve", edit ours))
  make(other, their_change, "Fay", edit theirs)
  tab.click("Try again")

  // A race is kept as either tab changed it, or as both left it.
  var expected = List<(Text, Text)>()
  for title, names in ours {
    if before.get(title) != names or theirs.get(title) == names { expected.push((title, names)) }
  }

  for title, names in theirs {
    if before.get(title) != names { expected.push((title, names)) }
  }

  expect stored_races(tab).sorted() == expected.sorted()
  expect not warns_of_unstored(tab) and race_titles(tab) == race_titles(other)
}

test "a tab shows what another stores at once, and still warns of its own changes" {
  set_time_limit(120s)
  (tab, other) = two_tabs_on(["Monday", "Club"])
  without_room(tab, () => add_run(tab, "Eve", 70))
  choose_race(other, "Monday")
  for name in ["Fay", "Gus"] { add_run(other, name, 71) }
  tab.set_storage_full(true)
  expect paddlers_in(tab, "Monday") == "Ana Ben Fay Gus" and warns_of_unstored(tab)
  expect race_titles(tab) == [sample_title, "Monday", "Club"]
}

test "a tab that wasn't told of another's save doesn't overwrite it" {
  set_time_limit(120s)
  (tab, other) = two_tabs_on(["Club"])
  other.close()
  without_room(tab, () => add_run(tab, "Eve", 70))
  tab.store(
    :unsent,
    "logbook",
    tab.stored(:unsent, "logbook")?.replace("Ben", "Bo"),
    is_heard: false,
  )
  tab.click("Delete Ana, boat 1")
  tab.click("Undo")
  expect stored_races(tab) == [("Club", "Ana Bo"), ("Club", "Ana Ben Eve")]
}

test "a form and an Undo follow their race when another tab's takes its place" {
  set_time_limit(120s)
  (tab, other) = two_tabs_on(["Club"])
  is_new_race = each(false, true)
  without_room(tab, () => {
    if is_new_race { add_sheet(tab, "Ours", ana_and_ben) }
    tab.click("Delete Ana, boat 1")
  })

  tab.click("Add a run")
  tab.type("Paddler's name", "Eve")
  if is_new_race { add_sheet(other, "Theirs", ana_and_ben) }
  add_run(other, "Fay", 71)
  if not is_new_race {
    expect tab.has_text(css(".toast"), "so this tab's is now “Club (copy)”.")
  }

  tab.click("Save run")
  tab.click("Undo")
  expect paddlers(tab) == "Ana Ben Eve" and paddlers(other) == "Ana Ben Fay"
  expect not warns_of_unstored(tab)

  // So does a half-typed run, through a reload.
  tab.click("Add a run")
  tab.type("Paddler's name", "Gus")
  tab.reload()
  tab.click("Save run")
  expect paddlers(tab) == "Ana Ben Eve Gus" and paddlers(other) == "Ana Ben Fay"
}

test "a half-typed run whose race was never stored isn't saved into another tab's new one" {
  set_time_limit(120s)
  (tab, other) = two_tabs_on([])
  without_room(tab, () => add_sheet(tab, "Ours", ana_and_ben))
  tab.click("Add a run")
  tab.type("Paddler's name", "Eve")
  tab.reload()
  add_sheet(other, "Theirs", ana_and_ben)
  tab.click("Save run")
  expect tab.has_text(css(".toast"), "can't be saved") and paddlers(other) == "Ana Ben"
}

test "a tab keeps all of its races if room is made by clearing the storage" {
  set_time_limit(120s)
  (tab, _) = two_tabs_on(["Monday", "Club"])
  without_room(tab, () => add_run(tab, "Eve", 70))
  tab.store(:unsent, "logbook", none)
  tab.click("Try again")
  expect stored_races(tab) == [("Monday", "Ana Ben"), ("Club", "Ana Ben Eve")]
}

test "a race that an older page saves meanwhile is taken in once" {
  set_time_limit(120s)
  (tab, other) = two_tabs_on([])
  without_room(tab, () => add_sheet(tab, "Ours", ana_and_ben))
  var older = Logbook()
  _ = older.add(sheet.from_csv("Older", ana_and_ben))
  other.store(:local, "logbook", json.encode(older))
  add_sheet(other, "Theirs", ana_and_ben)
  tab.click("Try again")
  expect stored_races(tab).map(it => it.0) == ["Older", "Theirs", "Ours"]
}

test "in a browser that's really full, deleting a race in another tab makes room" {
  set_time_limit(120s)
  (tab, other) = two_tabs_on(["Club"])
  add_sheet(other, "Large", ana_and_ben.replace("Ana", "A".repeat(5000)))

  // This takes the test to Chromium, whose storage holds 5 MiB of characters.
  tab.set_reduced_motion(true)
  used = tab.stored(:unsent, "logbook")?.size else 0
  tab.store(:local, "filler", "x".repeat(5 * 1024 * 1024 - used - 1000))
  add_sheet(tab, "Ours", ana_and_ben.replace("Ana", "A".repeat(3000)))
  delete_open_race(other)
  expect warns_of_unstored(tab) and not warns_of_unstored(other)
  add_run(tab, "Gus", 72)
  expect not warns_of_unstored(tab)
  expect stored_races(tab) == [("Club", "Ana Ben"), ("Ours", "{"A".repeat(3000)} Ben Gus")]
}
