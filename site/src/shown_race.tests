// Which race a tab shows. It stays on that race, so that the next run is saved there.
import json
import test_tabs { open_tab }
import ./helpers {
  add_run, add_sheet, begin_run, choose_race, delete_open_race, new_race, open_sheet, paddlers,
  race_titles, sample_title, shown_title, two_tabs_on,
}
import ./rules/fixtures { ana_and_ben, race_of }
import ./rules/logbook { Logbook }
import ./rules/sheet

with test_tabs

test "the last race to be opened comes back after a reload, and the others are kept" {
  tab = open_tab("/")
  new_race(tab, "Sprint", 2)
  tab.reload()
  expect tab.is_visible("0 runs · 2 gates")
  choose_race(tab, sample_title)
  expect tab.is_visible("6 runs · 12 gates")
}

test "an older race that was opened last comes back after a reload" {
  tab = open_tab("/")
  new_race(tab, "Sprint", 2)
  choose_race(tab, sample_title)
  tab.reload()
  expect tab.is_visible("6 runs · 12 gates")
}

test "a tab whose race was deleted stays on the one that took its place" {
  set_time_limit(120s)
  (other, tab) = two_tabs_on(["Monday", "Copy"])
  expect shown_title(tab) == "Copy"
  delete_open_race(other)
  expect shown_title(tab) == "Monday"
  has_eve = each(true, false)
  if has_eve { add_run(tab, "Eve", 70) }
  add_sheet(other, "Tuesday", ana_and_ben)
  expect shown_title(tab) == "Monday"
  add_run(tab, "Fay", 71)
  expect paddlers(other) == "Ana Ben"
  choose_race(other, "Monday")
  expect paddlers(other) == if has_eve { "Ana Ben Eve Fay" } else { "Ana Ben Fay" }
}

// The ways that a tab can come to show Monday.
type Arrival = opened_last | chosen | deleted_here | deleted_elsewhere | deleted_while_hidden

test "however a tab came to its race, nothing but its deletion takes the tab away" {
  set_time_limit(5m)
  other = open_sheet(ana_and_ben, titles: ["Sunday", "Monday", "Copy"])
  arrival = each(Arrival.all)
  if arrival is :opened_last { choose_race(other, "Monday") }
  tab = open_tab("/")
  match arrival {
    :opened_last => {}
    :chosen => choose_race(tab, "Monday")
    :deleted_here => delete_open_race(tab)
    :deleted_elsewhere => delete_open_race(other)
    :deleted_while_hidden => {
      tab.hide()
      delete_open_race(other)
    }
  }

  // A phone reloads a tab by itself, once it has discarded it.
  for step in each([0, 1, 2, 3], [1, 3, 2, 0]) {
    match step {
      0 => add_sheet(other, "Tuesday", ana_and_ben)
      1 => choose_race(other, "Sunday")
      2 => delete_open_race(other)
      else => tab.reload()
    }

    expect shown_title(tab) == "Monday"
  }
}

test "a tab that opens a race without knowing that it's been deleted stays on the newest" {
  set_time_limit(120s)
  tab = open_sheet(ana_and_ben, titles: ["Sunday", "Monday"])
  var book = json.decode<Logbook>(tab.stored(:unsent, "logbook") else "")
  book.remove(book.entries[1].id)
  tab.store(:unsent, "logbook", json.encode(book), is_heard: false)
  choose_race(tab, "Sunday")
  expect race_titles(tab) == [sample_title, "Monday"]
  add_sheet(open_tab("/"), "Tuesday", ana_and_ben)
  expect shown_title(tab) == "Monday"
}

test "a first visit's sample is only come back to once it's been changed" {
  set_time_limit(120s)
  tab = open_tab("/")
  is_changed = each(true, false)
  if is_changed { tab.click("Delete Maya, boat 3") }
  add_sheet(open_tab("/"), "Monday", ana_and_ben)
  expect shown_title(tab) == sample_title
  tab.reload()
  expect shown_title(tab) == if is_changed { sample_title } else { "Monday" }
}

test "a reload goes back to a half-typed run's race, even if a link has opened another behind it" {
  tab = open_sheet(ana_and_ben, titles: ["Club"])
  begin_run(tab, "Eve", "70")
  tab.visit("/#race={sheet.to_link(race_of(["10 20"]))}")
  expect shown_title(tab) == "Test race"
  tab.reload()
  expect shown_title(tab) == "Club" and tab.value("Paddler's name") == "Eve"
}
