// Saved text that can't be read mustn't hide the races that can, or be thrown away.
import json
import test_tabs { BrowserTab, css, open_tab }
import ./helpers {
  add_run, choose_race, column, delete_open_race, download_unread, new_race, open_saved, open_sheet,
  race_titles, retitle, shown_title,
}
import ./rules/fixtures { ana_and_ben }
import ./rules/logbook { Entry, Logbook }
import ./rules/race { Race }
import ./rules/salvage
import ./rules/sheet

with test_tabs

fn monday_and_friday() -> Text {
  header = "Paddler,Gate 1,Penalty 1,Finish\n"
  var book = Logbook()
  _ = book.add(sheet.from_csv("Monday", header + "Ana,11.11,,22.22"))
  book.last_opened = book.add(sheet.from_csv("Friday", header + "Ben,33.33,,44.44"))
  json.encode(book)
}

fn is_warned(tab: BrowserTab) -> Bool {
  tab.screen().contains("Something saved in this browser couldn't be read.")
}

test "a damaged race doesn't hide the others, and its text outlasts a new race" {
  tab = open_saved(monday_and_friday().replace("4444", "1"), area: each(:local, :unsent))
  expect shown_title(tab) == "Monday"
  expect tab.texts(css(".results tbody strong")) == ["22.22"]
  text = download_unread(tab)
  expect is_warned(tab) and ["Friday", "Ben", "3333"].all(it => text.contains(it))
  new_race(tab, "Sunday", 1)
  tab.reload()
  expect race_titles(tab)[1..] == ["Monday", "Sunday"]
  expect is_warned(tab) and download_unread(tab) == text
}

test "if nothing can be read the sample opens, and the warning stays until a yes dismisses it" {
  tab = open_saved("damaged", area: each(:local, :unsent))
  expect tab.is_visible("6 runs · 12 gates") and download_unread(tab) == "damaged"
  for (answer, stays) in [("Cancel", true), ("Delete", false)] {
    tab.click("Dismiss…")
    tab.click(answer)
    expect is_warned(tab) == stays
    tab.reload()
    expect is_warned(tab) == stays
  }
}

test "the text outlasts later damage to either of its copies" {
  set_time_limit(120s)
  tab = open_saved("first damage")
  if each(false, true) { new_race(tab, "Sunday", 1) }
  tab.store(:unsent, each("logbook", "unread"), "second damage", is_heard: false)
  tab.reload()
  new_race(tab, "Final", 1)
  tab.reload()
  expect download_unread(tab).split_text("\n\n").sorted() == ["first damage", "second damage"]
}

test "what an older page set aside as damaged is recovered, once" {
  set_time_limit(120s)
  tab = open_saved(json.encode(Logbook()), area: :local)
  tab.store(:local, "logbook.unread", monday_and_friday().replace("4444", "1"))
  tab.reload()
  expect race_titles(tab)[1..] == ["Monday"] and download_unread(tab).contains("Friday")
  choose_race(tab, "Monday")
  delete_open_race(tab)
  for step in ["Dismiss…", "Delete"] { tab.click(step) }
  tab.reload()
  expect race_titles(tab).size == 1 and not is_warned(tab)
}

test "a half-typed run whose race is damaged isn't saved into the sample that stands in" {
  tab = open_tab("/")
  tab.click("Delete Maya, boat 3")
  tab.click("Add a run")
  tab.type("Paddler's name", "Eli")
  tab.store(:unsent, "logbook", "damaged")
  tab.reload()
  tab.click("Save run")
  expect tab.has_text(css(".toast"), "can't be saved") and tab.value("Paddler's name") == "Eli"
}

// Ben's penalty in Club has a damaged label.
fn open_damaged_club() -> BrowserTab {
  tab = open_sheet(ana_and_ben, titles: ["Monday", "Club"])
  (head, tail) = (tab.stored(:unsent, "logbook") else "").cut_last_text(`"penalty":200`)
  tab.store(:unsent, "logbook", head + `"penalti":200` + (tail else ""), is_heard: false)
  tab.reload()
  tab
}

fn warning(tab: BrowserTab) -> Text { tab.texts(css(".unread p")).join(" ") }

test "a race that was read only in part is named for as long as the warning lasts" {
  set_time_limit(120s)
  tab = open_damaged_club()
  expect race_titles(tab)[1..] == ["Monday", "Club"] and column(tab, "results", 5) == "44.44, 45.00"
  said = warning(tab)
  expect said.contains("“Club” was read only in part, so its times and places may be wrong.")
  expect not said.contains("Monday") and download_unread(tab).contains(`"penalti":200`)
  choose_race(tab, "Monday")
  add_run(tab, "Eve", 70)
  tab.reload()
  expect warning(tab) == said and column(tab, "results", 5) == "45.00, 46.44, 70.00"
  for step in ["Dismiss…", "Delete"] { tab.click(step) }
  expect warning(tab).is_empty()
}

test "the warning follows a new title, and outlasts more damage" {
  set_time_limit(120s)
  tab = open_damaged_club()
  retitle(tab, "Final")
  expect warning(tab).contains("“Club” (now “Final”) was read only in part")

  tab.store(:unsent, "unread", none)
  tab.store(
    :unsent,
    "logbook",
    tab.stored(:unsent, "logbook")?.replace(`4500,"penalty`, `4500,"penalti`),
  )
  tab.reload()
  expect tab.texts(css(".unread strong")).map(it => Text(it.cut_text(" was").0))
    == ["“Club” (now “Final”)", "“Monday”", "“Final”"]
}

// This race has every field that one can have.
const full_sheet = "Paddler,Class,Penalty 1,Gate 2,Penalty 2,Finish\nAna,K1,2,30.00,,45.00"

// Each text is the logbook with one slip in that race, which then opens, but not as it was saved.
fn misread_logbooks() -> List<Text> {
  var book = Logbook()
  saved = sheet.from_csv("Club", full_sheet)
  _ = book.add(saved)
  _ = book.add(Race("Monday", 1))
  book.remove(1)
  text = json.encode(book)
  var misread = List<Text>()
  for at in 0..text.size {
    for slip in ["", "x", "}", "]"] {
      damaged = "{text[..at]}{slip}{text[at + 1..]}"
      if salvage.read_logbook(damaged).unread.is_empty() { continue }
      opened = salvage.read_logbook(damaged).entries.map(it => it.race)
      if opened.any(race => race.title == "Club" and race != saved) { misread.push(damaged) }
    }
  }

  misread
}

test "whatever damage changes a race that still opens, the warning names it" {
  set_time_limit(5m)
  tab = open_tab("/")
  texts = misread_logbooks()
  expect texts.size > 20
  for text in texts {
    tab.store(:unsent, "unread", none)
    tab.store(:unsent, "logbook", text)
    expect warning(tab).contains("“Club”") and not warning(tab).contains("Monday")
  }
}

type Harm = overwritten | stray_quote | stray_letter | cut_short

test "whatever is damaged, the other races open, and its text outlasts a save" {
  set_time_limit(5m)
  races = [1, 2, 3].map(id => json.encode(Entry { id, race: Race("Heat {id}", 1) }))
  var parts: List<Text> = [
    `{"entries":[`,
    races[0],
    ",",
    races[1],
    ",",
    races[2],
    `],"last_opened":1,"next_id":4}`,
  ]
  at = each(0, 1, 2, 3, 6)
  (head, tail) = (Text(parts[at][..parts[at].size / 2]), Text(parts[at][parts[at].size / 2..]))
  match each(Harm.all) {
    :overwritten => parts[at] = "damaged"
    :stray_quote => parts[at] = head + `"` + tail
    :stray_letter => parts[at] = "{head}x{tail}"
    :cut_short => parts = parts[..at].list() + [head]
  }

  tab = open_saved(parts.join(""))
  new_race(tab, "Final", 1)
  tab.reload()
  titles = race_titles(tab)
  for i, race in races { expect titles.has("Heat {i + 1}") == parts.has(race) }
  expect titles.has("Final") and download_unread(tab).contains(parts[at])
}
