// Saved text that can't be read mustn't hide the races that can, or be thrown away.
import json
import test_tabs { BrowserTab, css, open_blank_tab }
import ./helpers { new_race, race_titles }
import ./rules/logbook { Entry, Logbook }
import ./rules/race { Race }
import ./rules/sheet

with test_tabs

fn monday_and_friday() -> Text {
  header = "Paddler,Gate 1,Penalty 1,Finish\n"
  var book = Logbook()
  _ = book.add(sheet.from_csv("Monday", header + "Ana,11.11,,22.22"))
  book.last_opened = book.add(sheet.from_csv("Friday", header + "Ben,33.33,,44.44"))
  json.encode(book)
}

fn open_saved(text: Str) -> BrowserTab {
  tab = open_blank_tab()
  tab.store(:local, "logbook", text)
  tab.visit("/")
  tab
}

fn download_unread(tab: BrowserTab) -> Text {
  tab.click("Download the text")
  tab.downloads().last()?.text() else panic("nothing was downloaded")
}

test "a damaged race doesn't hide the others" {
  tab = open_saved(monday_and_friday().replace("4444", "1"))
  expect tab.texts(css(".strip h2")) == ["Monday"]
  expect tab.texts(css(".results tbody strong")) == ["22.22"]
}

type Harm = overwritten | stray_quote | stray_letter | cut_short

test "whatever is damaged, the other races open, and its text outlasts a save" {
  set_time_limit(120s)
  races = [1, 2, 3].map(id => json.encode(Entry { id, race: Race("Heat {id}", 1) }))
  var parts: List<Text> = [
    `{"entries":[`,
    races[0],
    ",",
    races[1],
    ",",
    races[2],
    `],"last_opened":1,"next_id":4}`,
  ]
  at = each(0, 1, 2, 3, 6)
  (head, tail) = (Text(parts[at][..parts[at].size / 2]), Text(parts[at][parts[at].size / 2..]))
  match each(Harm.all) {
    :overwritten => parts[at] = "damaged"
    :stray_quote => parts[at] = head + `"` + tail
    :stray_letter => parts[at] = "{head}x{tail}"
    :cut_short => parts = parts[..at].list() + [head]
  }

  tab = open_saved(parts.join(""))
  new_race(tab, "Final", 1)
  tab.reload()
  titles = race_titles(tab)
  for i, race in races { expect titles.has("Heat {i + 1}") == parts.has(race) }
  expect titles.has("Final") and download_unread(tab).contains(parts[at])
}
