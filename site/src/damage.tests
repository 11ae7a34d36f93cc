// Saved text that can't be read mustn't hide the races that can, or be thrown away.
import json
import test_tabs { css, open_blank_tab }
import ./rules/logbook { Logbook }
import ./rules/sheet

with test_tabs

fn monday_and_friday() -> Text {
  header = "Paddler,Gate 1,Penalty 1,Finish\n"
  var book = Logbook()
  _ = book.add(sheet.from_csv("Monday", header + "Ana,11.11,,22.22"))
  book.last_opened = book.add(sheet.from_csv("Friday", header + "Ben,33.33,,44.44"))
  json.encode(book)
}

test "a damaged race doesn't hide the others" {
  tab = open_blank_tab()
  tab.store(:local, "logbook", monday_and_friday().replace("4444", "1"))
  tab.visit("/")
  expect tab.texts(css(".strip h2")) == ["Monday"]
  expect tab.texts(css(".results tbody strong")) == ["22.22"]
}
