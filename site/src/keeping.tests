// What's saved has to outlast a killed browser, and a new version of the page.
import test_tabs { BrowserTab, css, open_blank_tab, open_tab }
import ./helpers {
  add_sheet, begin_run, column, delete_open_race, new_race, race_titles, warns_of_unstored,
}

with test_tabs

// Only the :unsent area is sure to outlast a kill, so this is a browser that has nothing else.
fn after_kill(killed: BrowserTab) -> BrowserTab {
  tab = open_tab("/", browser: "restarted")
  for key in killed.stored_keys(:unsent) { tab.store(:unsent, key, killed.stored(:unsent, key)) }

  tab.reload()
  tab
}

test "a saved run outlasts a killed browser" {
  set_time_limit(120s)
  tab = open_tab("/")
  new_race(tab, "Sprint", 1)
  begin_run(tab, "Ana", "22.22")
  tab.click("Save run")
  expect column(after_kill(tab), "results", 5) == "22.22"
}

// This is just as the page wrote it when it saved in :local.
const older_logbook = `{"entries":[{"id":2,"race":{"title":"Monday","gates":1,"runs":[{"boat":1,"name":"Ana","marks":[{"split":1111,"penalty":200},{"split":2222,"penalty":0}]}],"next_boat":2}},{"id":3,"race":{"title":"Friday","gates":1,"runs":[],"next_boat":1}}],"last_opened":2,"next_id":4}`

fn open_older() -> BrowserTab {
  tab = open_blank_tab()
  tab.store(:local, "logbook", older_logbook)
  tab.visit("/")
  tab
}

test "an older page's races open, and the next save takes them along" {
  set_time_limit(120s)
  tab = open_older()
  expect column(tab, "results", 5) == "24.22" and column(tab, "sections", 2) == "13.11, 11.11"
  expect tab.count(css(".unread")) == 0
  new_race(tab, "Sunday", 1)
  expect race_titles(after_kill(tab)) == ["Monday", "Friday", "Sunday"]
}

test "an older page's race stays deleted, even after damage" {
  tab = open_older()
  delete_open_race(tab)
  new_race(tab, "Sunday", 17)
  tab.store(:unsent, "logbook", tab.stored(:unsent, "logbook")?.replace(":17", ":x"))
  tab.reload()
  expect race_titles(tab) == ["Friday"] and tab.count(css(".unread")) == 1
}

test "a race that's saved by a tab that still has the older page is added, and replaces nothing" {
  tab = open_older()
  new_race(tab, "Sunday", 1)
  tab.store(:local, "logbook", older_logbook.replace("Friday", "Saturday"))
  expect race_titles(tab) == ["Monday", "Friday", "Sunday", "Saturday"]
}

test "an older page's races can be changed even if they fill over half of the storage" {
  set_time_limit(120s)
  tab = open_blank_tab()

  // This takes the test to Chromium, whose storage really does hold just 5 MB.
  tab.set_reduced_motion(true)
  tab.store(:local, "logbook", older_logbook.replace("Friday", "F".repeat(3_000_000)))
  tab.visit("/")
  tab.click("Delete Ana, boat 1")
  expect not warns_of_unstored(tab)
  tab.reload()
  expect tab.is_visible("0 runs · 1 gate") and tab.stored(:local, "logbook") is none
  expect (tab.stored(:unsent, "logbook")?.size else 0) > 3_000_000
}

test "a save that the browser refuses leaves the older page's races where they were" {
  tab = open_older()
  tab.set_storage_full(true)
  tab.click("Delete Ana, boat 1")
  expect warns_of_unstored(tab)
  expect tab.stored(:local, "logbook") == older_logbook
}

test "the older page's races are put back if their room wasn't enough" {
  set_time_limit(120s)
  tab = open_older()
  tab.set_reduced_motion(true)
  tab.store(:local, "filler", "x".repeat(5_235_000))
  add_sheet(tab, "Large", "Paddler,Penalty 1,Finish\n{"A".repeat(20_000)},,20")
  expect warns_of_unstored(tab)
  expect tab.stored(:local, "logbook") == older_logbook
}
