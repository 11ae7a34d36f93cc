// The races that an older version of the page saved still open, and are taken in once.
import test_tabs { css }
import ./helpers { after_kill, column, delete_open_race, new_race, open_older, race_titles }
import ./rules/fixtures { older_logbook }

with test_tabs

test "an older page's races open, and the next save takes them along" {
  set_time_limit(120s)
  tab = open_older()
  expect column(tab, "results", 5) == "24.22" and column(tab, "sections", 2) == "13.11, 11.11"
  expect tab.count(css(".unread")) == 0
  new_race(tab, "Sunday", 1)
  expect race_titles(after_kill(tab)) == ["Monday", "Friday", "Sunday"]
}

test "an older page's race stays deleted, even after damage" {
  tab = open_older()
  delete_open_race(tab)
  new_race(tab, "Sunday", 17)
  tab.store(:unsent, "logbook", tab.stored(:unsent, "logbook")?.replace(":17", ":x"))
  tab.reload()
  expect race_titles(tab) == ["Friday"] and tab.count(css(".unread")) == 1
}

test "a race that's saved by a tab that still has the older page is added, and replaces nothing" {
  tab = open_older()
  new_race(tab, "Sunday", 1)
  tab.store(:local, "logbook", older_logbook.replace("Friday", "Saturday"))
  expect race_titles(tab) == ["Monday", "Friday", "Sunday", "Saturday"]
}
