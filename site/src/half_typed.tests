// A form that's half filled in. Closing the tab loses it, so the browser has to ask first, and it
// can't tell that from a reload. A half-typed run outlasts the reload.
import test_tabs { css, open_tab }
import ./helpers { asks_before_reload, begin_run, column, open_each_form, open_sheet }
import ./rules/fixtures { ana_and_ben }

with test_tabs

test "a reload asks before it loses a run that's half typed" {
  tab = open_tab("/")
  tab.click("Add a run")
  tab.paste("Time at gate 1", "5.92\n12.96\n21.38")
  expect asks_before_reload(tab)
}

type Work = untouched | typed | saved

test "the browser asks before leaving just when something typed would be lost" {
  work = each(Work.all)
  tab = open_tab("/")
  (field, save) = open_each_form(tab)
  if work is not :untouched { tab.type(field, "20") }
  if work is :saved { tab.click(save) }
  expect asks_before_reload(tab) == (work is :typed)
}

test "a half-typed run comes back after each reload, until it's saved or cancelled" {
  set_time_limit(120s)
  tab = open_tab("/")
  tab.click(each("Add a run", "Edit Tom, boat 1"))
  typed = [("Paddler's name", "Eli"), ("Time at the finish", "1:3"), ("Penalty at gate 4", "50")]
  for (field, text) in typed {
    tab.type(field, text)
    tab.reload()
  }

  for (field, text) in typed { expect tab.value(field) == text }
  tab.type("Time at the finish", "1:39")
  is_saved = each(true, false)
  for step in (if is_saved { "Save run" } else { "Cancel/Discard" }).split('/') { tab.click(step) }
  tab.reload()
  expect tab.count(css("dialog")) == 0
  expect column(tab, "results", 2).count("Eli") == if is_saved { 1 } else { 0 }
}

// This is just as the page has always kept it, so a run comes back even into a newer page.
const kept_run = [
  `{"subject":{"race_id":2,"untimed":[],"original":{"name":"","entries":[`,
  `{"split":"","penalty":""},{"split":"","penalty":""}],"class":""}},`,
  `"typed":{"name":"Eve","entries":[{"split":"","penalty":""},{"split":"70","penalty":""}],"class":""}}`,
]
  .map(line => Text(line))
  .join("")

test "a half-typed run and the tab's race are kept as they always were" {
  tab = open_sheet(ana_and_ben)
  begin_run(tab, "Eve", "70")
  expect tab.stored(:session, "typing") == kept_run and tab.stored(:session, "shown") == "2"
}
