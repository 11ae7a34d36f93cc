// Reloading or closing the tab loses whatever hasn't been saved, so the browser has to ask first.
import test_tabs { BrowserTab, open_tab }

with test_tabs

fn asks_before_reload(tab: BrowserTab) -> Bool {
  tab.reload()
  tab.browser_messages().has("Leave site?")
}

test "a reload asks before it loses a run that's half typed" {
  tab = open_tab("/")
  tab.click("Add a run")
  tab.paste("Time at gate 1", "5.92\n12.96\n21.38")
  expect asks_before_reload(tab)
}
