import test_tabs { css, open_tab }
import ./helpers {
  add_sheet, column, copied_link, downloaded, open_sheet, race_titles, sample_title,
}

with test_tabs

const sprint = "Paddler,Gate 1,Penalty 1,Finish\r\nAna,9.00,2,20.00\r\nBo,,,21.99\r\n"

test "a sheet opens as a race of its own, and downloads as it came" {
  tab = open_sheet(sprint, titles: ["Sprint"])
  expect tab.is_visible("Sprint") and column(tab, "results", 5) == "21.99, 22.00"
  expect downloaded(tab) == sprint.lines().join("\n")

  // So do its line endings.
  expect tab.downloads()[0].body.ends_with(sprint)
}

test "a bad sheet leaves the race as it was" {
  tab = open_sheet(sprint.replace("9.00", "soon"))
  expect tab.has_text(css(".toast"), "Run 1, Gate 1") and tab.is_visible("6 runs · 12 gates")
}

test "a sheet in Latin-1 is refused, with advice" {
  tab = open_tab("/")
  add_sheet(tab, "Club", concat(["Paddler,Gate 1,Penalty 1,Finish\nIn", [0xEA], "s,30.00,,45.00"]))
  expect tab.is_visible("Club.csv couldn't be opened. Save it as CSV, in UTF-8.")
  expect race_titles(tab) == [sample_title]
}

test "a link gives a friend the race, once, beside their own" {
  coach = open_tab("/")
  coach.click("Delete Maya, boat 3")
  link = copied_link(coach)

  expect open_tab(link, browser: "phone").is_visible("5 runs · 12 gates")
  friend = open_tab(link, browser: "phone")
  expect column(friend, "results", 5) == column(coach, "results", 5)
  expect not friend.address().contains("race=")
  expect race_titles(friend).size == 2
}

test "a damaged link says so" {
  expect open_tab("/#race=UGFk").has_text(css(".toast"), "That link is damaged")
}
