// A split that the coach missed. The "about" before each "≈" in a table is for a screen reader.
import test_tabs { BrowserTab, css, open_tab }
import ./helpers {
  chart, column, copied_link, downloaded, ends, figures, open_sheet, seek, standings,
}
import ./rules/fixtures { missed_after_untimed, missed_splits, two_paces }

with test_tabs

// The sections of the run that's at this position among those chosen, counting from 1.
fn sections(tab: BrowserTab, run: Int) -> Text {
  column(tab, "sections", run + 3).replace("about ≈", "≈")
}

fn expect_estimates_for_missed_splits(tab: BrowserTab) {
  expect sections(tab, 1) == "10.00, 20.00, 10.00, 10.00"
  expect sections(tab, 2) == "9.00, (2 s) ≈24.00, ≈11.00, 10.00"
  expect sections(tab, 3) == "≈12.00, ≈24.00, ≈12.00, ≈12.00"
  expect sections(tab, 4) == "12.00, –, –, –"
  expect column(tab, "results", 5) == "50.00, 54.00, 60.00, –"
  expect tab.has_text(css(".summary"), "add up to 49.00")
  expect downloaded(tab) == missed_splits
}

test "an estimate takes the place of a dash, and changes no total, download or link" {
  tab = open_sheet(missed_splits)
  expect_estimates_for_missed_splits(tab)
  expect_estimates_for_missed_splits(open_tab(copied_link(tab), browser: "phone"))
  expect tab.has_text(css(".sections > small"), "“≈” means “about”: a split was missed")
}

test "a screen reader says about" {
  tab = open_sheet(missed_splits)
  expect tab.name_of(css(".sections tr:nth-child(3) > td:nth-child(5)")) == "about 11.00"
}

test "the form shows a blank, and estimates follow what's typed there" {
  set_time_limit(120s)
  tab = open_sheet(missed_splits)
  saved = tab.stored(:unsent, "logbook") else panic("the sheet was saved")
  tab.click("Edit Ben, boat 2")
  expect tab.value("Time at gate 2") == ""
  tab.type("Time at gate 2", "29.00")
  tab.click("Save run")
  expect sections(tab, 2) == "9.00, (2 s) 22.00, 13.00, 10.00"
  expect sections(tab, 3) == "≈11.32, ≈22.64, ≈14.71, ≈11.33"
  tab.click("Edit Ben, boat 2")
  tab.type("Time at gate 2", "")
  tab.click("Save run")
  expect tab.stored(:unsent, "logbook") == saved
  expect_estimates_for_missed_splits(tab)
}

test "an estimated section has the penalty at its untimed gate" {
  expect sections(open_sheet(missed_after_untimed), 2) == "(2 s) ≈26.00, ≈12.00"
}

test "estimates go by the pace of whoever is chosen, and change no standing" {
  tab = open_sheet(two_paces)
  stood = standings(tab)
  expect sections(tab, 2) == "≈18.00, ≈18.00"
  tab.type("Who races", "K1")
  expect sections(tab, 2) == "≈12.00, ≈24.00" and standings(tab) == stood
}

test "an estimate doesn't supply the ghost, even where it's the quickest" {
  tab = open_sheet("Paddler,Gate 1,Penalty 1,Finish\nAna,10,,30\nBen,,,24")
  expect sections(tab, 2) == "≈8.00, ≈16.00" and tab.texts(css("mark")) == ["10.00", "20.00"]
  expect column(tab, "sections", 2) == "10.00, 20.00"
}

test "an estimated gate has its point, its lead and a bar on each side, where the replay has it" {
  tab = open_sheet(missed_splits)
  chart(tab, "Ana, boat 1", "Ben, boat 2")
  expect figures(tab, ".lead") == "−1.00 ≈+3.00 +4.00 +4.00"
    and figures(tab, ".gain") == "−1.00 ≈+4.00 ≈+1.00 0.00"
  expect tab.name_of(css(":nth-child(2 of .buoy) .lead")) == "about +3.00"
  expect tab.name_of(css(":nth-child(2 of .bar) .gain")) == "about +4.00"

  // Gates 1, 2 and 3 are at x = 356, 616 and 876.
  dotted = [1, 2].map(number => ends(tab, ":nth-child({number} of .guess)"))
  expect dotted.map(it => (it.0.x, it.1.x)) == [(356.0, 616.0), (616.0, 876.0)]
  expect tab.count(css(".guess")) == 2 and tab.count(css(".buoy")) == 4
  for (time, doing) in [(3099, "To gate 2"), (3100, "In the eddy at gate 2")] {
    seek(tab, time)
    expect tab.texts(css(".paint-2 .doing")) == [doing]
  }
}

test "a figure is marked if either boat's time at either end is an estimate" {
  tab = open_sheet(missed_splits)
  chart(tab, "Ben, boat 2", "Cleo, boat 3")
  expect figures(tab, ".lead") == "≈+3.00 ≈+3.00 ≈+4.00 +6.00"
    and figures(tab, ".gain") == "≈+3.00 ≈0.00 ≈+1.00 ≈+2.00"
  tab.click("Compare the ghost")
  expect figures(tab, ".lead") == "0.00 ≈−4.00 −5.00 −5.00"
}

test "there's no lead beyond a run's last split" {
  tab = open_sheet(missed_splits)
  chart(tab, "Ana, boat 1", "Dev, boat 4")
  expect figures(tab, ".lead") == "+2.00" and tab.count(css(".note")) == 1
}

test "there's no lead at an untimed gate" {
  tab = open_sheet(missed_after_untimed)
  chart(tab, "Ana, boat 1", "Ben, boat 2")
  expect figures(tab, ".lead") == "≈+6.00 +8.00" and tab.count(css(".buoy")) == 2
}

test "the chart and the table share the chosen paddlers' pace, with their runs ashore" {
  tab = open_sheet(two_paces)
  chart(tab, "Ana, boat 1", "Ben, boat 2")
  expect figures(tab, ".lead") == "≈+8.00 +6.00"
  tab.type("Who races", "K1")
  expect figures(tab, ".lead") == "≈+2.00 +6.00"

  // Ana's slower run makes the usual pace 20.00 and 20.00.
  other = open_sheet(two_paces + "\nAna,K1,20.00,,40.00")
  other.type("Who races", "K1")
  other.click("Best runs")
  chart(other, "Ana, boat 1", "Ben, boat 2")
  expect figures(other, ".lead") == "≈+8.00 +6.00" and sections(other, 2) == "≈18.00, ≈18.00"
}
