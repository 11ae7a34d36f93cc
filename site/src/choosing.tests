// Choosing who races.
import test_tabs { BrowserTab, css, open_tab, wait }
import ./helpers {
  choose_race, column, copied_link, downloaded, open_race, open_sheet, sample_title, seek,
  standings, switch_timing,
}
import ./rules/fixtures { championship, three_classes, two_paces }

with test_tabs

fn choose(tab: BrowserTab, who: Str, runs: Str) {
  tab.type("Who races", who)
  tab.click(runs)
}

fn afloat(tab: BrowserTab) -> Text { tab.texts(css(".kayak .digits")).join(" ") }
fn picked(tab: BrowserTab) -> List<Text> { tab.texts(css(".tile[aria-pressed=true] .bib")) }
fn ghost(tab: BrowserTab) -> Text { tab.texts(css(".summary"))[0] }

test "a class's best runs race a ghost of all its runs" {
  tab = open_sheet(three_classes)
  for step in ["Compare Ana, boat 1", "Compare Ana, boat 4"] { tab.click(step) }
  choose(tab, "K1", "Best runs")
  expect afloat(tab) == "1 2 3" and tab.is_visible("3 of 9 runs on the water")
  expect picked(tab) == ["1"] and column(tab, "results", 1) == "1st, 1st, 3rd"
  expect ghost(tab)
    == "The best sections of K1 add up to 46.50, which is 3.50 s quicker than the winner."
  expect column(tab, "sections", 3) == "7 Ben, 6 ana"
  expect tab.texts(css("mark.paint-7")) == ["19.50"] and tab.texts(css("mark.paint-6")) == ["27.00"]
  seek(tab, 100)
  expect tab.texts(css(".entrant"))[0] == "Ghost of K1 As Ben, to gate 1"
  expect tab.count(css(".seam.paint-7")) == 1
  seek(tab, 5300)
  expect tab.texts(css(".doing"))[1..] == ["Finished 1st", "Finished 1st", "Finished 3rd"]
  choose(tab, "Everyone", "All runs")
  expect picked(tab) == ["1"]
}

test "a choice changes no standing, and nothing that's saved, downloaded or linked" {
  set_time_limit(120s)
  tab = open_sheet(three_classes)
  (stood, saved, link) = (standings(tab), tab.stored(:unsent, "logbook"), copied_link(tab))
  choose(tab, each("K1", "Eli (No class)"), "Best runs")
  expect standings(tab) == stood and tab.stored(:unsent, "logbook") == saved
  expect downloaded(tab) == three_classes and copied_link(tab) == link
  tab.visit(link)
  for it in [tab, open_tab(link, browser: "phone")] {
    expect afloat(it) == "1 2 3 4 5 6 7 8 9" and standings(it) == stood
  }
}

test "a paddler races her own runs and her own ghost" {
  tab = open_sheet(three_classes)
  choose(tab, "Ana (K1)", "All runs")
  expect afloat(tab) == "1 6" and tab.is_visible("Closest contest: 48.00 s")
  expect ghost(tab).starts_with("The best sections of Ana (K1) add up to 47.00")
  for step in ["Compare Ana, boat 1", "Compare the ghost"] { tab.click(step) }
  expect tab.texts(css(".lead")) == ["0.00", "−3.00"]
}

test "a paddler's ghost is compared with their best run, and a class's with the winner" {
  tab = open_sheet(two_paces)
  tab.type("Who races", "Cleo (C1)")
  expect ghost(tab).ends_with("add up to 30.00, which is level with their best run.")
  tab.type("Who races", each("K1", "C1"))
  expect ghost(tab).ends_with("add up to 30.00, which is level with the winner.")
}

test "a paddler with no finish still has a best run" {
  tab = open_sheet(three_classes)
  choose(tab, "C1", "Best runs")
  expect afloat(tab) == "4 5" and ghost(tab).contains("add up to 52.50")
  expect not tab.screen().contains("Closest contest")
}

test "a ghost borrows nothing from another class, and the gates go by the whole race" {
  tab = open_sheet(three_classes)
  choose(tab, "No class", "All runs")
  seek(tab, 5500)
  expect tab.texts(css(".entrant"))[0] == "Ghost of No class No section to gate 2"
  expect ghost(tab).contains("no run of No class has both") and tab.count(css(".offer")) == 0
  switch_timing(tab, 2)
  expect tab.is_visible("Ana has a time at gate 2, so it can't be made untimed.")
}

test "the water and the standings follow a change, from this tab or another" {
  set_time_limit(120s)
  tab = open_sheet(three_classes)
  choose(tab, "K1", "All runs")
  tab.click("Edit Ben, boat 2")
  tab.type("Time at the finish", "47.00")
  for step in ["Save run", "Closest contest: 0.50 s"] { tab.click(step) }
  expect tab.texts(css(".verdict")) == ["7 Ben beats 3 Cleo by 0.50 s"]
  tab.click("Best runs")

  other = open_tab("/")
  other.click("Edit ana, boat 6")
  other.type("Penalty at gate 1", "")
  other.click("Save run")
  expect afloat(tab) == "2 3 6" and other.is_visible("9 of 9 runs on the water")
  expect standings(tab)[1..4] == [
    "1st Ana 50.00 48.00 (best) 0.00",
    "2nd Ben 49.00 (best) 52.50 +1.00",
    "3rd Cleo 53.00 (best) 53.10 +5.00",
  ]
}

test "deleting the last run of whoever is chosen chooses everyone, and Undo leaves it so" {
  tab = open_sheet(three_classes)
  choose(tab, "Dev (C1)", "All runs")
  tab.click("Delete Dev, boat 5")
  expect tab.value("Who races") == "everyone" and tab.is_visible("8 of 8 runs on the water")
  tab.click("Undo")
  expect tab.is_visible("9 of 9 runs on the water") and tab.is_visible("Add a run for Dev in C1")
}

test "a paddler stays chosen when the run that spelled her name goes" {
  tab = open_sheet(three_classes)
  choose(tab, "Ana (K1)", "All runs")
  tab.click("Delete Ana, boat 1")
  expect afloat(tab) == "6" and tab.value("Who races") == "paddler-6"
  expect ghost(tab).starts_with("The best sections of ana (K1)")
}

test "either half of the choice puts the replay back at the start" {
  tab = open_sheet(three_classes)
  tab.click("Launch")
  wait(500ms)
  (who, runs) = each(("K1", "All runs"), ("Everyone", "Best runs"))
  choose(tab, who, runs)
  wait(500ms)
  expect tab.texts(css(".clock")) == ["0.00"] and tab.is_visible("Launch")
}

test "another race opens with all its runs, even if it has the class that was chosen" {
  tab = open_sheet(three_classes)
  choose(tab, "No class", "Best runs")
  for title in [sample_title, "Club night"] { choose_race(tab, title) }
  expect tab.is_visible("9 of 9 runs on the water")
}

test "ten boats have ten colors, which are the same on the river, in its list and in the results" {
  set_time_limit(120s)
  tab = open_race(championship())
  choose(tab, "K1", "All runs")
  expect afloat(tab) == "1 2 3 4 11 12 13 14 21 22"
  for color in 0..10 {
    boats = tab.texts(css(".kayak.paint-{color}"))
    expect boats.size == 1 and tab.texts(css(".entrant.paint-{color} .bib")) == boats
    expect tab.texts(css(".results .paint-{color}")) == boats
  }
}

test "a supplier ashore doesn't sew the ghost's thread in the color of a boat on the water" {
  rows = "Ana,K1,10,,20\n" + "Ben,C1,,,\n".repeat(9) + "Ana,K1,9,,30"
  tab = open_sheet("Paddler,Class,Gate 1,Penalty 1,Finish\n" + rows)
  choose(tab, "K1", "Best runs")
  seek(tab, 100)
  expect tab.texts(css(".kayak.paint-1")) == ["1"]
  expect tab.count(css(".seam.paint-0")) == 1 and tab.texts(css("mark.paint-0")) == ["9.00"]
}

test "a class's results show even if the whole race's were on their second page" {
  set_time_limit(120s)
  tab = open_race(championship())
  tab.click("Next page")
  choose(tab, "K1", "Best runs")
  expect column(tab, "results", 1) == "1st, 2nd, 3rd, 4th, 5th"
}

test "a boat that was unpicked by being deleted isn't picked again by Undo" {
  tab = open_sheet(three_classes)
  for step in ["Closest contest: 0.00 s", "Delete Ana, boat 1", "Undo"] { tab.click(step) }
  expect picked(tab) == ["2"]
}
