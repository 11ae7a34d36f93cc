import test_tabs { BrowserTab, css, open_tab, role, wait }
import ./geometry/point { Point }
import ./helpers { ends, place, rank, seek }

with test_tabs

fn clock(tab: BrowserTab) -> F64 {
  tab.texts(css(".clock"))[0].to_float() else panic("that isn't a time")
}

test "the clock runs at the chosen speed, and stands still while it's paused" {
  tab = open_tab("/")
  tab.click("Launch")
  wait(1s)
  expect 3.8 < clock(tab) < 4.1
  tab.click("1×")
  wait(1s)
  tab.click("Pause")
  paused_at = clock(tab)
  wait(1s)
  expect 4.8 < paused_at < 5.1 and clock(tab) == paused_at
  tab.click("Resume")
  tab.click("Back to the start")
  wait(1s)
  expect clock(tab) == 0.0 and tab.is_visible("Launch")
}

test "the race waits while its tab is hidden" {
  tab = open_tab("/")
  tab.click("Launch")
  wait(1s)
  tab.hide()
  left_at = clock(tab)
  wait(1m)
  tab.show()
  wait(100ms)

  // At 4×, the first frame back is worth one second, and the rest of the 100 ms less than 0.4.
  expect 1.0 <= clock(tab) - left_at <= 1.4
}

test "the replay ends as the last boat finishes, and can be run again" {
  tab = open_tab("/")
  seek(tab, 14_600)
  tab.click("Resume")
  wait(1s)
  expect clock(tab) == 147.08
  tab.click("Race again")
  wait(500ms)
  expect 1.8 < clock(tab) < 2.1
}

test "Tom spins at gate 5 for his two seconds, and Jun at gate 9 for fifty" {
  tab = open_tab("/")
  for (time, eddies) in [
    (3466, ""), (3467, "+2 s"), (3666, "+2 s"), (3667, ""), (11_846, "+50 s"), (11_847, ""),
  ] {
    seek(tab, time)
    expect tab.texts(css(".eddy")).join(" ") == eddies
  }

  // Halfway through the penalty, his bow has swung round to face upstream.
  seek(tab, 3467)
  entered = place(tab, ".kayak.paint-1 .body")
  expect entered.distance_to(place(tab, ":nth-child(5 of .gate)")) < 15.0
  seek(tab, 3567)
  expect place(tab, ".kayak.paint-1 .body").distance_to(entered) > 50.0
  seek(tab, 3667)
  expect place(tab, ".kayak.paint-1 .body") == entered
}

test "an eddy is beside the gate that was touched, with its boat in the middle" {
  tab = open_tab("/")
  seek(tab, 3567)
  eddy = place(tab, ".eddy")

  // That's within a boat's length.
  expect eddy.distance_to(place(tab, ":nth-child(5 of .gate)")) < 52.0
  expect place(tab, ".kayak.paint-1 > :nth-child(2)") == eddy
}

test "an eddy's ring shows how much of the penalty is left" {
  tab = open_tab("/")
  seek(tab, 3517)
  expect tab.attribute(css(".countdown"), "stroke-dasharray") == "150 200"
}

test "a bow is on the finish line at the run's total, and then drifts on" {
  tab = open_tab("/")
  line = place(tab, ":nth-child(2 of .checkers)")
  seek(tab, 8897)
  expect place(tab, ".ghostly .body") == line

  // The river is running down the picture there.
  seek(tab, 9000)
  expect place(tab, ".ghostly .body").y > line.y + 10.0
}

test "the ghost's thread has the color of each section's supplier, as far as it has paddled" {
  tab = open_tab("/")
  seek(tab, 574)
  expect tab.count(css(".seam")) == 2
  seek(tab, 8897)
  for i, boat in [2, 4, 1, 2, 6, 3, 2, 5, 3, 1, 6, 1, 1] {
    expect tab.count(css(".paint-{boat}:nth-child({i + 1} of .seam)")) == 1
  }
}

test "the ghost's thread ends at its bow" {
  tab = open_tab("/")
  seek(tab, 900)
  expect ends(tab, ":nth-child(2 of .seam)")
    == (place(tab, ":nth-child(1 of .gate)"), place(tab, ".ghostly .body"))
}

test "a section keeps its supplier's color when an earlier run is deleted" {
  tab = open_tab("/")
  tab.click("Delete Tom, boat 1")
  seek(tab, 100)
  expect tab.count(css(".seam.paint-2")) == 1
  expect tab.texts(css("mark.paint-5")) == ["6.38"]
}

test "the list follows the race, and Maya is home four hundredths before Tom" {
  tab = open_tab("/")
  expect tab.texts(css(".doing"))[1..].all(it => it == "At the start")
  expect tab.texts(css(".doing"))[0] == "Everyone's best sections"
  seek(tab, 3500)
  expect tab.texts(css(".doing"))[..4]
    == ["As Maya, to gate 6", "In the eddy at gate 5", "To gate 5", "To gate 5"]
  expect ["ghost", "1", "6", "3", "4", "2", "5"].map(boat => rank(tab, boat)).join("") == "0123456"
  seek(tab, 9641)
  expect tab.texts(css(".entrant .total")) == ["88.97"]
  seek(tab, each(9642, 9645))
  expect tab.texts(css(".entrant .total")) == ["88.97", "96.42"]
  seek(tab, 14_708)
  expect ["ghost", "3", "1", "2", "4", "5", "6"].map(boat => rank(tab, boat)).join("") == "0123456"
  expect tab.texts(css(".doing"))[..4]
    == ["The ideal run", "Finished 2nd", "Finished 3rd", "Finished 1st"]
}

test "the keys step the clock, but not from inside a form" {
  tab = open_tab("/")
  for key in ["j", "l", "l", ".", ".", ",", "n", "l"] { tab.press(key) }
  expect clock(tab) == 2.01 and tab.value("Paddler's name") == "l"
  tab.press("escape")
  tab.click("Discard")
  tab.press("k")
  expect tab.is_visible("Pause")
}

test "the keys list themselves, turn Close-up on, and put the chart away" {
  tab = open_tab("/")
  tab.press("?")
  expect tab.is_visible(role(:dialog, "Keys"))
  tab.click("Close")
  expect tab.count(css("dialog")) == 0 and tab.attribute("Close-up", "aria-pressed") == "false"
  tab.press("c")
  expect tab.attribute("Close-up", "aria-pressed") == "true"
  tab.click("Closest contest: 0.04 s")
  expect tab.count(css(".charted")) == 1 and tab.count(css(".tile[aria-pressed=true]")) == 2
  tab.press("escape")
  expect tab.count(css(".charted, .leads, .gains, .tile[aria-pressed=true]")) == 0
}

fn middle_of_view(tab: BrowserTab) -> Point {
  box = (tab.attribute(css(".stage"), "viewBox") else "").split(' ')
    .list()
    .filter_map(it => it.to_float())
  Point { x: box[0] + box[2] / 2.0, y: box[1] + box[3] / 2.0 }
}

test "the close-up follows the leader, or the boat that's picked, and lets go for the chart" {
  tab = open_tab("/")
  gate = place(tab, ":nth-child(4 of .gate)")
  tab.click("Close-up")
  wait(1s)
  seek(tab, 2788)
  expect middle_of_view(tab).distance_to(gate) < 0.2
  tab.click("Compare Freya, boat 5")
  seek(tab, 3064)
  expect middle_of_view(tab).distance_to(gate) < 0.2
  tab.click("Compare Tom, boat 1")
  wait(1s)
  expect middle_of_view(tab) == Point { x: 600.0, y: 320.0 }
}
