// A full field on 22 timed gates has to be readable, even on a phone.
import test_tabs { BrowserTab, css, open_blank_tab, wait }
import ./helpers { chart, place }
import ./rules/fixtures { championship, race_of }
import ./rules/race { Race }
import ./rules/sheet

with test_tabs

fn open_on_a_phone(race: Race, has_touch_screen: Bool = false) -> BrowserTab {
  tab = open_blank_tab()
  if has_touch_screen { tab.add_touch_screen() }
  tab.visit("/#race={sheet.to_link(race)}")
  tab.resize(390, 800)
  tab
}

test "a phone shows the standings and every section's supplier without scrolling sideways" {
  set_time_limit(120s)
  tab = open_on_a_phone(championship())
  expect tab.texts(css(".supplier")).has("11 Maximiliane Featherstonehaugh")
  table = tab.bounding_box(css(".sections"))
  for row in 1..=23 {
    name = tab.bounding_box(css(".sections tr:nth-child({row}) .supplier"))
    expect name.x + name.width <= table.x + table.width
  }

  expect not tab.overflows_horizontally(css("html"))
  expect tab.bounding_box(css("table[aria-label='Standings in K1']")).width <= table.width
}

fn expect_no_overlap(tab: BrowserTab, selector: Str) {
  boxes = List.filled_by(
    tab.count(css(selector)),
    i => tab.bounding_box(css(":nth-child({i + 1} of {selector})")),
  )
  expect boxes.size > 10
  for i, box in boxes {
    for other in boxes[..i] {
      expect min(box.x + box.width, other.x + other.width) <= max(box.x, other.x)
        or min(box.y + box.height, other.y + other.height) <= max(box.y, other.y)
    }
  }
}

test "no gate numbers overlap on a phone" {
  set_time_limit(120s)
  tab = open_on_a_phone(race_of(["? ".repeat(each(22, 30)) + "90"]))
  wait(2s)
  expect_no_overlap(tab, ".board")
  for step in ["Compare Boat 1, boat 1", "Compare the ghost"] { tab.click(step) }
  expect_no_overlap(tab, ".gate-number:not(:empty)")
}

test "the keyboard reads every lead" {
  set_time_limit(120s)
  tab = open_on_a_phone(championship())
  chart(tab, "Ana, boat 1", "Ben, boat 3")
  expect tab.texts(css(".lead, .reader p")) == ["+52.50", "Lead of Ana at the finish: +52.50"]
  for gate in reverse 1..=22 {
    tab.press_in("Read the lead at a gate", "left")
    lead = match gate {
      1 => "0.00"
      2..=3 => "+0.50"
      4..=8 => "+2.50"
      else => "+52.50"
    }

    expect tab.texts(css(".lead, .reader p")) == [lead, "Lead of Ana at gate {gate}: {lead}"]
  }
}

test "a finger on the chart reads the lead at the nearest gate" {
  set_time_limit(120s)
  tab = open_on_a_phone(championship(), has_touch_screen: true)
  chart(tab, "Ana, boat 1", "Ben, boat 3")
  tab.finger_down(css(".stage"), place(tab, ":nth-child(13 of .buoy)").x - 5.0, 300.0)
  tab.finger_up()
  expect tab.texts(css(".reader p")) == ["Lead of Ana at gate 13: +52.50"]
}

test "a 50 s penalty's bar is cut short and marked, so that the others can be compared" {
  set_time_limit(120s)
  tab = open_on_a_phone(championship())
  chart(tab, "Ana, boat 1", "Ben, boat 3")
  for (gate, height) in [(2, 7.6), (4, 30.4), (9, 38.0)] {
    expect tab.attribute(css(":nth-child({gate} of .bar) rect"), "height")?.to_float() == height
  }

  expect tab.texts(css(".bar:has(.cut)")) == ["+50.00"]
  expect tab.texts(css(".cut-note")) == ["Broken bars are cut short"]
  tab.click("Compare Ben, boat 4")
  expect tab.count(css(".cut, .cut-note")) == 0
}

// Each leg takes `each_leg` seconds. A gate in `missed` has no split, and has the penalty.
fn steady(gates: Int, each_leg: Int, missed: [Int] = [], penalty: Int = 0) -> Text {
  List
    .filled_by(gates + 1, i => if missed.has(i + 1) {
      "?+{penalty}"
    } else {
      "{(i + 1) * each_leg}"
    })
    .join(" ")
}

fn expect_legible_figures(tab: BrowserTab) {
  stage = tab.bounding_box(css(".stage"))
  boxes = tab.bounding_boxes(css(".gain, .lead, .gains .caption, .cut-note"))
  for i, box in boxes {
    expect not boxes[..i].any(other => other.overlaps(box))
    expect stage.x <= box.x and box.x + box.width <= stage.x + stage.width
    expect stage.y <= box.y and box.y + box.height <= stage.y + stage.height
  }
}

test "all 23 bars have their figures on a phone, with three estimated" {
  set_time_limit(120s)
  tab = open_on_a_phone(race_of([steady(22, 4), steady(22, 5, missed: [6, 7])]))
  chart(tab, "Boat 1, boat 1", "Boat 2, boat 2")
  expect tab.texts(css(".gain"))
    == List.filled_by(23, i => if 5 <= i <= 7 { Text("≈+1.00") } else { "+1.00" })
  expect_legible_figures(tab)
  expect not tab.overflows_horizontally(css("html"))

  slider = "Read the lead at a gate"
  tab.type(slider, "5")
  expect tab.texts(css(".lead, .reader p")) == ["≈+6.00", "Lead of Boat 1 at gate 6: about ≈+6.00"]
  expect tab.attribute(slider, "aria-valuetext") == "Lead of Boat 1 at gate 6: about +6.00 seconds"
}

test "long estimates don't run into each other, the caption or the edge" {
  set_time_limit(120s)
  (gates, penalty) = each((7, 50), (22, 1000))
  first = steady(gates, 4, missed: [2, 3], penalty: penalty)
  second = steady(gates, 5, missed: [5, 6], penalty: penalty)
  tab = open_on_a_phone(race_of([first, second]))
  chart(tab, "Boat 1, boat 1", "Boat 2, boat 2")
  expect tab.count(css(".gain")) == gates + 1
  expect_legible_figures(tab)
}
