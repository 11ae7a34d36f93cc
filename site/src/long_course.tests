// A full field on 22 timed gates has to be readable, even on a phone.
import test_tabs { BrowserTab, css, wait }
import ./helpers { open_race }
import ./rules/fixtures { championship, race_of }

with test_tabs

test "a phone shows the standings and every section's supplier without scrolling sideways" {
  set_time_limit(120s)
  tab = open_race(championship())
  tab.resize(390, 800)
  expect tab.texts(css(".supplier")).has("11 Maximiliane Featherstonehaugh")
  table = tab.bounding_box(css(".sections"))
  for row in 1..=23 {
    name = tab.bounding_box(css(".sections tr:nth-child({row}) .supplier"))
    expect name.x + name.width <= table.x + table.width
  }

  expect not tab.overflows_horizontally(css("html"))
  expect tab.bounding_box(css("table[aria-label='Standings in K1']")).width <= table.width
}

fn expect_no_overlap(tab: BrowserTab, selector: Str) {
  boxes = List.filled_by(
    tab.count(css(selector)),
    i => tab.bounding_box(css(":nth-child({i + 1} of {selector})")),
  )
  expect boxes.size > 10
  for i, box in boxes {
    for other in boxes[..i] {
      expect min(box.x + box.width, other.x + other.width) <= max(box.x, other.x)
        or min(box.y + box.height, other.y + other.height) <= max(box.y, other.y)
    }
  }
}

test "no gate numbers overlap on a phone" {
  set_time_limit(120s)
  tab = open_race(race_of(["? ".repeat(each(22, 30)) + "90"]))
  tab.resize(390, 800)
  wait(2s)
  expect_no_overlap(tab, ".board")
}
