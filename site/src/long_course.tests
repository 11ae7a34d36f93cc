// A full field on 22 timed gates has to be readable, even on a phone.
import test_tabs { css }
import ./helpers { open_race }
import ./rules/fixtures { championship }

with test_tabs

test "a phone shows the standings and every section's supplier without scrolling sideways" {
  set_time_limit(120s)
  tab = open_race(championship())
  tab.resize(390, 800)
  expect tab.texts(css(".supplier")).has("11 Maximiliane Featherstonehaugh")
  table = tab.bounding_box(css(".sections"))
  for row in 1..=23 {
    name = tab.bounding_box(css(".sections tr:nth-child({row}) .supplier"))
    expect name.x + name.width <= table.x + table.width
  }

  expect not tab.overflows_horizontally(css("html"))
  expect tab.bounding_box(css("table[aria-label='Standings in K1']")).width <= table.width
}
