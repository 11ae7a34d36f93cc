import test_tabs { BrowserTab, css, open_tab, wait }
import ./helpers { ends, figures, open_race, place, seek }
import ./rules/fixtures { race_of }

with test_tabs

test "picking two paddlers charts the lead at each gate, and what each section did to it" {
  tab = open_tab("/")
  tab.click("Compare Tom, boat 1")
  expect tab.count(css(".lead")) == 0 and tab.is_visible("Now pick a rival for Tom.")
  tab.click("Compare Maya, boat 3")
  wait(2s)
  expect figures(tab, ".verdict") == "3 Maya beats 1 Tom by 0.04 s"
  expect figures(tab, ".legend") == "↑ Tom ahead ↓ Maya ahead"
  expect figures(tab, ".lead")
    == "+0.12 +0.68 +1.18 +1.35 −0.68 −1.29 −2.09 −2.56 −2.70 −2.06 −1.87 −0.91 −0.04"
  expect figures(tab, ".gain")
    == "+0.12 +0.56 +0.50 +0.17 −2.03 −0.61 −0.80 −0.47 −0.14 +0.64 +0.19 +0.96 +0.87"
  expect tab.count(css(".bar.paint-1")) == 8 and tab.count(css(".buoy.paint-1")) == 4

  // The scale runs from 2 s up at y = 84 to 3 s down at y = 390.
  expect figures(tab, ".tick") == "3 s 2 s 1 s 1 s 2 s"
  expect tab.attribute(css(":nth-child(1 of .tick)"), "y")?.to_float() == 380.0
  expect tab.attribute(css(".grid > :nth-child(1 of .rule)"), "d") == "M0 390H1200"
  expect place(tab, ":nth-child(4 of .buoy)").y == 123.8
  expect place(tab, ":nth-child(9 of .buoy)").y == 371.6

  // The biggest loss hangs from the line just after gate 4, at the bars' full height.
  expect tab.attribute(css(":nth-child(5 of .bar) rect"), "x")?.to_float() == 419.0
  expect tab.attribute(css(":nth-child(5 of .bar) rect"), "y")?.to_float() == 0.0
  expect tab.attribute(css(":nth-child(5 of .bar) rect"), "height")?.to_float() == 38.0
}

test "only the two picked boats race on the chart" {
  tab = open_tab("/")
  tab.click("Closest contest: 0.04 s")
  wait(2s)
  seek(tab, 2923)
  expect tab.count(css(".kayak")) == 2

  // Maya is at gate 4, in a lane that's 0.3 of the river's 36 from its middle. The SVG has
  // each coordinate to a tenth, which can put the distance out by 0.15.
  bow = place(tab, ".kayak.paint-3 .body")
  expect bow.distance_to(place(tab, ":nth-child(4 of .buoy)")).is_near(10.8, 0.15)
}

test "a third pick replaces the second, and the line is dotted on both sides of a missing split" {
  tab = open_tab("/")
  tab.click("Closest contest: 0.04 s")
  tab.click("Compare Kofi, boat 4")
  wait(2s)
  expect figures(tab, ".verdict") == "3 Maya beats 4 Kofi by 3.73 s"
  expect tab.count(css(".buoy")) == 13 and tab.count(css(".guess")) == 2
  expect figures(tab, ".note") == "Dotted where a split is missing"
  expect tab.texts(css(".gain"))[6..8] == ["≈+0.25", "≈+0.62"]
  tab.click("Compare the ghost")
  expect figures(tab, ".verdict") == "Ghost beats 3 Maya by 7.45 s"
}

fn bars(tab: BrowserTab, name: Str) -> List<F64?> {
  List.filled_by(
    tab.count(css(".bar")),
    i => tab.attribute(css(":nth-child({i + 1} of .bar) rect"), name)?.to_float(),
  )
}

test "each side of a missing split has a bar and a dotted line, which goes on from the last split" {
  tab = open_race(race_of(["10 ? 30 41 ?", "10 20 32 42 50"]))
  tab.click("Compare Boat 1, boat 1")
  tab.click("Compare Boat 2, boat 2")
  wait(2s)
  expect figures(tab, ".gate-number") == "Start 1 2 3 4 Finish"
  expect figures(tab, ".paint-1 > .legend") == "↑ Boat 1 ahead"
  expect ["level", "paint-1", "paint-2"].map(it => figures(tab, ".bar.{it}"))
    == ["0.00", "≈+0.91 ≈+1.09", "−1.00"]

  // The start is at x = 96, and each section is 208 wide.
  expect bars(tab, "x") == [99.0, 307.0, 515.0, 723.0]
  expect bars(tab, "width") == [202.0, 202.0, 202.0, 202.0]
  expect bars(tab, "height") == [0, 91, 109, 100].map(gain => some(38.0 * F64(gain) / 109.0))
  guesses = [1, 2, 3].map(number => ends(tab, ":nth-child({number} of .guess)"))
  expect guesses.map(it => (it.0.x, it.1.x)) == [(304.0, 512.0), (512.0, 720.0), (928.0, 1136.0)]
  expect tab.count(css(".guess")) == 3
}

test "the river goes back to its bed, even from halfway through bending" {
  tab = open_tab("/")
  bed = tab.attribute(css(".shallows"), "d")
  tab.click("Closest contest: 0.04 s")
  wait(500ms)
  expect tab.attribute(css(".shallows"), "d") != bed
  tab.click(each("Back to the river", "Compare Tom, boat 1"))
  wait(2s)
  expect tab.attribute(css(".shallows"), "d") == bed and tab.count(css(".kayak")) == 7
}

test "a paddler's two runs are told apart on the chart" {
  tab = open_tab("/")
  tab.click("Edit Tom, boat 1")
  name = each("Maya", "MAYA")
  tab.type("Paddler's name", name)
  tab.press("enter")
  tab.click("Save run")
  expect tab.is_visible("Closest contest: 1.34 s")
  tab.click("Compare Maya, boat 3")
  tab.click("Compare {name}, boat 1")
  expect figures(tab, ".legend") == "↑ Maya (boat 3) ahead ↓ {name} (boat 1) ahead"
}
