// A course where every gate is judged, but only some are timed.
import test_tabs { css, wait }
import ./helpers { column, ends, open_sheet, place, seek }
import ./rules/fixtures { few_splits }

with test_tabs

test "the ghost takes whole sections, with the penalties at their untimed gates" {
  tab = open_sheet(few_splits)
  expect column(tab, "results", 2) == "3 Cleo, 2 Ben, 4 Dev, 1 Ana"
  expect column(tab, "results", 5) == "49.00, 50.00, 51.50, 52.00"
  expect tab.texts(css(".sections tbody tr")) == [
    "To gate 2 20.50 (2 s) 20.50 21.00 – (4 s) 22.00",
    "To the finish 29.00 31.50 (2 s) 29.00 – 29.50",
  ]
  expect tab.texts(css("mark.paint-1")) == ["20.50"] and tab.texts(css("mark.paint-2")) == ["29.00"]
  expect tab.has_text(
    css(".summary"),
    "49.50, which is 0.50 s slower than the winner, whose missing splits",
  )
}

test "the ghost spins at each gate where its supplier did" {
  tab = open_sheet(few_splits)
  for (time, doing) in [
    (924, "As Ana, to gate 1"), (925, "In the eddy at gate 1"), (1124, "In the eddy at gate 1"),
    (1125, "As Ana, to gate 2"), (2049, "As Ana, to gate 2"), (2050, "As Ben, to gate 3"),
    (2949, "As Ben, to gate 3"), (2950, "In the eddy at gate 3"), (3149, "In the eddy at gate 3"),
    (3150, "As Ben, to gate 4"), (4949, "As Ben, to the finish"), (4950, "The ideal run"),
  ] {
    seek(tab, time)
    expect tab.texts(css(".paint-ghost .doing")) == [doing]
    expect tab.texts(css(".paint-ghost .eddy")).has("+2 s") == doing.contains("eddy")
  }

  // Its thread changes color at gate 2.
  wait(2s)
  gate = place(tab, ":nth-child(2 of .gate)")
  expect ends(tab, ".seam.paint-1").1 == gate and ends(tab, ".seam.paint-2").0 == gate
}
