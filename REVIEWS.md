# Reviews

## 2027-01-08, at 38dadb4

I drove the built page in Chromium. No total, place or ghost was wrong. There are four bugs: two lose
runs once the browser's storage has filled, and two are in the chart.

### What I tried

- 70 generated sheets of 1 to 30 gates, with ties, missing splits, untimed gates and 50s. For everyone,
  a class and a paddler, I compared the totals, the ghost, the sections and 171 charts' bars with a model
  of my own. All agreed, except that rounding put an estimate up to 0.08 s from its exact share.
- Sheets with quotes, formulas, markup, accents, semicolons and decimal commas, and their downloads
  opened again. Empty, doubled and Latin-1 sheets, which are refused. 300 runs, which open in about 1 s.
- Enter, Escape and shortcuts in the form, double clicks, Undo under a choice, and a refused change of gates.
- A link opened twice and cut short, a half-typed run through a reload, two tabs, a killed browser,
  a store that's cut short, and a full one. Charts on a desktop and at 390 pixels.

### Bugs

"Club" is the sheet in TICKET.md's cases 1 to 4. To fill the storage, I opened sheets of 300 runs on
25 gates. The 24th brought up "Your changes couldn't be saved on this device." That's about 7,000 runs,
so the first two bugs will be rare.

**1. Once that notice is dismissed, later runs are lost without a word.**

- Input: open Club, fill the storage, and press Dismiss on the notice. Go back to Club, and a minute
  later add Eve, with a finish of 70. Save the run, kill the browser, and open Club again.
- Right: Eve is there, or the page said that she couldn't be saved. README.md says that a saved run
  outlasts a killed browser, and the notice that was dismissed was about an earlier change.
- Seen: the form closed and Eve was in the results, with no warning anywhere on the page. After the
  kill she was gone. A reload does ask first, but a killed browser can't.

**2. A tab whose save has failed stops saving for good if another tab then saves, however much room is made.**

- Input: fill the storage in tab A. In tab B, just choose the sample under Races. In A, delete four of
  the large races, add Gus to Club, and reload, agreeing to leave.
- Right: there's room, so Gus and the deletions are saved. They are if tab B saves nothing.
- Seen: A went on saying that changes couldn't be saved, and not why. After the reload Gus was gone, and
  the deleted races were back. A doesn't show B's new runs either, though it never overwrote them. If
  the notice has been dismissed, as in bug 1, A says nothing until it's left.

**3. A screen reader isn't given the chart's figures, and so never says "about" for them.**

- Input: open Club, and pick Ana and then Ben. Start Chromium with `--force-renderer-accessibility`,
  and show the page's tree at chrome://accessibility, with the API set to "linux".
- Right: the lead at gate 2 is there as "about +3.00". TICKET.md and README.md say so of every figure
  that rests on an estimate.
- Seen: the chart is one image, "The river, bent into a chart of time gained and lost", without that
  lead or the estimated gains, and this chart has no slider. The table's cells do say "about". So does
  the chart in Chromium's inner "blink" tree, which isn't the one that a screen reader gets. I had no
  real screen reader to try.

**4. Leads of 100 s or more run into each other.**

- Input: 18 timed gates, in a window 1300 pixels wide. Ana takes 5.00 for each section. Ben takes 5.10,
  and has a 50 at gates 3 and 5. Pick both. It also happens on 7 gates at 390 pixels, with 50s at 2 and 3.
- Right: each lead can be read. README.md says that there's a slider if there's no room for them all.
- Seen: from gate 5 on, each lead's plus covers part of the last digit of the one before, so "+100.60"
  looks like "+100.6C". There's no slider.

### For the owner to decide

README.md gives each of these, so none is counted as a bug.

- **Where nobody has timed a section, the guess of 6 s a gate can invent a large lead.** On 3 gates, Ana
  has 20, a blank, 60 and 80, and Ben has only his finish of 80. Her sections are 20.00, ≈20.00, ≈20.00
  and 20.00, but his are ≈30.76, ≈9.23, ≈9.23 and ≈30.78. The chart has her ≈10.76 ahead at gate 1, and
  ≈10.78 behind at gate 3. Should the guess be scaled to the splits that there are?
- **The ghost can lose to a run whose sections are all shown.** On 1 gate, Ana has 10 and 30, and Ben only
  his finish of 24. He has ≈8.00 and ≈16.00, beside the ghost's 10.00 and 20.00. The page says why. This
  is README.md's open question, and it follows SPEC.md.
- **A link that's cut off just after its last dot opens as a race with no title,** which is a blank line
  under Races.
