# Reviews

## 2027-01-08, at 38dadb4

I drove the built page in Chromium. No total, place or ghost was wrong. There are four bugs: two lose
runs once the browser's storage has filled, and two are in the chart.

### What I tried

- 70 generated sheets of 1 to 30 gates, with ties, missing splits, untimed gates and 50s. For everyone,
  a class and a paddler, I compared the totals, the ghost, the sections and 171 charts' bars with a model
  of my own. All agreed, except that rounding put an estimate up to 0.08 s from its exact share.
- Sheets with quotes, formulas, markup, accents, semicolons and decimal commas, and their downloads
  opened again. Empty, doubled and Latin-1 sheets, which are refused. 300 runs, which open in about 1 s.
- Enter, Escape and shortcuts in the form, double clicks, Undo under a choice, and a refused change of gates.
- A link opened twice and cut short, a half-typed run through a reload, two tabs, a killed browser,
  a store that's cut short, and a full one. Charts on a desktop and at 390 pixels.

### Bugs

"Club" is the sheet in TICKET.md's cases 1 to 4. To fill the storage, I opened sheets of 300 runs on
25 gates. The 24th brought up "Your changes couldn't be saved on this device." That's about 7,000 runs,
so the first two bugs will be rare.

**1. Once that notice is dismissed, later runs are lost without a word.**

- Input: open Club, fill the storage, and press Dismiss on the notice. Go back to Club, and a minute
  later add Eve, with a finish of 70. Save the run, kill the browser, and open Club again.
- Right: Eve is there, or the page said that she couldn't be saved. README.md says that a saved run
  outlasts a killed browser, and the notice that was dismissed was about an earlier change.
- Seen: the form closed and Eve was in the results, with no warning anywhere on the page. After the
  kill she was gone. A reload does ask first, but a killed browser can't.

**2. A tab whose save has failed stops saving for good if another tab then saves, however much room is made.**

- Input: fill the storage in tab A. In tab B, just choose the sample under Races. In A, delete four of
  the large races, add Gus to Club, and reload, agreeing to leave.
- Right: there's room, so Gus and the deletions are saved. They are if tab B saves nothing.
- Seen: A went on saying that changes couldn't be saved, and not why. After the reload Gus was gone, and
  the deleted races were back. A doesn't show B's new runs either, though it never overwrote them. If
  the notice has been dismissed, as in bug 1, A says nothing until it's left.

**3. A screen reader isn't given the chart's figures, and so never says "about" for them.**

- Input: open Club, and pick Ana and then Ben. Start Chromium with `--force-renderer-accessibility`,
  and show the page's tree at chrome://accessibility, with the API set to "linux".
- Right: the lead at gate 2 is there as "about +3.00". TICKET.md and README.md say so of every figure
  that rests on an estimate.
- Seen: the chart is one image, "The river, bent into a chart of time gained and lost", without that
  lead or the estimated gains, and this chart has no slider. The table's cells do say "about". So does
  the chart in Chromium's inner "blink" tree, which isn't the one that a screen reader gets. I had no
  real screen reader to try.

**4. Leads of 100 s or more run into each other.**

- Input: 18 timed gates, in a window 1300 pixels wide. Ana takes 5.00 for each section. Ben takes 5.10,
  and has a 50 at gates 3 and 5. Pick both. It also happens on 7 gates at 390 pixels, with 50s at 2 and 3.
- Right: each lead can be read. README.md says that there's a slider if there's no room for them all.
- Seen: from gate 5 on, each lead's plus covers part of the last digit of the one before, so "+100.60"
  looks like "+100.6C". There's no slider.

### For the owner to decide

README.md gives each of these, so none is counted as a bug.

- **Where nobody has timed a section, the guess of 6 s a gate can invent a large lead.** On 3 gates, Ana
  has 20, a blank, 60 and 80, and Ben has only his finish of 80. Her sections are 20.00, ≈20.00, ≈20.00
  and 20.00, but his are ≈30.76, ≈9.23, ≈9.23 and ≈30.78. The chart has her ≈10.76 ahead at gate 1, and
  ≈10.78 behind at gate 3. Should the guess be scaled to the splits that there are?
- **The ghost can lose to a run whose sections are all shown.** On 1 gate, Ana has 10 and 30, and Ben only
  his finish of 24. He has ≈8.00 and ≈16.00, beside the ghost's 10.00 and 20.00. The page says why. This
  is README.md's open question, and it follows SPEC.md.
- **A link that's cut off just after its last dot opens as a race with no title,** which is a blank line
  under Races.

## 2027-01-08, a second review, at 5475bdc

I drove the built page in Chromium, and looked where the review above didn't. No total, place, standing
or ghost was wrong. There are three more bugs, all small. The code hasn't changed, so the four above stand.

### What I tried

- 12 sessions of 70 random steps: adding, editing, deleting and restoring runs, changing gates, choosing,
  picking, playing, resizing and reloading. After each step I compared the results, the standings, the
  ghost and the recorded sections with a model of my own. While the replay was stopped I also checked one
  boat's eddies and finish, to the hundredth. All agreed.
- The form's suggestions, an input method, 13 shapes of paste, and odd numbers of gates. Shortcuts in menus
  and dialogs, a double tap on Delete, sorting, paging, both sliders, the close-up, and charts with no leads.
- Blocked storage, Back and Forward, a frozen tab, a race that's deleted in another tab, a link that's
  opened under a form, and a tab with the page from before classes.
- Sheets of up to 2,400 runs on 25 gates, which open in 12 s. With no GPU, the replay draws about 20
  frames a second for 30 boats, and 5 for 100.

### Bugs

**5. A tab whose race was deleted elsewhere goes on changing race by itself, so a run lands in the wrong one.**

- Input: in tab A, open Club as Monday.csv and then as Copy.csv. Open tab B, which shows Copy. In A, delete
  Copy. B now shows Monday, so add Eve there. In A, open Club as Tuesday.csv. Back in B, add Fay.
- Right: B stays on Monday, where the coach is entering runs, and Fay joins Eve. That's what happens if B
  got to Monday through Races.
- Seen: B changed to Tuesday with no notice, and Fay was saved in Tuesday. The title over the river had
  changed, but the form doesn't name its race.

**6. A race can open on a later page of its results, without its winner.**

- Input: open a sheet of 26 runs, and go to the second page of Results. Then open another sheet of 26 runs.
- Right: the new race's results begin at 1st, since nobody has turned its page.
- Seen: they had just one row, for 26th place, over "26–26 of 26".

**7. On a phone, a long name runs into the chart's note.**

- Input: at 390 pixels, on 3 gates, the crew "Peter Hochschorner / Pavol Hochschorner" has 10, a blank,
  30 and 40. Ben has 8, 19, 31 and 41. Pick the crew and then Ben.
- Right: both the label that says who is ahead and "Dotted where a split is missing" can be read.
- Seen: they're drawn over each other for 64 pixels, which hides "ahead" and "Dotted where". They also
  touch for two runs by "Christopher Richardson", since the label then has the boat's number.

### For the owner to decide

- **One paddler can stand twice under names that look the same.** "Seán O'Brien" and "Seán O’Brien", with
  the curly apostrophe that phones often type, came 1st and 2nd in K1, and were the closest contest.
  "Mary Ann" with one space and with two is also two paddlers. README.md only ignores capitals and spaces
  at either end. Should these match too?
- **Of two recorded times, the usual pace is the slower, so one capsize skews an estimate.** On 1 gate, Ana
  has 10 and 20, Ben 70 and 80, and Cleo only her finish of 21. Cleo gets ≈18.37 and ≈2.63, though both
  others took 10.00 for the last section. README.md doesn't say which is the middle one of an even number.
- **The two boats in a chart can have the same color.** With 11 on the water, boats 1 and 11 have yellow
  hulls, labels and bars, whoever gained. README.md allows repeats, but the chart draws only two boats.
- **A link that's opened while a run is half typed changes the race behind the form.** The run is saved in
  its own race, but nothing says so, and it isn't in the results on the screen. A coach may type it again.
- **Two of README.md's limits aren't quite what happens.**
  - A tab with the page from before classes (16dbe2e) couldn't save once another tab had saved a class. It
    said so, the classes were kept, and the run that was added there went on reload.
  - With 2,400 runs saved, two tabs' saves lost a run without warning at 50 ms apart, and not just at a few.
    At 150 ms both were kept. A coach could hardly be that quick.
