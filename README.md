# Ghosts on the Slalom

Slalom paddlers race alone against the clock, so a club never sees its closest contests. This page
launches their runs down one river together. A penalty spins a boat in an eddy, and a ghost paddles
everyone's best sections, sewing a thread in the color of whoever supplied each one.

It has no server, and keeps its races in the browser. It's written in Stet, whose pages are
experimental, and has only been tried in Chromium.

## Racing a club's runs

Start the page with the first of these commands, and open the address that it prints.

    stet run --watch    # serves the page, and needs Node 22.15 or later
    stet test           # runs the tests, some of which need Chromium
    stet prove          # proves the claims
    stet release        # writes the site to site/dist

A first visit shows a sample race. To race your own, save this sheet as Club.csv, in UTF-8, and choose
it under **Open CSV.**

    Paddler,Gate 1,Penalty 1,Gate 2,Penalty 2,Finish
    Ana,20.00,,41.00,,60.00
    Ben,19.00,2,38.50,,59.00
    Cleo,21.00,,,,59.50

Each time is a split, which is what the stopwatch read there, without penalties. Ben was quickest, but
he touched gate 1, so these are the results.

| Place | Paddler | Time  | Penalties | Total | Behind |
|-------|---------|-------|-----------|-------|--------|
| 1st   | Cleo    | 59.50 | Clean     | 59.50 | 0.00   |
| 2nd   | Ana     | 60.00 | Clean     | 60.00 | +0.50  |
| 3rd   | Ben     | 59.00 | +2        | 61.00 | +1.50  |

The ghost takes the best of each section, and finishes in 58.50, a second ahead of the winner.

| Section       | Ghost | From | Ana   | Ben         | Cleo   |
|---------------|-------|------|-------|-------------|--------|
| To gate 1     | 20.00 | Ana  | 20.00 | (2 s) 21.00 | 21.00  |
| To gate 2     | 19.50 | Ben  | 21.00 | 19.50       | ≈19.48 |
| To the finish | 19.00 | Ana  | 19.00 | 20.50       | ≈19.02 |

Ben's penalty costs him the first section. Nobody caught Cleo's split at gate 2, so her times on each
side of it are estimates, and her ≈19.48 can't supply the ghost.

- **Launch** plays the race, which you can scrub, speed up or follow in **Close-up.** The key `?` lists
  the other keys.
- Pick two boats, or press **Closest contest,** and the river bends into a chart of the time gained and
  lost. The ghost can be one of the two.
- You can also type a race in, with **Races → New race** and then **Add a run.** The form suggests the
  race's names and classes, and takes a pasted column of times.
- A sheet may have a Class column after Paddler. **Standings** then ranks each class, and a row's **+**
  adds that paddler's next run. **Who races** puts just one class or paddler on the water.
- If you only time some gates, tick those under **This race → Title and gates,** or give the others just
  their Penalty columns in a sheet. They're drawn hollow.
- **This race** also downloads the sheet, or copies a link that holds it.

## What is proved, and what is only tested

Stet proves what the page works out, for any race: the results, the standings, the ghost, the replay's
times, the chart's figures, and how a typed run is read. Each rule below says whether it's proved.

**Nothing is proved about what's drawn, or about what reaches the browser's storage.** Handing the right
race and boats to the rules, showing their answers, CSV and links are all only tested. Those tests
include generated sheets, and pairs of changes in two tabs, which are compared with plain models.

It's proved that no race can crash the working out of the results, the closest contest, the boats' launch
or their running order. The other proofs don't rule out a crash. Those about when the page may delete or
store something rest on Stet's experimental model of a page.

## The rules that must always hold

All times are whole hundredths of a second. A section is the water from one timed gate to the next, with
every penalty after its first gate, up to and including its last. The start and the finish close off the
first and the last.

1. **The finishing order is by time plus penalties.** This is proved.
2. **Every paddler stands once in their class, on their lowest total, and never below one whose lowest
   total is higher. No other class affects that place.** This is proved, but which spellings count as the
   same is only tested.
3. **The ghost takes each section from the fastest of all the chosen paddlers' runs, with all of that
   section's penalties included. It never takes one from anyone else's run, or from a run that lacks the
   split at either end, even if that's estimated.** This is proved, but finding which runs are whose is
   only tested, such as keeping Cleo of K1 apart from Cleo of C1.
4. **An estimate never changes a recorded time, a total or a place, and is never saved, downloaded or
   linked.** It's proved that a recorded split is used as it is, and never marked as an estimate. The rest
   is only tested.
5. **A finished run's section times, estimated or not, add up to exactly its total.** This is proved.
6. **Choosing who races changes no standing, and nothing that's saved, downloaded or linked.** It's proved
   that those controls never write to storage. The rest is only tested.
7. **Choosing which gates are timed never changes a split, a penalty, a total or a place.** This is proved.
8. **A change that the coach can see is either stored, or the page is warning that it isn't.** This is only
   tested.
9. **Nothing that one tab stored is lost when another catches up.** It's proved that merging keeps a stored
   race as it is, unless this tab changed or deleted that very version. That the merge is given the right
   races is only tested.
10. **Nothing that was saved, readable or not, is thrown away unless the coach asks for it.** It's proved
    that a race or unread text only goes after a yes to a confirmation, or in a merge that carries one
    over. That the yes was about that race or text is only tested, and so are Undo and that other changes
    keep a race's runs.

Two tabs that save at almost the same moment can fall short of rules 8 and 9, as the first limit says.

## The other rules

### Results and the ghost

These are proved:

- The results list every run once. A run's place is one more than the number of runs that beat it, and
  tied runs are listed in the order entered. A penalty counts even if its gate's split is missing.
- A run with no finish time has no place. Such runs come last, with the one that got furthest first, and
  can still supply the ghost.
- Once two runs have finished there's a closest contest. It's the closest pair of finishers with
  different names, or the closest of all if they all have the same name. The choice between equally close
  pairs is only tested.
- The ghost's sections run end to end, and a tied one goes to the run that was entered first. It only
  lacks a section if no run can supply it. No chosen run that has all of its splits beats it.

These are only tested:

- A ghost that lacks a section has no total, and the page says so.
- One paddler's ghost is compared with "their best run", and any other with "the winner".

### Standings, and who races

These are proved:

- Each class has one table, where each paddler's row has all of their runs. The best run has the lowest
  total, or else got furthest, and is the first entered of equals.
- A paddler has a place just if they finished a run, and it's one more than the number of paddlers ahead.
  Equals are parted by their next lowest totals, and having a further one beats having none.
- Choosing who races keeps just the chosen paddlers' runs, or just the best of each. The ghost draws on all
  of their runs either way.
- Up to ten boats get a different color each, though that these are the boats on the water is only tested.

These are only tested:

- A class is free text, and runs without one make up "No class", as do those where that's typed. A paddler
  is a name within a class. A race with no classes and one run each shows no standings.
- Names match, and so do classes, ignoring capitals and spaces at either end. ' ‘ and ’ count as the same,
  and several spaces in a row as one, but accents count. Each run keeps its spelling, and a paddler or
  class takes its first run's.
- Classes, runs and ties are listed in the order entered, and so are paddlers with no finish, who come
  last. A row gives its gap to the leader, and says so if a tie with anyone was parted, even if it still
  shares its place.
- The coach chooses everyone, one class or one paddler, and all runs or only best runs. The choice belongs
  to one tab, and another race, a reload or a link ends it. Changing it rewinds the replay, and a picked
  boat that leaves the water is unpicked.
- If whoever is chosen has no runs left, the choice returns to everyone. Best runs stay chosen, and Undo
  doesn't choose the paddler again.
- The river, its list of boats, the results and the closest contest use just the runs on the water, so only
  those can be edited or deleted. Changes to gates, and the offer to make them untimed, go by the whole race.
- Boats keep their numbers, and a color goes by the last digit. With ten or fewer on the water, a boat that
  would share takes a free color, and so does a supplier of the ghost that's ashore, while there are any.

### The replay, estimates and the chart

These are proved:

- Each run that races launches one boat, which has that run's name, times and place. It reaches each gate
  at its split plus its earlier penalties, spins there for exactly its penalty, and is home at exactly its
  total, from the moment that it stops. So no boat gets home while one that beat it is still racing.
- The ghost spins at each gate for just its supplier's penalty there, paddles for the rest of the section's
  time, and stops before the first section that it lacks.
- The replay ends as the last boat stops, and the paddlers are then in the order of the results.
- A missing split is estimated just if its gate is timed and the run has a later split or a finish. The
  estimate is when the replay brings the boat there, and is never outside the splits on either side.
- Every section up to a run's last split has a time, which is no less than its penalties. A section, a
  lead or a gain is marked as an estimate just if it comes from one.
- In the chart, a run's time at a gate is its split plus its penalties so far, and the ghost's is the sum of
  its sections so far. Each leaves the gate at that time in the replay. Neither has one at an untimed gate.
- There's a lead at every gate where both boats have a time. A gain is the difference between their times
  from one such gate to the next, and the gains add up to the lead. A gain of under an hour is written
  with a plus, and such a loss with a minus.

These are only tested:

- A boat is drawn at an even pace between two timed gates, and passes a missing split at the usual pace.
  That's the middle one of the chosen paddlers' recorded times for each section, ashore or not, without
  penalties. It's the slower of the middle two, or 6 s a gate if there are none.
- An estimate is rounded down, so a section can be ≈0.00. It follows any change to the runs or to who is
  chosen, and the run's form shows a blank for it.
- A marked figure has "≈" before it, which a screen reader says as "about" in the table.
- Each section has its own bar in the chart, which is only cut short if it's over 6 s, and over ten times as
  tall as another. The line is dotted beside a missing split, but stays solid past an untimed gate.
- If the chart has no room for every figure, including any with "≈", you read one lead at a time, by
  pointing or with a slider. Apart from the limits below, no figures or gate numbers overlap.

### Entering runs and changing gates

These are proved:

- Times written like `83.45`, `83,45`, `83.4`, `83` or `1:23.45` are read exactly, and those like `83.456`
  are refused. A run's form opens with its name and class, and with times that read back the same.
- A run has each time at the gate where it was typed. The only typing that's refused is a blank name, a
  time that can't be read, splits that don't rise, or a penalty at the finish.
- Once pasted times have been split into cells, they go in order to the timed gates and the finish.
- Putting a run into a race, or deleting one, keeps the other runs. Adding, changing or deleting a race
  keeps the other races.
- A course has from 1 to 30 gates. Changing that number keeps each class, and each split and penalty at its
  own gate. It's refused, and changes nothing, just when a gate that's in use would go.
- The finish is always timed, and so is a gate that's added. An untimed gate takes a penalty but never
  holds a time, so making one untimed is refused just when a run has a time there.
- The gates that the page offers to make untimed, so that a stopped ghost can go on, are just the timed
  ones where no run has a recorded time.

These are only tested:

- A time of an hour or more is refused. Times in forms other than those above are only tested too.
- One column or one row of times can be pasted. A block of cells is refused, and so are several penalties.
- In a race with classes, Enter in the name goes to Class if that's blank. A download has a Class column
  only if some run has a class.
- Every gate is timed in a new race, and in races, sheets and links from before there were untimed gates.
  The coach may leave none timed. The page never makes one untimed unasked, and a refusal names the run
  that's in the way.
- A run that's saved, or put back by Undo, is fitted to the gates as they now are. If it uses one that has
  gone, or has a time at one that's now untimed, it waits for that to be put back. An open form keeps the
  boxes that it opened with.

### Keeping work

These are proved:

- A run is only overwritten if it's unchanged from the copy that it's said to replace, apart from blank
  gates. That this is the copy that the coach saw is only tested.
- Merging keeps every race that this tab added or changed, with all of its runs. One that it deleted stays
  deleted, unless another tab changed it, and stored unread text only goes if this tab dismissed it.
- Saved races open just as they were saved if all of their text can be read. Otherwise some text is kept
  as unread.

Saved races are also checked each time that they're loaded. Splits must rise, the finish can't have a
penalty, each run must fit its course and have no time at an untimed gate, and no two boats may share a
number. A race that fails is kept as unread text, and if none is left the page shows the sample.

These are only tested:

- A new tab starts on the race that was opened last. It stays on its race, even through a reload, until
  another is opened there, or that race is deleted and it goes to the newest. The exception is a first
  visit's untouched sample, which a reload leaves for the race that was opened last.
- If another tab changes a run while its form is open, saving asks before replacing it. If that tab deletes
  the run, saving brings it back, and Undo then leaves it be. For a race's title, its number of gates, or
  whether one gate is timed, the later change wins.
- While a tab has a change that isn't stored, its warning can't be dismissed, and says to download the race
  or make room. The page goes on working, and shows what other tabs store. Once there's room, the next
  change or **Try again** stores everything, and the warning goes.
- Merging keeps the other tab's deletions, unless this tab changed that race. A race is only copied if both
  changed it. This tab's version then gets "(copy)" after its title, and the tab says so and stays on it,
  as does any form or Undo.
- A half-typed run comes back, for the same race, after the tab is reloaded or discarded. Saving,
  cancelling or closing the tab ends that. The browser is told to ask before leaving a form with changes
  in it, or a change that isn't stored.
- Damage doesn't hide the races that can be read. The page warns of the rest of the text, and offers it as
  a download, with "…" for each race that was read in full. Both outlast saves, reloads and later damage,
  until they're dismissed.
- A race that can be read only in part still opens. For as long as the warning lasts it names that race,
  with any new title too, and says that its times and places may be wrong.
- Races that an older page saved are taken in once, even those that it had set aside as damaged. If a tab
  that still has that page changes one, it's added beside the race that's here.
- A stored run outlasts a killed browser, though the test only checks that it's in Stet's `:unsent` area.
  That a link waits for that area to recover has only been tried by hand.

## Limits

- If two tabs save at almost the same moment, one change can be lost with no warning. That's within a few
  milliseconds for a few races. With 2,400 runs saved it happened at 50 ms, and not at 150.
- Damage that leaves readable text, such as a changed digit, can't be seen, so there's no warning of it.
- A half-typed run whose race was never stored comes back after a reload, but can't be saved.
- An older page's text stays in the browser until its room is needed. So if all that this page has saved is
  destroyed, what that text holds comes back, even if it had been deleted or dismissed.
- A tab that still has the page from before classes takes a class for damage. Once another tab has saved a
  class it can't save, and says so. The classes are kept, and what's added there goes at a reload.
- Links and sheets number the boats from 1 again, so once a run has been deleted, a friend sees other
  numbers and colors.
- A link that's cut short in its title opens, with the right times. If none of the title is left, the race
  is a blank line under Races.
- A link that's opened under a half-typed run changes the race behind the form. The run is saved in its own
  race, but nothing says so.
- If Results is on a later page, the next large race opens on that page too, without its winner.
- Capitals follow Unicode's usual rules, so the Turkish İ doesn't match i, nor I match ı.
- A run with missing splits can beat the ghost, by being quickest where it can't supply it. The page says so.
- An unfinished run stops at its last split, so it doesn't spin for a penalty beyond that.
- Where nobody has timed a section, the guess of 6 s a gate can invent a large lead. Of two recorded times
  the usual pace is the slower, so one capsize can skew an estimate.
- The river isn't a map. Its gates are evenly spaced, and none is drawn as an upstream gate.
- With over ten boats on the water colors repeat, so the two in a chart can match. Twenty close boats hide
  each other's numbers.
- A screen reader gets the chart as one picture, without the leads and gains that are drawn on it.
- Leads of 100 s or more can run into each other on a chart that has no slider.
- On a phone, a long name is drawn over the chart's note about dotted lines.

## The code

In site/src, rules/ and geometry/ are plain functions, state/ has the vars, and views/ draws them. Most of
the claims are in rules/. The page tests are the .tests files beside app.stet, and share helpers.tests.

A change to a race starts in state/club.stet. It goes to vault.stet, which holds it if there's no room, and
on to store.stet, which has the browser's copy. shown.stet decides which race a tab shows.

The page uses Stet's look, data_table, combobox, dialog, menus, toasts, tooltips, shortcuts, uploads
and icons. It leaves out three parts that might have fitted:

- data_table's grid saves a cell at a time, but a run's splits have to be checked together, so a run
  is entered in a form.
- menus' Select is for options that need markup. Who races is plain text, so it's the browser's own.
- zoomable is moved by hand, and the close-up has to follow a boat by itself.
