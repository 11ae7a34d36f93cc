# Ghosts on the Slalom

Slalom paddlers race alone against the clock, so a club never sees its closest contests. This page
launches their runs down one river together. A penalty spins a boat in an eddy, and a ghost paddles
everyone's best sections, sewing a thread in the color of whoever supplied each one.

It's written in Stet, whose pages are experimental. It has only been tried in Chromium.

    stet run --watch    # serves the page, and needs Node 22.15 or later
    stet test           # runs the tests, some of which need Chromium
    stet prove          # proves the claims
    stet release        # writes the site to site/dist

## Using it

- **Launch** plays the race. You can scrub it, change its speed, or follow it in **Close-up**.
  `?` lists the keys.
- **Pick two boats,** or **Closest contest,** and the river bends into a chart of the time gained
  and lost. The ghost can be one of the two. If the gates are too close to show every lead, point at
  the chart or use the slider under it to read one.
- **Who races** puts everyone, a class or a paddler on the water, with **All runs** or **Best runs.**
- **Standings** ranks each class on its paddlers' best runs. A row's **+** adds that paddler's next run.
- **Races → New race** starts your own. There, or in **This race → Title and gates,** tick the gates
  that are timed. The others are hollow on the river.
- **Add a run** takes the stopwatch's time at each timed gate (`83.45` or `1:23.45`) and any penalty
  seconds. Leave out a time that you didn't catch, and it's estimated. It suggests the race's names and
  classes. In a race with classes, Enter in the name goes to Class if that's blank.
- Races are kept in the browser. **This race** copies a link that holds one, or downloads it.
  **Open CSV** reads the same columns: `Paddler, Class, Gate 1, Penalty 1, …, Finish`. Class can be
  left out, and an untimed gate has just its Penalty column.

## The rules

A section is the water from one timed gate to the next, with every penalty after its first gate, up
to and including its last. The start and the finish close off the first and the last. All times are
whole hundredths of a second.

These must always hold:

- The finishing order is by time plus penalties.
- Every paddler stands once in their class, on their lowest total, and never below one whose lowest
  total is higher. No other class affects that place.
- The ghost takes each section from the fastest of all the chosen paddlers' runs, with all of that
  section's penalties included. It never takes one from anyone else's run, or from a run that lacks
  the split at either end, even if that's estimated.
- An estimate never changes a recorded time, a total or a place, and is never saved, downloaded or linked.
- A finished run's section times, estimated or not, add up to exactly its total.
- Choosing who races changes no standing, and nothing that's saved, downloaded or linked.
- Choosing which gates are timed never changes a split, a penalty, a total or a place.
- A change that the coach can see is either stored, or the page is warning that it isn't.
- Nothing that one tab stored is lost when another catches up.
- Nothing that was saved, readable or not, is thrown away unless the coach asks for it.

### Estimates

- A missing split at a timed gate is estimated if the run has a later split or a finish time. It's the
  stopwatch's time at which the replay brings the boat there, at the chosen paddlers' usual pace.
- Nothing is estimated beyond a run's last split, at an untimed gate, or for the finish.
- A section with an estimate at either end has a time, with its penalties, in the table and the chart.
  There the gate has its point and its lead, each section has its own bar, and the line is dotted.
- Every figure that rests on an estimate has "≈" before it. In the table a screen reader says "about".
- An estimate never supplies the ghost, so the table can show a time with "≈" that's below the ghost's.
- The run's form shows a blank. Estimates follow any change to the runs, or to who is chosen.

### Classes and standings

- A run may have a class, in free text. Runs without one make up "No class".
- Names match, and so do classes, ignoring capitals and spaces at either end. ' ‘ and ’ count as the
  same, and several spaces in a row as one. Accents count. A paddler is a name within a class. Each run
  keeps its spelling, and a paddler or class takes its first run's.
- A paddler's best run has the lowest total, or is the first entered of equals. If none finished, it's
  the one that got furthest, and the paddler comes last, without a place.
- Equal paddlers are parted by their next lowest totals, and so on, and their rows say so. Having a
  further finished run beats having none. Those still equal share a place.
- Classes, runs and ties are listed in the order entered. A race with no classes and one run each
  shows no standings.
- A download has a Class column only if some run has a class.

### Who races

- The coach chooses everyone, one class or one paddler, and all runs or only best runs. A race opens
  with all. If whoever is chosen has no runs left, the choice returns to everyone.
- The river, its list of boats, the results and the closest contest use just those runs. The ghost
  draws on all the runs of whoever is chosen, even when only best runs race.
- One paddler's ghost is compared with "their best run", and any other with "the winner".
- Standings, downloads, links, changes to gates and the offer to make gates untimed go by the whole race.
- Boats keep their numbers. With ten or fewer on the water, no two share a color.
- The closest contest is between different names, unless all the finishers on the water have the same one.
- Changing the choice puts the replay back at the start. A picked boat that leaves the water is unpicked.

### Untimed gates

- The coach chooses which gates are timed, possibly none. The finish always is, and so are a gate
  that's added and the gates of older races, sheets and links.
- An untimed gate takes a penalty but no time. Pasted times go to the timed gates and the finish.
- A boat spins at the gate where its penalty was given, and the ghost does so for each of its
  supplier's. Only the moment of reaching an untimed gate is guessed, and the chart's line stays solid.
- When the ghost is stopped and some timed gates have no time in any run, the page offers to make them
  untimed. It never does so unasked.
- Making a gate untimed is refused while a run has a time there, and the page names that run.

### Keeping work

- A tab stays on the race that it shows, even through a reload, until another is opened in that tab or
  that race is deleted. Then it stays on the newest. A new tab starts on the race that was opened last.
- For as long as a tab has a change that isn't stored, it shows a warning that can't be dismissed, and
  says to download the race or make room. Runs can still be entered, raced and downloaded. The warning
  goes once a later change, or **Try again,** has stored everything.
- Such a tab still shows what other tabs store. Once there's room, its next change stores all of its own,
  deletions included, beside theirs. If both changed one race, each version is kept: this tab's gets
  "(copy)" after its title, and the tab says so and stays on it. A race that one tab deleted and the
  other changed is kept as it was changed.
- Every saved race that can be read opens. The page warns of any text that can't, and offers it as a
  download. Both outlast saves, reloads and later damage, until they're dismissed, which asks first.
- A race that can be read only in part still opens. For as long as the warning lasts it names each such
  race, with any new title too, and says that its times and places may be wrong.
- A half-typed run comes back, for the same race, after the tab is reloaded or discarded. Saving or
  cancelling ends that. So does closing the tab, so the browser is still told to ask.
- A stored run outlasts a killed browser.
- Races that an older page saved still open, even those that it had set aside as damaged. If a tab
  that still has that page changes one, it's added beside the race that's here.

### Limits

- Damage that leaves readable text, such as a changed digit, can't be seen, so there's no warning of it.
- If two tabs save at almost the same moment, one change can be lost with no warning. That's within a few
  milliseconds for a small logbook. With 2,400 runs saved it happened at 50 ms, and not at 150.
- An older page's text stays in the browser until its room is needed. So if all that this page has
  saved is destroyed, what that text holds comes back, even if it had been deleted or dismissed.
- A tab that still has the page from before classes takes a class for damage. Once another tab has
  saved a class it can't save, and says so. The classes are kept, and what's added there goes at a reload.
  A race with no classes is saved as it was.
- Capitals follow Unicode's usual rules, so the Turkish İ doesn't match i, nor I match ı.
- A run with missing splits can beat the ghost, by being quickest where it can't supply it. The page
  says so.
- Links and sheets number the boats from 1 again, so once a run has been deleted, a friend sees other
  numbers and colors. A link that's cut short in its title opens, with the right times. If none of the
  title is left, the race is a blank line under Races.
- A link that's opened under a half-typed run changes the race behind the form. The run is saved in its
  own race, but nothing says so.
- If Results is on a later page, the next large race opens on that page too, without its winner.
- An unfinished run stops at its last split, so it doesn't spin for a penalty beyond that.
- With over ten boats on the water colors repeat, and twenty close boats hide each other's numbers. The
  two boats in a chart can then have the same color.
- A screen reader gets the chart as one picture, without the leads and gains that are drawn on it.
- Leads of 100 s or more can run into each other on a chart that has no slider.
- On a phone, a long name is drawn over the chart's note about dotted lines.
- Where nobody has timed a section, the guess of 6 s a gate can invent a large lead.
- Of two recorded times the usual pace is the slower, so one capsize can skew an estimate.

### Proved

These rules are proved of what the page works out, for any race. That it then shows and saves those
answers is only tested. They don't rule out a crash, except where that's said. Most of their claims are
in site/src/rules.

**The results**

- A run's total is its finish time plus all of its penalties.
- The results list every run once, and never below a run that it beat. A run's place is one more
  than the number of runs that beat it. Tied runs are listed in the order entered. Unfinished ones come
  last, with the one that got furthest first.
- There's a closest contest whenever two runs have finished. It's the closest pair of finishers with
  different names, or the closest of all if they all have the same name.

**Standings, and who races**

Which spellings count as the same name or class is only tested.

- Each class has one table, which is worked out from that class's runs alone. Each of its paddlers has
  one row there, with all of their runs.
- A paddler's best run has the lowest total, or else got furthest, and is the first entered of equals.
- A paddler has a place if they finished a run, and not otherwise. Whoever has the lower best total has
  the better place, and is listed higher. Equals are parted by their next lowest totals, and having a
  further one beats having none. A place is one more than the number of paddlers ahead.
- Choosing who races keeps just the chosen paddlers' runs, or just the best of each. The ghost takes each
  section from the fastest of their runs that has both splits. Finding which runs are whose is only
  tested here, such as keeping Cleo of K1 apart from Cleo of C1.
- Up to ten boats get a different color each. That these are the boats on the water is only tested.

**The ghost**

- Its sections run end to end from the start to the finish, and meet at just the timed gates.
- It takes each from the run that was fastest there, with all of that section's penalties included,
  and a tied one from the run that was entered first. A run can't supply a section if the split at
  either end is missing, and the ghost only lacks a section if no run can supply it.
- No chosen run that has a recorded time at every timed gate and the finish beats the ghost.

**The replay**

- Each run that races launches one boat, which has that run's name, times and place.
- A boat reaches each gate where it has a split at that time plus its earlier penalties. At every gate
  that it reaches, it's in the eddy for exactly its penalty there, and it's home at exactly its total.
  So no boat gets home while one that beat it is still racing. A boat that finishes counts as home
  from the moment that it stops.
- The ghost spins at each gate for just its supplier's penalty there, and paddles for the rest of the
  section's time. It stops before the first section that it lacks.
- The replay ends as the last boat stops. The paddlers on the water are then in the order of the
  results.

**Estimates**

- A missing split is estimated if its gate is timed and the run has a later split or a finish, and not
  otherwise. A recorded one is used as it is, and is never marked as an estimate.
- Every section up to a run's last split has a time, which is marked as an estimate if either end's split
  is missing. It's what the boat takes there in the replay, and no less than the section's penalties.
- An estimate is never outside the splits on either side of it. Where it falls between them is only tested.
- A finished run's section times, estimated or not, add up to exactly its total.

**The chart**

- A run's time at a gate is its split, recorded or estimated, plus its penalties so far, and the ghost's
  is the sum of its sections so far. Each leaves the gate at that time in the replay. Neither has a
  time at an untimed gate.
- A lead or a gain is marked as an estimate if it comes from one, and not otherwise.
- There's a lead at every gate where both boats have a time. A gain is the difference between their times
  from one such gate to the next, and the gains add up to the lead.
- A gain of under an hour is written with a plus, and such a loss with a minus.

**Entering and changing**

- Times written like `83.45`, `83,45`, `83.4`, `83` or `1:23.45` are read exactly, and those like
  `83.456` are refused. A run's form opens with its name and class, and with times that read back the same.
- A run has each time at the gate where it was typed. The only typing that's refused is a blank name, a
  time that can't be read, splits that don't rise, or a penalty at the finish. Saving can still be refused
  if another tab has changed the race.
- Putting a run into a race, or deleting one, keeps the other runs. Adding, changing or deleting a
  race keeps the other races.
- A run is only overwritten if it's unchanged from the copy that the form holds, apart from blank gates.
  That the form holds the copy that the coach saw is only tested, for every pair of changes in two tabs.
- Changing the number of gates keeps each class, and each split and penalty at its own gate, and so every
  total. It's refused, and changes nothing, just when a gate that's in use would go. An added gate is
  timed.
- Making a gate timed or untimed changes nothing else in the race. It's refused just when a run has a
  time at a gate that would be untimed, and no race ever holds such a time.
- Once pasted times have been split into cells, they go in order to the timed gates and the finish.
- The gates that are offered to be made untimed are just the timed ones where no run has a time.

**Keeping work**

- Saved races open just as they were saved if all of their text can be read. Otherwise some text is kept
  as unread. That the undamaged races still open, and that the unread text has all the rest, is only tested.
- When a tab's unstored changes are merged with what's stored, a stored race is kept as it is, unless this
  tab changed or deleted that very version. Every race that this tab added or changed is kept, with all of
  its runs. One that it deleted stays deleted, unless another tab changed it, and stored unread text only
  goes if this tab dismissed it. That the merge is given the right logbooks, makes no needless copy and
  keeps the other tab's deletions is only tested.
- Apart from what that merge carries over, a race is only deleted, or unread text dismissed, after a yes
  to a confirmation. That the yes was about that race or text is only tested.
- No other change removes a race or any unread text. That it keeps the race's runs is only tested, and so
  are Undo and the unread text's second copy.
- The controls for who races never write to storage.

The last three are claims in app.stet, state/ and views/, and rest on Stet's experimental model of a page.
**Nothing is proved about what reaches the browser's storage.** That a change is stored or warned of is
only tested.

**Crashes**

No race can crash the working out of the results, the closest contest, the boats' launch or their running
order. That isn't proved of the standings, of choosing who races, of the chart, of the table of sections,
of CSV and links, of changes, of merging, of reading damaged text, or of drawing.

### Checked at run time

Saved races are checked as they're loaded: splits rise, the finish has no penalty, each run fits its
course and has no time at an untimed gate, and no two boats share a number. A race that fails is kept
as unread text. If none is left, the page shows the sample.

### Only tested

- All that state/, geometry/ and views/ do, which includes handing the open race and the picked boats
  to the rules, saving, and drawing the answers. One test opens generated sheets on the page, and
  compares the results, the ghost and the final running order with a plain model.
- The standings' gaps, the note that a tie was parted, and the order of classes and ties. Generated
  sheets compare these, and each choice's boats, ghost and closest contest, with a plain model.
- That a choice changes no standing, download or link, rewinds the replay and unpicks boats.
- That no gate numbers overlap on the river, which is tried for every course in both shapes of picture.
- That a change to a race is the one that was asked for, and is kept.
- That each kind of change is warned of until it's stored, and that a tab catches up. Each pair of four
  kinds of change in two tabs is compared with a plain model.
- That a tab stays on its race, and that a form or an Undo follows a race that becomes a copy.
- That a race that was read in part is named, which is tried for four slips at each character of one.
- That a half-typed run comes back, and that an older page's races are taken in once.
- That a run outlasts a killed browser. The test only checks that it's in Stet's `:unsent` area. That
  a link waits for that area to recover has only been tried by hand, by killing Chromium.
- How far a boat is between two gates, and so the order of two that are between the same ones. The
  pace that's guessed past a missing split or an untimed gate, and so the size of an estimate. Generated
  races compare the estimated sections with a plain model.
- That an estimate changes no total, save, download or link, and that a marked figure gets its "≈".
  That the chart's figures don't overlap, which is tried on a phone with 7 and 22 gates. Leads of 100 s
  or more can.
- Which contest is the closest when several are equally close.
- CSV and links, splitting up pasted times, and what becomes of a time in any other form.

## Where the brief is silent

- Runs that tie share a place, and are listed in the order that they were entered. A section that's
  tied goes to the run that was entered first.
- A run with no finish time has no place, and its boat stops at its last split. Such runs come last
  in the results, with the one that got furthest first. Their timed sections can supply the ghost.
- A class that's typed as "No class" is the same one as none. Paddlers with no finish are listed in the
  order entered. A row says that a tie was parted if it was parted from anyone, even if it still shares
  its place with someone else.
- The choice of who races belongs to one tab, and a reload or a link ends it. When it returns to everyone,
  best runs stay chosen, and Undo doesn't choose the paddler again. A run is edited or deleted in the
  results, so it has to be on the water.
- A boat's color goes by the last digit of its number. With ten or fewer on the water, one that would
  share takes a free color, and so does a supplier of the ghost that's ashore, while there are any.
- A bar in the chart is only cut short if it's over 6 s, and over ten times as tall as another.
- A penalty counts even if its gate's split is missing. The finish can't have one.
- If nobody can supply a section, the ghost stops before it and has no total. The page says so.
- The usual pace is the middle one of the chosen paddlers' recorded times for each section, without
  penalties, or the slower of the middle two, or 6 s a gate if there are none. It counts their runs
  ashore, and never an estimate.
- An estimate is rounded down, so a section between two close splits can be ≈0.00. It doesn't count as a
  time when the page offers to make a gate untimed.
- If a figure with "≈" is too wide for its section, the chart is drawn as a crowded one, with the slider.
- A time with thousandths is refused, and not rounded. So is one of an hour or more.
- One column or one row of times can be pasted, with a cell for each timed gate. A block of cells
  is refused, and so are several penalties at once.
- The browser is told to ask before a form with changes in it is left, or a change that it had no room
  to store.
- If another tab changes a run while its form is open, saving asks before replacing it. If that tab
  deletes the run, saving brings it back, and Undo then leaves it be. For a race's title, its number of
  gates, or whether one gate is timed, the later change wins.
- A run that's saved, or put back by Undo, is fitted to the gates as they now are. If it uses one that
  has gone, or has a time at one that's now untimed, it waits for that to be put back. An open form
  keeps the boxes that it opened with.
- A boat is drawn at an even pace between two timed gates. A new race starts with every gate timed.
- A tab that opened before anything was saved, and still shows the untouched sample, goes to the race that
  was opened last when it's reloaded.
- A half-typed run whose race was never stored comes back after a reload, but can't be saved.
- In the download of unread text, "…" stands for each race that was read in full.
- A course has from 1 to 30 gates. The river isn't a map: its gates are evenly spaced, and none is
  drawn as an upstream gate.

## The code

In site/src, rules/ and geometry/ are plain functions, state/ has the vars, and views/ draws them.
The page tests are the .tests files beside app.stet.

The page uses Stet's look, data_table, combobox, dialog, menus, toasts, tooltips, shortcuts, uploads
and icons. It leaves out three parts that might have fitted:

- data_table's grid saves a cell at a time, but a run's splits have to be checked together, so a run
  is entered in a form.
- menus' Select is for options that need markup. Who races is plain text, so it's the browser's own.
- zoomable is moved by hand, and the close-up has to follow a boat by itself.
