# Ghosts on the Slalom

Slalom paddlers race alone against the clock, so a club never sees its closest contests. This page
launches their runs down one river together. A penalty spins a boat in an eddy, and a ghost paddles
everyone's best sections, sewing a thread in the color of whoever supplied each one.

It's written in Stet, whose pages are experimental. It has only been tried in Chromium.

    stet run --watch    # serves the page, and needs Node 22.15 or later
    stet test           # runs the tests, two of which need Chromium
    stet prove          # proves the claims
    stet release        # writes the site to site/dist

## Using it

- **Launch** plays the race. You can scrub it, change its speed, or follow it in **Close-up**.
  `?` lists the keys.
- **Pick two boats,** or **Closest contest,** and the river bends into a chart of the time gained
  and lost. The ghost can be one of the two.
- **Races → New race** starts your own, and **Add a run** takes the stopwatch's time at each gate
  (`83.45` or `1:23.45`) and any penalty seconds. Leave out a time that you didn't catch.
- Races are kept in the browser. **This race** copies a link that holds one, or downloads it.
  **Open CSV** reads the same columns: `Paddler, Gate 1, Penalty 1, …, Finish`.

## The rules

A section is the water from one gate to the next, with the penalty of the gate that ends it. The
start and the finish close off the first and the last. All times are whole hundredths of a second.

These are proved, in site/src/rules, of every call that returns. It isn't proved that none panics.

- A run's total is its finish time plus all of its penalties.
- The results list every run once, and never below a run that it beat. A run's place is one more
  than the number of runs that beat it.
- The ghost takes each section from the run that was fastest there, with penalties included. A run
  can't supply a section if the split at either end is missing, and the ghost only lacks a section
  if no run can supply it.
- No run that has all of its splits beats the ghost.
- In the replay, a boat reaches each timed gate at its split plus its earlier penalties, is in the
  eddy for exactly that gate's penalty, and is home at exactly its total. So no boat gets home while
  one that beat it is still racing. A ghost that has every section is home at its total too.
- The chart has a lead at every gate where both boats have a time, and the gains and losses up to
  there add up to it. Adding the penalties to those times is only tested, except at a run's finish.
- A run's splits always rise. Putting a run into a race keeps the other runs, and changing the
  number of gates changes nobody's total.

The rest is only tested: reading and showing times, CSV and links, saving, the closest contest, the
running order, handing each run to its boat, and all that the page draws and does.

## Where the brief is silent

- Runs that tie share a place. A section that's tied goes to the run that was entered first.
- A run with no finish time has no place, and its boat stops at its last split. Such runs come last
  in the results, with the one that got furthest first. Their timed sections can supply the ghost.
- A penalty counts even if its gate's split is missing. The finish can't have one.
- If nobody can supply a section, the ghost stops before it and has no total. And a run with missing
  splits can beat the ghost, by being quickest where it can't supply it. The page says so in each case.
- Past a missing split, a boat is drawn at the field's usual pace, and the chart's line is dotted.
  That guess never changes a time, a final place or the ghost.
- A time with thousandths is refused, and not rounded. So is one of an hour or more.
- A course has from 1 to 30 gates. The river isn't a map: its gates are evenly spaced, and none is
  drawn as an upstream gate. The boats' colors repeat after ten.

## The code

In site/src, rules/ and geometry/ are plain functions, state/ has the vars, and views/ draws them.
The page tests are the .tests files beside app.stet.

The page uses Stet's look, data_table, dialog, menus, toasts, tooltips, shortcuts, uploads and
icons. It leaves out two parts that might have fitted:

- data_table's grid saves a cell at a time, but a run's splits have to be checked together, so a run
  is entered in a form.
- zoomable is moved by hand, and the close-up has to follow a boat by itself.
