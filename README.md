# Typhoon wind swath map

This terminal program helps repair engineers decide which power lines to inspect first after a
typhoon. It follows the storm between its reported positions and paints the strongest wind on a map.
It ranks each *span*, which is the wire between two poles, by the wind that blew across it. As you
record what the crews find, it shows who is without power and where to go next, and it can save a
sheet for a crew to take along.

**Every wind is an estimate,** so read the [limits](#limits) before you rely on an answer.

## Try it
Run these commands from the top of the project. The sample's storm and province are made up.

    stet build -o tmp/swath
    tmp/swath sample/track.csv sample/profile.csv sample/poles.csv \
      --findings tmp/findings.csv --sheet tmp/sheet.txt

You'll see the map on the left and the *ranking* on the right, which starts like this:

    # Span            Est/rated  Load Beyond
    1 C6–C7           ↙ 188/130 144%!  1,062
    2 C3–C4           ↙ 164/130 126%!  1,831

The span from pole C6 to pole C7 had an estimated crosswind of 188 km/h, and is rated for 130, so
its *load* is 144%. The arrow points the way that the wind blew. The ! calls the span *suspect*,
because its load reached 100% and nobody has checked it. The 1,062 customers *beyond* it get their
power through it.

1. Press Enter for a *close-up* of that span, with its history through the storm. Esc goes back.
2. Press Tab for the *work list*, which has the three spans to visit first. A5–A6 is at the top.
3. Suppose that a crew finds A5–A6 down. Press x to mark it, which saves that *finding* in
   tmp/findings.csv. The last row says `Marked down: A5–A6`, and the totals become:

       1 down, 17 suspect (load ≥ 100%) · 6,109 out, 5,880 at risk of 24,404 customers

4. Press ↓ and then e, to hand the other two spans to another crew. The last row says
   `Saved 2 spans on the sheet`.
5. Press q to quit. The next run starts with your finding, unless you remove tmp/findings.csv.

The sheet is in tmp/sheet.txt. It has an entry like this for each span, and ends with
`2 spans, 5,880 customers beyond them`.

     1. From B1 to B2 at 13.58680, 124.16090
        Estimated crosswind 190 km/h, rated 190, load 100%
        Status: suspect, with 4,107 customers beyond it
        Crew found: ________________________________________________________

## The files
The program reads CSV in UTF-8, with headings. Columns may come in any order, and others are
ignored. Places are in degrees, with south and west negative.

**The track** has two or more reports, oldest first. `wind_kmh` is the storm's strongest wind, and
`radius_km` is how far from the center that blows. Times with no offset are in UTC.

    time,lat,lon,wind_kmh,radius_km
    2026-11-03T14:00+08:00,13.5,124.8,215,20
    2026-11-03T20:00+08:00,13.7,123.6,185,22

**The profile** is the table of wind by distance. `radii` is in multiples of `radius_km`, and
`percent` is of `wind_kmh`, so 87% is written 87. If your ratings are for gusts and the track has
sustained winds, multiply the percentages by your gust factor.

    radii,percent
    0,0
    1,100
    20,0

**The poles** may come in any order. Each names the pole that feeds it, the crosswind that the span
between them is rated for, and the customers connected right there. A *source*, such as a
substation, leaves `fed_from` and `rating_kmh` empty.

    pole,fed_from,lat,lon,rating_kmh,customers
    East,,13.580,124.200,,0
    A1,East,13.581,124.201,180,40

**The findings** name the pole that each span feeds. A `status` is `sound`, `down`, `repaired`, or
empty for unchecked. A missing file is created at the first change, and each change is saved before
it's shown. The rows' order and other columns are kept, and new rows go at the end.

    pole,status,note
    A6,down,"tree, 2 poles"

**The sheet** is plain text, which the program only writes. It gives names in full, and the place of
the pole that each span feeds, as a phone's map takes it. If one span lies beyond another, the total
can be less than their sum.

If a save fails, the screen says so, no finding changes, and the program carries on.

## The keys
| Key | What it does |
|-|-|
| ↑ ↓, Page Up, Page Down, Home, End | Selects a span in the list |
| Tab | Switches between the ranking and the work list |
| / | Finds a pole by name |
| Enter, Esc | Opens the selected span's close-up, and goes back |
| ← → | Steps through its history by 15 minutes |
| w a s d, + - | Moves and zooms the map |
| l, t | Shows all the lines, or the whole track |
| n | Selects the span nearest the middle of the map |
| m | Hides or shows the list |
| [ ] | Lowers or raises the *threshold*, the load at which a span is suspect |
| o, x, r, c | Marks the span sound, down, repaired or unchecked |
| p | For a patrol, marks as sound every unchecked span from the source up to and including this one |
| u | Undoes this run's changes, one key's at a time, and selects the span that the key was pressed on |
| e | Saves a sheet of the selected span and those after it in the list |
| ?, q | Explains the screen, and quits |

The keys that mark, patrol and undo need `--findings FILE`, and e needs `--sheet FILE`. You can give
either option, both or neither. In a list, o, x or r follows a checked span's load, and the map
draws a down span in crosses. Customers beyond a down span are *out*, whatever its load, and others
beyond a suspect span are *at risk*.

**The work list** has the down or suspect spans with no other nearer the source, since repairing any
other restores nobody yet. *Clears* counts the customers for whom it's the only down or suspect
span. The list follows each mark and change of threshold. If the selected span leaves it, the row in
its place is selected, **so a second mark is for that next span.** The last row of the screen names
the one that was marked. If /, n or u picks a span outside the work list, the ranking comes back.

**To find a pole,** press /, type, and press Enter. That selects the span that feeds the pole with
that whole name, or else the only pole whose name ends so, ignoring case. Otherwise it says how many
match. It overlooks the kind and number of blanks, invisible marks, and how an accent is encoded.
Blanks around what you type are ignored, except that a leading one counts in an ending, so a blank
and `2` finds `Pole 2` and not `Pole 22`. Sources aren't searched. Esc cancels, and so does an empty
or blank search.

## Limits
**The estimate**
- The wind circles the center and turns 20° inward. That leaves out the storm's own motion and the
  terrain, though a real storm is stronger on one side of its track, and hills change the wind. So
  **a span that isn't suspect may still be down.** NOTES.md has the other assumptions.
- Give the storm's whole passage, since there's no wind before the first report or after the last.
  If either is within 300 km of a pole, the screen and the sheet warn of it, as in "Track ends 54 km
  from the lines: winds may be too low". That changes no number.
- Each pole has one feeder, as the switches stood during the storm.

**What's refused**
- A report is refused if it's more than 50 km from the one before, and the storm would need more
  than 150 km/h to get there.
- A profile that stays under 10% is refused.
- A span longer than 50 km is refused, since one of its poles must have a wrong place.
- In the findings, an unknown pole, a source, a pole listed twice or an unknown status is refused.
- Wind has to be from 0 to 1,000 km/h, radius from 0.1 to 10,000 km, radii from 0 to 100,000,
  percent from 0 to 200, a rating from 1 to 2,000 km/h, and longitude from -180 to 360. Customers
  are a whole number below 2^32, and can't be left empty.

**Mistakes that bring no warning**
- **Don't give a gale radius** as `radius_km`, unless you write the profile to match. The strongest
  wind would be put far too wide of the center.
- A slip in a report's place or time isn't noticed if it's too small to be refused.
- A track that's cut off more than 300 km away brings no warning, even if the storm went on to cross
  the lines. Nor does a storm that never comes near, a profile in km or a profile that's cut short.
- A pole whose feeder and rating are both left out is taken for a source. Its span isn't ranked, and
  the customers at it and beyond it drop out of the spans that really feed them, so the total at
  risk may be too low.
- A lone `"` as a ditto mark opens a quoted cell, which can swallow rows.

**Findings and sheets**
- **Only one person can mark at a time.** Once something else has changed the findings file, changes
  are refused until you restart. An open copy's screen and sheets lack the marks made elsewhere
  since it started.
- An editor that saves the findings in the very instant of a mark isn't noticed, and one that saves
  an older copy later replaces what was marked since.
- A sheet has ten spans at most. **Each e replaces the earlier sheet,** and u doesn't bring it back.
- e refuses to save over another of the command line's files, but it replaces a findings file that's
  given as `--sheet` without `--findings`.

**The screen**
- The program looks best in 256 colors, from 80×24 up.
- The selected span's arrow, or the scale, can cover a down span's cross. The lists and totals still
  have it.
- Keys that are typed before the first screen are dropped, though Ctrl-C still stops the program.

## What's proved
These rules hold for any storm and any lines of poles. They're about the answers that the program
works out. The steps before and after those are in the next section.

**The files**
- If a file of poles is accepted, no row is dropped or added, and each pole has its row's name,
  customers, feeder and rating (rounded down).
- No span over 50 km is ranked. No wind comes from a profile that stays under 10%, or from a track
  that moves over 50 km between two neighboring reports at over 150 km/h.
- There's a warning exactly when the track's first or last report is within 300 km of a pole.

**The ranking**
- It has every span once, in order of its crosswind against its own rating. Of spans that tie, the
  one with more customers beyond it is first.
- A span's crosswind is the worst of those estimated at points along it, and its place, time and
  direction are that same wind's.
- A span is suspect exactly when it's unchecked and its crosswind reaches the chosen percentage of
  its rating. Suspect spans come before all other unchecked ones.

**The customers and the work list**
- The customers beyond a span are exactly those whose power comes through it.
- The total out counts the customers beyond a down span, and the total at risk counts the others
  beyond a suspect span. Each counts once, and nobody else does.
- The work list has just the down or suspect spans with no other nearer the source, once each. The
  one with the most customers beyond it comes first, and ties go by the ranking. The customers
  beyond its spans add up to exactly those out and at risk.
- *Clears* counts exactly the customers for whom that's the only down or suspect span.
- Selecting a span leaves it selected, in a list that has it.
- A close-up's counts of down and suspect spans "nearer the source" are of exactly the other spans
  that its power comes through.

**Findings and sheets**
- A patrol that's saved marks as sound exactly the unchecked spans on its way, and changes no other
  finding.
- Saving a change either replaces the findings file, or leaves the program's findings as they were.
- A sheet's spans are the list's from the selected one on, in that order, until there are ten or the
  list ends. Its total counts each customer beyond any of those spans once, and nobody else.
- A sheet is saved by replacing the whole file. That leaves the selection, the map, the findings and
  the steps to undo as they are, and an empty list saves nothing.

## What's only tested
It isn't proved that the program never stops with an internal error. Whatever the compiler couldn't
prove safe is checked as the program runs. These jobs have tests, and no proof:

- **Reading the files** includes splitting them into rows and columns, reading places and findings,
  accepting good files, refusing a pole that's listed twice, and naming a mistake's line. These have
  examples. Names that look the same, ignored columns, long spans, weak profiles and tracks that
  jump are generated too.
- **Estimating winds** includes measuring distances, choosing a span's points and rounding. On
  generated storms, peaks and crosswinds are compared with a separate model that tries every half
  minute, and the spin is checked across the equator. Examples cover small, fast and stationary
  storms, both hemispheres and the date line. Nothing has been compared with a real storm's
  measurements.
- **What each key does** includes what a mark or an undo changes, which span / and u pick, and that
  the answers are brought up to date. On generated lines and keys, the totals, both lists, the
  selection and the findings file are compared with a model, in which no finding changes a load or a
  rank. Searches are tried on generated spellings, and on names read off the screen. Generated keys
  before the first screen change nothing that's drawn or saved.
- **Everything on the screen** is read back by tests. On generated storms and lines of up to seven
  spans, the ranking, the total, the warning and a single span's close-up are compared with the
  model. So are the map's colors and arrows and the history's bars, on a few chosen storms. Examples
  show how findings are drawn, and that neither they nor the warning displace a fact at 80×24.
- **Fitting the screen** is tried on generated keys, names and sizes. The winds are always labeled
  as estimates. A name on the map is whole and at its own pole, and one in the ranking or a message
  is whole or keeps its end. From 80×24 up, a close-up has all its facts and both poles' names, if
  they have up to 37 characters.
- **A sheet's text** is compared with the model and with the list on the screen, after generated
  keys. Examples cover its layout, long names and the warning, and that it goes to the `--sheet`
  file and never over an input.
- **Saving** is simulated under a kill, a power cut and a failing disk, and with several copies at
  once. No finding that was shown is lost, and no half sheet is left.
- **The largest size** is tried by test/run.stet, with 200,000 poles under 240 reports. Measured by
  hand on four shared cores, that starts in 2 to 9 seconds and takes 200 MB. A change of threshold
  or saving a sheet takes up to 0.1 seconds. A close-up, Tab, a search, a mark, a patrol of every
  pole or an undo takes up to 0.5.

## The code
| In src/ | What it has |
|-|-|
| main, early_keys | The command line, loading the files, and dropping what's typed meanwhile |
| csv_file | Reading and editing CSV |
| track, profile, poles | The three files that are only read |
| findings | What the crews have found, its file, and undo |
| names | Comparing names, searching them and shortening them |
| geo, storm, peak | The wind at a place, and the search for its peak |
| track_ends | The warning about a track that starts or ends near the lines |
| network, network_proofs, ranking | The proved rules on customers and order |
| survey, history, swath | The estimates for every span, for one span over time, and for the map |
| status | A span's status, from its finding and the threshold |
| triage, triage_proofs | Who is out or at risk, the work list, and the trouble nearer a span's source |
| crew_sheet | The sheet for a crew, and saving it |
| app, viewport, keys | The state of the interface, and what each key does to it |
| view, layout | Putting the screen together, and what gives way when it's short |
| header, list_view, last_row, help | The totals, the two lists, the messages and search box, and the help |
| map_view, dots, span_view, history_view | The map, and a close-up's facts and chart |
| marks.tests, undo.tests, copies.tests | Tests of marking, undoing, and whole runs that fail or overlap. Other tests are beside their modules |
| model.tests, steps.tests | The tests' own model, and pressing keys in both it and the program |
| helpers.tests, screens.tests, spellings.tests | The tests' files, their way to start a run and read its screen, and names that look alike |
