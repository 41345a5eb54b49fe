# Typhoon wind swath map

A terminal map for deciding which power lines to inspect first after a typhoon. It follows the storm
between its reported positions, paints the strongest wind everywhere, and ranks spans by the wind
that blew across them against their own ratings. Zoom to a span to see its history through the storm
and the customers beyond it. Record what the crews find, and it shows who is out and where to go
next. **Every wind is an estimate,** so a span that isn't suspect may still be down.

    stet build -o tmp/swath
    tmp/swath sample/track.csv sample/profile.csv sample/poles.csv \
      --findings tmp/findings.csv --sheet tmp/sheet.txt

The sample's storm and province are made up. The program looks best in 256 colors, from 80×24 up.

| Key | What it does |
|-|-|
| ↑ ↓, Page Up, Page Down, Home, End | Selects a span in the list |
| Tab | Switches between the ranking and the work list |
| / | Finds a pole by name |
| Enter, Esc | Zooms to that span and its history, and goes back |
| ← → | Steps through the history by 15 minutes |
| w a s d, + - | Moves and zooms the map |
| l, t | Shows all the lines, or the whole track |
| n | Selects the span nearest the middle of the map |
| m | Hides or shows the list |
| [ ] | Lowers or raises the load at which a span is suspect, from 100% of its rating |
| o, x, r, c | Marks the span sound, down, repaired or unchecked |
| p | For a patrol, marks as sound every unchecked span from the source up to and including this one |
| u | Undoes this run's changes, one key's at a time, and selects the span that the key was pressed on |
| e | Saves a sheet to hand to a crew |
| ?, q | Explains the screen, and quits |

Keys that are typed before the first screen are dropped, though Ctrl-C still stops the program.

## A sheet for a crew
With `--sheet FILE`, e saves the selected span and those after it in the current list, ten at most,
as plain text. It works from the overview or a close-up, and doesn't need `--findings`.

    Spans for a crew
    ESTIMATE: every wind is estimated, none is measured

     1. From B1 to B2 at 13.58680, 124.16090
        Estimated crosswind 190 km/h, rated 190, load 100%
        Status: suspect, with 4,107 customers beyond it
        Crew found: ________________________________________________________

     2. From D28 to D29 at 13.71750, 123.66320
        Estimated crosswind 191 km/h, rated 170, load 112%
        Status: suspect, with 1,773 customers beyond it
        Crew found: ________________________________________________________

    The total counts each customer once.
    2 spans, 5,880 customers beyond them

Names are given in full, and the place is that of the pole that the span feeds, as a phone's map
takes it. A status is suspect, down, sound, repaired or unchecked. If one span lies beyond another,
the total can be less than their sum. A short track's warning is on the sheet too.

**Each e replaces the earlier sheet,** and u doesn't bring that back. An empty work list saves
nothing. If saving fails, or `--sheet` names another of the command line's files, the screen says so
and the program carries on.

## Once crews report back
The keys that mark and undo need `--findings FILE`. A span is suspect only while it's unchecked, and
any span may be down, whatever its load. Customers beyond a down span are *out*, and others beyond a
suspect span are *at risk*:

    1 down, 17 suspect (load ≥ 100%) · 6,109 out, 5,880 at risk of 24,404 customers

In a list, o, x or r follows a checked span's load, as ! follows a suspect's. The map draws a down
span in crosses, and a close-up counts the down and suspect spans nearer the source.

**The work list** has the down or suspect spans with no other nearer the source, since repairing any
other restores nobody yet. The one with the most customers beyond it comes first, and ties go by the
ranking. *Clears* counts the customers for whom it's the only down or suspect span. The list follows
each mark and change of threshold. If the selected span leaves it, the row in its place is selected,
**so a second mark is for that next span.** The last row of the screen names the one that was marked.

**To find a pole,** press /, type, and press Enter, or Esc to cancel. That selects the span that
feeds the pole with that whole name, or else the only pole whose name ends so, ignoring case.
Otherwise it says how many match. It overlooks the kind and number of blanks, invisible marks, and
how an accent is encoded. Blanks around what you type are ignored, except that a leading one counts
in an ending, so a blank and `2` finds `Pole 2` and not `Pole 22`. An empty or blank search just
cancels. Sources aren't searched. If /, n or u picks a span outside the work list, the ranking comes
back. Tab and / work without the option too.

## The files
They're CSV in UTF-8, with headings. Columns may come in any order, and others are ignored. Places
are in degrees, with south and west negative.

**The track** has two or more reports, oldest first. `wind_kmh` is the storm's strongest wind, and
`radius_km` is how far from the center that blows. Times with no offset are in UTC. **Don't give a
gale radius** unless you write the profile to match. Nothing can tell that you did, and the
strongest wind would be put far too wide of the center.

    time,lat,lon,wind_kmh,radius_km
    2026-11-03T14:00+08:00,13.5,124.8,215,20
    2026-11-03T20:00+08:00,13.7,123.6,185,22

A report is refused if it's more than 50 km from the one before, and the storm would need more than
150 km/h to get there. **Smaller slips in a place or a time aren't noticed.**

Give the storm's whole passage, since there's no wind before the first report or after the last. If
either is within 300 km of a pole, the screen says so, as in "Track ends 54 km from the lines: winds
may be too low". That changes no number. **A track that's cut off farther away brings no warning,**
even if the storm went on to cross the lines.

**The profile** is the table of wind by distance. `radii` is in multiples of `radius_km`, and
`percent` is of `wind_kmh`. If your ratings are for gusts and the track has sustained winds, multiply
the percentages by your gust factor. 87% is written 87, and a table that stays under 10 is refused.

    radii,percent
    0,0
    1,100
    3,60
    20,0

**The poles** may come in any order. Each names the pole that feeds it, the crosswind that the span
between them is rated for, and the customers connected right there. A source, such as a substation,
leaves `fed_from` and `rating_kmh` empty. A span longer than 50 km is refused, since one of its
poles must have a wrong place. Each pole has one feeder, as the switches stood during the storm.

    pole,fed_from,lat,lon,rating_kmh,customers
    East,,13.580,124.200,,0
    A1,East,13.581,124.201,180,40
    A2,A1,13.582,124.201,150,12

Any pole with neither a feeder nor a rating is a source. **If both are left out by mistake, there's
no warning.** The span that feeds that pole isn't ranked, and the customers at it and beyond it drop
out of the spans that really feed them, so the total at risk may be too low.

**The findings** name the pole that each span feeds. A `status` is `sound`, `down`, `repaired`, or
empty for unchecked. An unknown pole, a source, a pole listed twice or any other status is refused.

    pole,status,note
    A6,down,"tree, 2 poles"
    B2,sound,

A missing file is created at the first change, and each change is saved before it's shown. The rows'
order and other columns are kept, and new rows go at the end. If saving fails, the screen says so and
the change isn't made. The same goes once something else has changed the file, until you restart. So
**only one person can mark at a time.** An editor that saves in the very instant of a mark isn't
noticed, and one that saves an older copy later replaces what was marked since.

The estimate leaves out the storm's own motion and the terrain, though a real storm is stronger on
one side of its track, and hills change the wind. The wind circles the center and turns 20° inward.
NOTES.md has the other assumptions.

## Limits
- The selected span's arrow, or the scale, can cover a down span's cross. The lists and totals still
  have it.
- An open copy's screen and sheets lack the marks made elsewhere since it started.
- Nothing warns of a table in km, a table that's cut short, or a storm that never comes near.
- A lone `"` as a ditto mark opens a quoted cell, which can swallow rows.
- e replaces a findings file that's given as `--sheet` without `--findings`.

## What's proved
These rules hold for any storm and any lines of poles. They're about the answers that the program
works out. **The steps before and after those are only tested:** reading the files, the findings
included, except as below; measuring distances and estimating winds; what each key does, and that
the answers are brought up to date after it; and all that's drawn on the screen or written in a file.

**The files**
- If a file of poles is accepted, no row is dropped or added, and each pole has its row's name,
  customers, feeder and rating (rounded down). Splitting the file into rows and columns, reading a
  pole's place, and refusing a pole that's listed twice are only tested.
- No span over 50 km is ranked. No wind comes from a table that stays under 10%, or from a track
  that moves over 50 km between two neighboring reports at over 150 km/h. That good files are
  accepted, and which line a refusal names, are only tested.
- There's a warning exactly when the track's first or last report is within 300 km of a pole.

**The ranking**
- It has every span once, in order of its crosswind against its own rating. Of spans that tie, the
  one with more customers beyond it is first.
- A span's crosswind is the worst of those estimated at points along it, and its place, time and
  direction are that same wind's. Choosing the points and rounding the wind are only tested.
- A span is suspect exactly when it's unchecked and its crosswind reaches the chosen percentage of
  its rating. Suspect spans come before all other unchecked ones.

**The customers and the work list**
- The customers beyond a span are exactly those whose power comes through it.
- The total out counts the customers beyond a down span, and the total at risk counts the others
  beyond a suspect span. Each counts once, and nobody else does.
- The work list has just the down or suspect spans with no other nearer the source, once each. The
  most customers come first, and ties go by the ranking. The customers beyond its spans add up to
  exactly those out and at risk.
- *Clears* counts exactly the customers for whom that's the only down or suspect span.
- Selecting a span leaves it selected, in a list that has it. That / and u pick the right span is
  only tested.
- A close-up's counts of down and suspect spans "nearer the source" are of exactly the other spans
  that its power comes through.

**Findings**
- A patrol that's saved marks as sound exactly the unchecked spans on its way, and changes no other
  finding. What a single mark or an undo changes is only tested.
- Saving a change either replaces the findings file, or leaves the program's findings as they were.
  That every change is saved, and that it survives a kill, are only tested.

**The sheet**
- Its spans are the list's from the selected one on, in that order, until there are ten or the list
  ends. That this is the same list as on the screen is only tested.
- Its total counts each customer beyond any of those spans once, and nobody else.
- Saving it leaves the selection, the map, the findings and the steps to undo as they are, and an
  empty list saves nothing.
- It's saved by replacing the whole file. That a failed save leaves no half sheet, and that it goes
  to the `--sheet` file and never over an input, are only tested.

It isn't proved that the program never stops with an internal error. Whatever the compiler couldn't
prove safe is checked as the program runs.

## What's only tested
- **The winds.** On generated storms, peaks and crosswinds are compared with a separate model that
  tries every half minute. Examples cover small, fast and stationary storms, both hemispheres and the
  date line. The spin is checked on generated tracks that cross the equator. Nothing has been
  compared with a real storm's measurements.
- **From the files to the screen.** On generated storms and lines of up to seven spans, each row of
  the ranking and the total are compared with that model, and so is the close-up of a single span.
- **The map and the history** are read off the screen and compared with a model, on a few chosen
  storms: each color against the legend, the arrows, and each bar's height and color.
- The label that calls the winds estimates, with generated keys and screen sizes.
- The warning on the screen, against the model on generated tracks and lines, and that it displaces
  none of a close-up's facts, by examples.
- On generated names and screen sizes, a name on the map is whole and at its own pole, and one in
  the ranking or a message is whole or keeps its end. From 80×24 up, a close-up has all its facts
  and both poles' names, if they have up to 37 characters.
- **Findings.** On generated lines and keys, the totals, both lists, the selection and the file are
  compared with a model, in which no finding changes a load or a rank. Simulations try a kill, a
  power cut and a failing disk during a save, and two copies that mark at once. How findings are
  drawn, and that they displace no fact at 80×24, have examples.
- **Finding a pole,** on generated spellings of names and endings, and on names read off the screen.
- **The sheet.** After generated keys on lines of up to seven spans, its spans, places, statuses and
  customers are compared with that model, and its winds, ratings and loads with the screen.
  Simulations try a kill, a power cut and a failing disk during a save, and three runs that save at
  once. Its layout, long names and the warning have examples.
- Generated keys before the first screen change nothing that's drawn or saved.
- The keys, reading the files, and refusing their mistakes, by examples. Names that look the same,
  columns that are ignored, long spans, weak tables and tracks that jump are generated too.
- Size: test/run.stet runs 200,000 poles under 240 reports. Measured by hand on four shared cores,
  that starts in 3 to 9 seconds and takes 200 MB. A change of threshold takes 0.1 seconds, and
  zooming to a span about 0.5. With 150,000 poles, Tab, a search, a mark, a patrol of them all or an
  undo takes under 0.5, and saving a sheet under 0.1.

## The code
| In src/ | What it has |
|-|-|
| sheet, track, profile, poles | The three files that are only read |
| names | When two names are the same pole's, and which poles a search means |
| findings | What the crews have found, its file, and undo |
| geo, storm, peak | The wind at a place, and the search for its peak |
| track_ends | The warning about a track that starts or ends near the lines |
| network, network_proofs, ranking | The proved rules on customers and order |
| triage, triage_proofs | Who is out or at risk, and the work list |
| crew_sheet | The sheet for a crew, and saving it |
| survey, history, swath | The estimates for every span, for one span over time, and for the map |
| app, viewport | The state of the interface |
| view, map_view, span_view, history_view, help, dots | The screen and its keys |
| early_keys | Dropping what's typed before the first screen |
| model.tests, screens.tests, helpers.tests | The tests' model, their way to read a screen, and their storms |
