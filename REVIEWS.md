# Reviews

## 2027-01-08, at 6a8f7b0
Two bugs, both with poles' names. I found no wrong wind, rank, total or sheet, and no panic.

### What I tried
All of it was on the built program, in a terminal.
- 40 random storms and lines, in both hemispheres and across the date line, with random marks,
  patrols and undos. The totals, and all 400 spans' crosswinds, places, statuses and customers on
  the sheets, matched a separate brute-force model.
- Findings with a byte-order mark, CRLF, blank rows, quoted notes or no last newline. Files that were
  cut short, doubled, piped, replaced while in use, or reached through links.
- A sheet aimed at the poles, the findings, a folder or a pipe, and a save that ran out of room.
- Two copies marking at once, 25 times, and a kill and restart.
- Keys in bursts and pasted, and about 60 runs of random keys and screen sizes, with odd names and
  numbers at their limits.
- 200,000 poles under the sample's storm. That started in 2.5 s, and each key took under a second.

### Bugs
**1. Typing a pole's name just as the screen shows it can select another pole, with no warning.**
Use the sample's storm and a new findings file, with these poles. The blank in the first `San Jose-1`
is a no-break space, as text pasted into a spreadsheet may have.

    printf '%b\n' pole,fed_from,lat,lon,rating_kmh,customers S,,13.58,124.2,,0 \
      'San\0302\0240Jose-1,S,13.58,124.201,150,5' 'Upper San Jose-1,S,13.58,124.199,140,9' \
      Z,S,13.58,124.202,100,1 > poles.csv

Press /, type `San Jose-1` with the space bar, and press Enter and then x.
- Right: S–San Jose-1 is marked. NOTES.md says that two names are the same pole's if they differ only
  in their blanks, in invisible marks or in how an accent is encoded, and README.md says that a whole
  name wins over an ending.
- Seen: S–Upper San Jose-1 is selected, and the file gets `Upper San Jose-1,down`. The same happens
  if the name has a doubled space, or ends in a zero-width one.
- With no longer name to match, the search says "No pole matches". With `Peña-1` and `La Peña-1`
  written as n and U+0303, typing `Peña-1` with the ñ key says "2 poles match".

**2. With long names, the message after a mark loses the pole that was marked.** Put
`FICELCO-F2-VIRAC-SAN-ANDRES-POLE-` before each of the sample's names, in both columns. At 80×24,
with a new findings file, press Tab and then r.
- Right: the last row shows that it was the span to A6. README.md says that it "names the one that
  was marked", since that span has just left the work list.
- Seen: `Marked repaired: FICELCO-F2-VIRAC-SAN-ANDRES-POLE-A5–FICELCO-F2-VIRAC-SAN-ANDRE…`. Only the
  feeder is left, so the spans at a fork would read the same. The file is right.
- A patrol's message is cut even with the last ticket's prefix, `FICELCO-F2-VIRAC-SAN-ANDRES-`. On
  the ranking's first span, p says
  `Marked 21 spans sound, on a patrol to FICELCO-F2-VIRAC-SAN-ANDRES-C6–FICELCO-F2…`.

### For the owner to decide
These break no stated rule, but could hurt a user. Each uses the sample, which has 18 suspect spans
and 11,989 customers at risk.
1. **A copy with stale findings saves a sheet, and doesn't say that it's stale.** Start two copies
   on one findings file. Press Tab and r in one, and then Tab and e in the other. The sheet sends a
   crew first to A5–A6, as "suspect", though the file has it repaired. It's settled that the file is
   read again only at a restart, but should e warn that it has changed?
2. **Such a copy also seems to accept a report that it doesn't save.** Start both with `C7,down`.
   Press r in one, and then x in the other. That says "Already down: C6–C7", and not that the file
   has changed. After a restart, the span is repaired and nobody is out.
3. **A slip in the track's places brings no warning.** With 31.5 for the sixth report's 13.5, the
   storm jumps 2,000 km in six hours, and 5 spans and 2,768 customers are left. With that report at
   0,0, there are 57 spans. With every longitude's sign wrong, there are none. Should an impossible
   speed be refused, as a span over 50 km is, and a storm that never comes near bring a warning?
4. **A table that's cut short brings none either.** If it stops at `1,100`, 11 spans are suspect. If
   it stops at `0.7,70`, none is.
5. **In the work list, u neither names the span that it brings back nor always selects it.** Press
   Tab, r and o, and then u and x to correct that o. B1–B2 is marked down, and not A6–A7.
6. **Findings can be lost from outside.** With `--sheet findings.csv` and no `--findings`, e replaces
   them all. An editor that saves an older copy drops the marks made since, as README.md says, and
   the next start doesn't notice. Nor does it notice a file that's cut off at `A6,`.
7. **Three gaps that the owner has accepted are as README.md says,** with no warning. With only the
   first three reports, no span is suspect, and a sheet doesn't warn either. A gale radius of 300 km
   makes 42 suspect. Leaving out A8's feeder and rating leaves 10,265 at risk.

## 2027-01-08, a second review, at 89b3ad6
One more bug, a small one on the map. I found no wrong wind, direction or time, and no panic. The
code hasn't changed since the review above, so its two bugs and seven questions still stand.

### What I tried
All of it was on the built program, in a terminal, and where the first review didn't look.
- 150 close-ups under 30 random storms, at the peak and again after ← or →. Their winds, times,
  directions and places, the wind at the map's +, and what n selects matched a separate model. The
  storms had stalls, tables with two peaks, mixed offsets, a new year and a leap day.
- The map with each of the sample's spans down in turn, and long tracks under t. Some screens
  without color, resized, or with names of 43 characters.
- Times in the years 26 to 9999, odd spellings of numbers, and odd paths for both options.
- Names with quotes, commas, line breaks, escapes or a leading =, through a mark, a restart and an
  undo. A save keeps the mode of the findings and of the sheet.
- Signals, a lost terminal, keys with Alt or Ctrl, marks during the help, and editing a search.
- 150,000 poles on branching lines, under storms that stall or loop, 1,440 reports, or a table of
  2,500 rows. The slowest started in 8.3 s, and zoomed to a span in 1.1 s at 200×55.

### Bugs
**1. A down span can have no cross anywhere on the map.** At 80×24, use the sample and a new
findings file. Press /, type `C8`, and press Enter and x. Then restart.
- Right: the map shows that C7–C8 is down. README.md says that it "draws a down span in crosses",
  and NOTES.md that a small one "has a cross at its middle, even over a source".
- Seen: the total says "1 down" and "992 out", but the map has no cross. In its place is the arrow
  of C6–C7, which is selected. After ↓, the cross shows. Of the sample's 175 spans, 53 vanish like
  that while the span before them is selected.
- It can also vanish while it's selected itself. At 80×25, use the sample's storm, a new findings
  file and the poles below, and press x. That says "Marked down: A–B", but the map has only its scale
  there, even after l. After -, the cross shows. It's the same with 27 or 29 rows, and at 80×24 with
  a short track's warning.

      pole,fed_from,lat,lon,rating_kmh,customers
      S,,13.70,124.28,,0
      A,S,13.58,124.201,150,5
      B,A,13.58,124.2,150,900

### For the owner to decide
I didn't count these as bugs, but they could hurt a user. Each uses the sample, except as it says.
1. **Keys typed while the files load are saved as findings.** With 150,000 poles, I typed
   `lpr sheet.txt` and Enter before the first screen, as if to the shell. That marked 56 spans sound
   and one down, and left no message. After q, u can't take it back. Should such keys be dropped?
2. **Two ditto marks in an ignored column drop a row, with no warning.** With the findings below, the
   screen has 2 down and 10,216 out. With a word for each `"`, it has 3 and 14,828. A file of poles
   lost its last pole and that pole's 900 customers in the same way. It's valid CSV, for a note of
   two lines, but should a note that holds what looks like a row be refused?

       pole,status,note
       A6,down,tree
       B2,down,"
       D2,down,"

3. **A table in km, and not in radii, brings no warning.** With each of the sample's distances
   multiplied by 20, no span is suspect. `radius_km` is where the wind is strongest, so should a
   table whose peak is far from 1 be refused, as one in fractions is?
4. **After a search that fails, a mark goes to the span that was selected before.** Press /, type
   `A6` and a blank, and press Enter and x. The search says "No pole matches", and x then marks
   C6–C7 down. Should blanks around a typed name be ignored, as they are in the files?
5. **A sheet doesn't give the threshold, or when it was saved.** At 150%, it has C6–C7 as "load 144%"
   and "unchecked", where one saved at 100% says "suspect". A crew can't tell why, or which is newer.
6. **The gap that NOTES.md names for a linked sheet is as it says.** If `--sheet` is a link to
   findings that have no file yet, e saves there. Marks are then refused, and so is the next start.
   No finding is lost.
7. **t can leave out the ends of an extremely long track.** With reports at 6,185, 10,150, 18,110,
   35,140 and 60,200, the first and last are off the map until you zoom out. That's about 17,000 km,
   which is longer than a real storm's track.
