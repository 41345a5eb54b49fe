# Reviews

## 2027-01-08, at 6a8f7b0
Two bugs, both with poles' names. I found no wrong wind, rank, total or sheet, and no panic.

### What I tried
All of it was on the built program, in a terminal.
- 40 random storms and lines, in both hemispheres and across the date line, with random marks,
  patrols and undos. The totals, and all 400 spans' crosswinds, places, statuses and customers on
  the sheets, matched a separate brute-force model.
- Findings with a byte-order mark, CRLF, blank rows, quoted notes or no last newline. Files that were
  cut short, doubled, piped, replaced while in use, or reached through links.
- A sheet aimed at the poles, the findings, a folder or a pipe, and a save that ran out of room.
- Two copies marking at once, 25 times, and a kill and restart.
- Keys in bursts and pasted, and about 60 runs of random keys and screen sizes, with odd names and
  numbers at their limits.
- 200,000 poles under the sample's storm. That started in 2.5 s, and each key took under a second.

### Bugs
**1. Typing a pole's name just as the screen shows it can select another pole, with no warning.**
Use the sample's storm and a new findings file, with these poles. The blank in the first `San Jose-1`
is a no-break space, as text pasted into a spreadsheet may have.

    printf '%b\n' pole,fed_from,lat,lon,rating_kmh,customers S,,13.58,124.2,,0 \
      'San\0302\0240Jose-1,S,13.58,124.201,150,5' 'Upper San Jose-1,S,13.58,124.199,140,9' \
      Z,S,13.58,124.202,100,1 > poles.csv

Press /, type `San Jose-1` with the space bar, and press Enter and then x.
- Right: S–San Jose-1 is marked. NOTES.md says that two names are the same pole's if they differ only
  in their blanks, in invisible marks or in how an accent is encoded, and README.md says that a whole
  name wins over an ending.
- Seen: S–Upper San Jose-1 is selected, and the file gets `Upper San Jose-1,down`. The same happens
  if the name has a doubled space, or ends in a zero-width one.
- With no longer name to match, the search says "No pole matches". With `Peña-1` and `La Peña-1`
  written as n and U+0303, typing `Peña-1` with the ñ key says "2 poles match".

**2. With long names, the message after a mark loses the pole that was marked.** Put
`FICELCO-F2-VIRAC-SAN-ANDRES-POLE-` before each of the sample's names, in both columns. At 80×24,
with a new findings file, press Tab and then r.
- Right: the last row shows that it was the span to A6. README.md says that it "names the one that
  was marked", since that span has just left the work list.
- Seen: `Marked repaired: FICELCO-F2-VIRAC-SAN-ANDRES-POLE-A5–FICELCO-F2-VIRAC-SAN-ANDRE…`. Only the
  feeder is left, so the spans at a fork would read the same. The file is right.
- A patrol's message is cut even with the last ticket's prefix, `FICELCO-F2-VIRAC-SAN-ANDRES-`. On
  the ranking's first span, p says
  `Marked 21 spans sound, on a patrol to FICELCO-F2-VIRAC-SAN-ANDRES-C6–FICELCO-F2…`.

### For the owner to decide
These break no stated rule, but could hurt a user. Each uses the sample, which has 18 suspect spans
and 11,989 customers at risk.
1. **A copy with stale findings saves a sheet, and doesn't say that it's stale.** Start two copies
   on one findings file. Press Tab and r in one, and then Tab and e in the other. The sheet sends a
   crew first to A5–A6, as "suspect", though the file has it repaired. It's settled that the file is
   read again only at a restart, but should e warn that it has changed?
2. **Such a copy also seems to accept a report that it doesn't save.** Start both with `C7,down`.
   Press r in one, and then x in the other. That says "Already down: C6–C7", and not that the file
   has changed. After a restart, the span is repaired and nobody is out.
3. **A slip in the track's places brings no warning.** With 31.5 for the sixth report's 13.5, the
   storm jumps 2,000 km in six hours, and 5 spans and 2,768 customers are left. With that report at
   0,0, there are 57 spans. With every longitude's sign wrong, there are none. Should an impossible
   speed be refused, as a span over 50 km is, and a storm that never comes near bring a warning?
4. **A table that's cut short brings none either.** If it stops at `1,100`, 11 spans are suspect. If
   it stops at `0.7,70`, none is.
5. **In the work list, u neither names the span that it brings back nor always selects it.** Press
   Tab, r and o, and then u and x to correct that o. B1–B2 is marked down, and not A6–A7.
6. **Findings can be lost from outside.** With `--sheet findings.csv` and no `--findings`, e replaces
   them all. An editor that saves an older copy drops the marks made since, as README.md says, and
   the next start doesn't notice. Nor does it notice a file that's cut off at `A6,`.
7. **Three gaps that the owner has accepted are as README.md says,** with no warning. With only the
   first three reports, no span is suspect, and a sheet doesn't warn either. A gale radius of 300 km
   makes 42 suspect. Leaving out A8's feeder and rating leaves 10,265 at risk.
