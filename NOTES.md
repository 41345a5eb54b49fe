# Notes

## Open questions
None.

## Rules that must always hold
1. **No place is skipped.** A place that the storm passed between two reports gets the wind that it
   would have had if there had been a report just then.
2. **Only wind across a span counts against it.** Wind along the wires doesn't, and the direction
   shown is the one that the wind had at that moment.
3. **The worst span comes first.** Every span is listed once, in order of its crosswind against its
   own rating. No finding changes a wind, a load or that order.
4. **Nobody is counted twice, or left out.** The totals have each customer beyond a down or suspect
   span once, however many such spans they're beyond. Nobody is both out and at risk, and the
   customers beyond the work list's spans add up to exactly those two totals together. A sheet's
   total has each customer beyond any of its spans once, whatever was found there.
5. **An estimate never passes for a measurement.** Every screen or sheet that shows a wind says that
   it's an estimate. A terminal under 10 columns wide has no room to, so it shows none.
6. **A mistake in a file is never guessed around.** It's refused, with the file and the line. A span
   over 50 km, a profile that stays under 10%, and a track that jumps over 50 km at over 150 km/h
   are all refused before any wind is estimated.
7. **A short track never passes for a whole one.** A track that starts or ends within 300 km of a
   pole always brings a warning, on the screen and on a sheet, and no other track does.
8. **A finding that the screen has shown is never lost,** even if the program is killed. It's saved
   before it's shown, and a change that can't be saved isn't made.
9. **A sheet is whole, and agrees with the screen.** Each span on it has the numbers and the finding
   that the screen had for it when e was pressed. A failed save never leaves half a sheet.
10. **A correction goes to the span that it's meant for.** Straight after a successful u, a mark
    goes to the span that the undone key was pressed on.
11. **Keys count from the first screen on.** Those typed before it are dropped, except Ctrl-C, and
    every one after it counts.
12. **A fed pole's whole name, typed as the screen shows it, selects that pole's span.**

## Other rules
**The estimate**
- Between reports, the storm takes the shortest way at a steady speed, and its strength and size
  change steadily.
- The report with the strongest wind, or the earliest of those that tie, sets the spin for the whole
  track: counterclockwise if it's on or north of the equator, and otherwise clockwise.
- The wind changes steadily between the profile's rows, and there's none beyond the last. A profile
  that doesn't start at 0 has a calm center. Wind at the very center counts as across every span.
- A span is judged at the middle of each piece of up to 250 m, and its worst piece gives its rank
  and its history. Its peak is searched for until it's within 0.05 km/h, and a map pixel's within
  0.5, or until the storm has been followed to a tenth of a second.
- A crosswind is rounded to whole km/h before it's compared with the rating. The load is a ratio of
  speeds, not of forces.
- A short track's warning gives the distance to the nearest pole, which may be any source, rounded
  to whole km after it's compared with 300.
- Customers at any source are beyond no span, but count among all customers.

**Reading the files**
- These are refused too: a pole named twice, an unknown feeder, a loop, a rating with no feeder, a
  span under 10 cm, a file of poles with no span, neighboring reports on opposite sides of the
  Earth, and a track in which only some times have an offset.
- Two names are the same pole's if they differ only in their blanks' kind or number, in invisible
  marks, or in how an accent is encoded. Case counts. `fed_from`, and the findings' poles and
  statuses, have to match exactly.
- A findings file may have no rows, but needs its headings.
- A span that's too long is refused at the line of the pole that it feeds, with both names, its
  length and the limit. A weak profile is refused at the first line that has its largest percent.
- A refused number never looks like its limit. A span's length is in tenths of a km, or whole km
  from 100 up, or to the meter if need be. A jump's distance and speed are whole, or rounded up to a
  tenth.
- The program exits with 1 for a bad file or no terminal, 2 for a bad command line, and 130 at
  Ctrl-C.

**The screen**
- When a close-up's facts need room, the list goes and the history shrinks. Then, with a warning or
  `--findings`, the key hints go, and then, with `--findings`, the legend. From 80×24 up, the
  warning is whole on every screen and displaces no fact.
- A span's name that doesn't fit in a list or a message loses its start to an ellipsis. A message's
  other words stay whole from 80 columns up. Under that, they may be cut to give the name a third of
  the row. A close-up gives both poles' names in full.
- Key hints that don't fit are left out, the map's first, so that those for help and quit show.
- A message, or the name that's being typed, covers the last row. A message stays until the next
  key.
- A list spells out a finding if there's room beside the whole name. A close-up gives it in place of
  "Suspect" or "Not suspect", which only an unchecked span is called.
- The work list has no # column, to leave room for names. A close-up's # is always the rank.
- Times are shown with the first report's offset from UTC.
- A history leaves out the legs of the track at each end that brought the span no wind. Each bar is
  the peak of the time that it covers, and is red if that reached the rating.
- A pole's name goes to its right on the map, or else above or below it, and the selected span's go
  first. A name, the scale or a history's time is left out if there's no room for the whole of it. A
  history with room for one time shows the last.
- With fewer than 256 colors, the map has contours and numbers in place of colors.
- A source that feeds nothing is drawn, but is left out when the map is fitted to the lines or
  track.
- A down span that's too small for its poles to be shown has a cross at its middle, even over a
  source, and in place of its arrow if it's selected.

**The keys**
- The threshold goes from 10% to 300%, in steps of 5.
- The keys that select a span work while the list is hidden, and a page is then ten spans.
- No span is selected while the work list is showing and empty, so a close-up goes back to the
  overview. The first row is selected when there's one again.
- A key that changes no finding saves nothing, and isn't a step for u to undo. A u that has nothing
  to undo, or can't save, moves no selection, and no u closes a close-up.
- A search ignores case only in a name's end. With poles A1 and BA1, `A1` selects A1, but `a1` says
  that 2 match.
- A control character in a name, such as a line break, is `?` on the screen and � on a sheet. A
  search may use that `?`, but a pole that really has the typed name comes first. If several only
  show as it, the search says how many match.

**Saving**
- Marking a span unchecked keeps its row, with an empty status. Undoing a change removes the rows
  that it added, but never the file. A patrol adds its rows from the source outward.
- If a save fails after the new findings file is in place, the old one is put back. If that fails
  too, the screen keeps its findings, and says that the file may have the change. A new sheet that's
  in place stays, though the screen says that it couldn't be saved.
- A sheet doesn't take the name of findings that have no file yet, unless one of the two names is a
  link to the other.
- A sheet is UTF-8, and its statuses are suspect, down, sound, repaired and unchecked. A span's
  names and place take a line each if together they'd pass 72 columns, and a name is never broken.
  Longitudes are from -180 to 180, so 181 in the file of poles is -179.00000.
