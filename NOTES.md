# Notes

## Open questions
None.

## Rules that must always hold
1. **No place is skipped.** A place that the storm passed between two reports gets the wind that it
   would have had if there had been a report just then.
2. **Only wind across a span counts against it.** Wind along the wires doesn't, and the direction
   shown is the one that the wind had at that moment.
3. **The worst span comes first.** Every span is listed once, in order of its crosswind against its
   own rating.
4. **Nobody is counted twice, or left out.** The totals have each customer beyond a down or suspect
   span once, however many such spans they're beyond. Nobody is both out and at risk, and the
   customers beyond the work list's spans add up to exactly those two totals together. A sheet's
   total has each customer beyond any of its spans once, whatever was found there.
5. **An estimate never passes for a measurement.** Every screen or sheet that shows a wind says that
   it's an estimate.
6. **A mistake in a file is never guessed around.** It's refused, with the file and the line.
7. **A short track never passes for a whole one.** A track that starts or ends within 300 km of a
   pole always brings a warning, on the screen and on a sheet, and no other track does.
8. **No span over 50 km, and no table that stays under 10%, reaches the ranking.** Each is refused
   before any wind is estimated.
9. **A finding that the screen has shown is never lost,** even if the program is killed. It's saved
   before it's shown, and a change that can't be saved isn't made.
10. **No finding changes a wind, a load or the ranking's order.**
11. **A sheet agrees with the screen.** Each span on it has the numbers and the finding that the
    screen had for it when e was pressed.
12. **A failed save never leaves half a sheet.**
13. **No wind comes from a track that jumps.** A report that's over 50 km from the one before, and
    would take over 150 km/h to reach, is refused.
14. **A correction goes to the span that it's meant for.** Straight after a successful u, a mark goes
    to the span that the undone key was pressed on.
15. **Keys count from the first screen on.** Those typed before it are dropped, except Ctrl-C, and
    every one after it counts.
16. **A fed pole's whole name, typed as the screen shows it, selects that pole's span.**

## Other rules
- Between reports, the storm takes the shortest way at a steady speed, and its strength and size
  change steadily. There's no wind before the first report or after the last.
- The wind circles the center and turns 20° inward. The report with the strongest wind, or the
  earliest of those that tie, sets the spin for the whole track: counterclockwise if it's on or
  north of the equator, and otherwise clockwise.
- A short track's warning gives the distance to the nearest pole, sources included, rounded to whole
  km after it's compared with 300. From 80×24 up, it's whole on every screen and displaces no fact.
  A close-up takes its row from the history, or if that can't shrink, leaves out the key hints.
- The wind changes steadily between the table's rows, and there's none beyond the last row. A table
  that doesn't start at 0 has a calm center. Wind at the very center counts as across every span.
- A span's peak is searched for until it's within 0.05 km/h, and a map pixel's within 0.5, or until
  the storm has been followed to a tenth of a second.
- A span is judged at the middle of each piece of up to 250 m, and its worst piece gives its rank
  and its history.
- Crosswinds are rounded to whole km/h, and ratings are rounded down, before they're compared. The
  load is a ratio of speeds, not of forces.
- Of spans that tie, the one with more customers beyond it comes first.
- The threshold for a suspect span goes from 10% to 300%, in steps of 5.
- Customers at a source are beyond no span, but count among all customers.
- A history leaves out the legs of the track at each end that brought the span no wind. Each bar is
  the peak of the time that it covers, and is red if that reached the rating.
- A span's name that doesn't fit in a list loses its start to an ellipsis, and keeps its end. A
  close-up gives both poles' names in full, and its history shrinks to make room for its facts.
- A close-up leaves out the list if there's no room for it. The keys that select a span still
  work while it's hidden, and a page is then ten spans.
- Times are shown with the first report's offset from UTC. Either every time has an offset, or none.
- These are refused as mistakes: a pole named twice, an unknown feeder, a loop, a rating with no
  feeder, a span under 10 cm, a file of poles with no span, and neighboring reports on opposite
  sides of the Earth.
- So is a number outside its range: wind from 0 to 1,000 km/h, radius from 0.1 to 10,000 km, radii
  from 0 to 100,000, percent from 0 to 200, rating from 1 to 2,000 km/h, and longitude from -180 to
  360. Customers are a whole number below 2^32, and can't be left empty.
- A span that's too long is refused at the line of the pole that it feeds, with both names, its
  length and the limit. The length is in tenths of a km, or whole km from 100 up, or to the meter if
  it would otherwise look like 50.
- A jump's distance and speed are given in whole numbers, or rounded up to a tenth if one would
  otherwise look like its limit.
- A table that stays under 10% is refused at the first line that has its largest percent.
- Two names are the same pole's if they differ only in their blanks' kind or number, in invisible
  marks, or in how an accent is encoded. Case counts, and `fed_from` has to match exactly.
- A pole's name goes to its right on the map, or else above or below it, and the selected span's go
  first. A name, the scale or a history's time is left out if there's no room for the whole of it. A
  history with room for one time shows the last.
- A terminal under 10 columns wide has no room to call a wind an estimate, so it shows none.
- With fewer than 256 colors, the map has contours and numbers in place of colors.
- A source that feeds nothing is left out when the map is fitted to the lines or to the track. It's
  still drawn, and still counts for the warning and among all customers.
- In a list, a finding's key (o, x or r) follows the load, where a suspect has its `!`. The finding
  is also spelled out if there's room beside the whole name. A close-up gives it in place of
  "Suspect" or "Not suspect", which only an unchecked span is called.
- A down span is drawn in crosses. One that's too small for its poles to be shown has a cross at its
  middle, even over a source, and in place of its arrow if it's selected.
- A key that changes no finding saves nothing, and isn't a step for u to undo.
- If u has nothing to undo, or can't save, the selection stays. A close-up stays open after u.
- Marking a span unchecked keeps its row, with an empty status. Undoing a change removes the rows
  that it added, but never the file. A patrol adds its rows from the source outward.
- If a save fails after the new file is in place, the old one is put back. If that fails too, the
  screen keeps its findings, and says that the file may have the change.
- A findings file may have no rows, but needs its headings. Its poles and statuses have to match
  exactly, in case too.
- A findings file that something else has changed is read again only at a restart.
- Finding a pole ignores case only in a name's end. With poles A1 and BA1, `A1` selects A1, but `a1`
  says that 2 match.
- The screen has `?` for a line break or another control character in a name, so a whole name may be
  typed that way. A pole that really has the typed name comes first. If several only show as it, the
  search says how many match.
- A sheet never replaces the track, the profile, the poles or the findings. If `--sheet` leads to
  one of those, e says so and saves nothing. That goes for findings that have no file yet too,
  unless one of the two names is a link to the other.
- A sheet is UTF-8. A span's names and place take a line each if together they'd pass 72 columns,
  and a name is never broken. A control character in a name, such as a tab, is written as �.
- A sheet's longitudes are from -180 to 180, so 181 in the file of poles is -179.00000.
- If only the last sync of a sheet's save fails, the screen says that it couldn't save, though the
  whole new sheet is in place.
- The work list has no # column, to leave room for names. A close-up's # is always the rank.
- No span is selected while the work list is showing and empty, so a close-up goes back to the
  overview. The first row is selected when there's one again.
- What a key has to say, and the name that's being typed, cover the screen's last row. A message
  stays until the next key.
- A span's name that doesn't fit in a message loses its start, as in a list. From 80 columns up, the
  other words stay whole. Under that, they may be cut to give the name a third of the row.
- With `--findings`, a close-up whose facts need the room leaves out the key hints, and then the
  legend.
- Key hints that don't fit are left out, the map's first, so that those for help and quit show.
- It exits with 1 for a bad file or no terminal, 2 for a bad command line, and 130 at Ctrl-C.
