# Notes

## Open questions
- **What is the storm's size?** It's taken as the radius of its strongest wind, and the table's
  distances are multiples of it. Any other radius works if the table is written to match.
- **Should the storm's own motion add to the wind?** SPEC.md gives wind by distance alone, so it
  doesn't. A real storm is stronger on one side of its track, and hills change the wind too.
- **Which way does the wind blow?** SPEC.md doesn't say. It circles the center and turns 20° inward,
  which is usual near the ground.
- **When is a span suspect?** When its estimated crosswind reaches its rating.
- **Can a customer be fed from two sides?** It's assumed not. Each pole is fed from one other, as
  the switches stood during the storm.

## Rules that must always hold
1. **No place is skipped.** A place that the storm passed between two reports gets the wind that it
   would have had if there had been a report just then.
2. **Only wind across a span counts against it.** Wind along the wires doesn't, and the direction
   shown is the one that the wind had at that moment.
3. **The worst span comes first.** Every span is listed once, in order of its crosswind against its
   own rating.
4. **Nobody is counted twice, or left out.** A total has each customer beyond a suspect span once,
   however many suspect spans they're beyond.
5. **An estimate never passes for a measurement.** Every screen that shows a wind says that it's an
   estimate.
6. **A mistake in a file is never guessed around.** It's refused, with the file and the line.
