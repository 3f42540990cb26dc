# Notes

## Open questions for the owner
- **The old planner's source wasn't supplied.** legacy/route_planner.py is written from SPEC.md's one
  sentence about it, so "the old calendar" is that file's, and savings over the real one may differ.
  Can the real one take its place?
- **Which gaps are acceptable?** SPEC.md doesn't say. They're 6 to 8 days for a weekly site, 12 to 16
  for one that's seen twice a month, and 28 for a monthly one.
- **Is a month four weeks?** It is here, so that the calendar repeats on the same weekdays. A monthly
  site gets 13 visits a year.
- **Is an old calendar valid if one of its days is too long?** SPEC.md gives a day no length, but
  without one the least driving comes from crowding every visit into four days. So the vet states
  one, and an old calendar that breaks it isn't valid. The new one may then drive more.
- **Should a name with "[Q]" or a lone ">" be refused?** It is, since the calendar uses those marks.
  Printing every name in quotes would allow them, but make each row harder to read.

## Rules that always hold
1. Every site gets exactly the number of visits that it needs.
2. No two visits to a site are too close together or too far apart, even across the month's end.
3. I never go from a quarantined site to a clean one on the same day.
4. I never work on a day off, or for longer than my working day.
5. If the old calendar keeps rules 1 to 4, the new one never has more driving.
6. A day's order is always the old planner's, even where a shorter one exists.
7. The printed calendar shows every visit, on its own day and in its order. Each site reads as one
   stop, under a name of its own, and has [Q] only if it's quarantined.

## Other rules
- The same file and effort always give the same calendar.
- Each drive is rounded up to a whole minute. Nothing is added for disinfecting or for breaks.
- Only driving is minimized. Work isn't spread evenly, so some days are full and others free, and a
  site's weekday may change from visit to visit, though the search favors a steady one in a tie.
- The old planner has to give the same stops the same order each time. If it doesn't for a day of the
  chosen calendar, nothing is printed, and the exit code is 3.
- The old planner takes the most often seen sites first. Its emptiest day is the one with the fewest
  minutes of visits, in each week, fortnight or month.
- When the old calendar isn't valid, the comparison says why, and shows any driving that was added.
- If several days of a calendar are too long, the message names the longest.
- A file is refused if it has an unknown field, a name with nothing visible in it, or two sites
  whose names differ only in case, in spacing, or in characters that can't be seen.
