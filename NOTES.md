# Notes

## Open questions for the owner
None.

## Rules that always hold
1. Every site gets exactly the number of visits that it needs.
2. No two visits to a site are too close together or too far apart, even across the month's end.
   The one wait between a kept calendar and the new one comes under rule 8 instead.
3. I never go from a quarantined site to a clean one on the same day.
4. I never work on a day off, or for longer than my working day.
5. If the old calendar keeps rules 1 to 4 and 11, the new one never has more driving. With `--keep`,
   the old calendar is the kept one.
6. A day's order is the old planner's, with any first stop then moved to the front, even where a
   shorter one exists. The one exception is a day with exactly the sites of its own kept row, less
   dropped names. It keeps the row's order if that drives less and keeps rules 3 and 11.
7. The printed calendar shows every visit, on its own day and in its order. Each site reads as one
   stop, under a name of its own, and has [Q] only if it's quarantined.
8. With `--keep`, at most `--moves` settled sites get different days, and none of them is overdue.
9. The list of who to phone names every site whose days changed, and no other.
10. Any printout with visits, given back with the same practice and no moves, gives the same calendar.
11. A site that asks to be the first stop is the first stop on every day that it's visited, so two
    such sites never share a day. A quarantined one is still first, so no clean site shares its days.
12. With no moves, dropping or reordering the practice's sites never makes a day of its kept printout
    longer.

## Other rules
- The same files and options always give the same calendar.
- legacy/route_planner.py is written from SPEC.md's one sentence about the old planner, whose source
  wasn't supplied.
- An old calendar with a day that's too long isn't valid, so the new one may drive more.
- Each drive is rounded up to a whole minute. Nothing is added for disinfecting or for breaks.
- Only driving is minimized. Work isn't spread evenly, so some days are full and others free, and a
  site's weekday may change from visit to visit, though the search favors a steady one in a tie.
- The old planner has to give the same stops the same order each time. If it doesn't for a day of the
  chosen calendar, nothing is printed, and the exit code is 3.
- The old planner takes the most often seen sites first. Its emptiest day is the one with the fewest
  minutes of visits, in each week, fortnight or month.
- When the old calendar isn't valid, the comparison says why, and shows any driving that was added.
- If several days of a calendar are too long, the message names the longest.
- An old calendar's day with several first stops is counted with all of them in front, in the old
  planner's order. A quarantined first stop is counted in front of the clean sites, which isn't valid.
- A day with more than one first stop, or with a clean site after a quarantined one, is named before
  any day that's too long. The earliest such day is named.
- When no calendar is found, the best one has the fewest pairs of visits that are on one day and
  can't be, because of a first stop, and then the least overtime.
- A file is refused if it has an unknown field, a name with nothing visible in it, or two sites
  whose names differ only in case, in spacing, or in characters that can't be seen.
- In a kept calendar, a line such as "Weekly round" begins with "Week", so it's a malformed row.
- A site named `Birch>Alder` that leaves the practice, while Birch and Alder stay, can't be told from
  a slip. Its row is refused until the name is taken out of it.
- A name with nothing on one side of a `>`, such as `Birch>`, is just dropped, even at a line's end.
- If a kept calendar has several mistakes, the message names the earliest line with one.
- A row's weekday has three letters, as it's printed. Two times after it are always read as the times,
  and one alone is read as the start of a name.
- A kept calendar that isn't UTF-8 is unreadable.
- A dropped name is printed with one space between its words.
- No settled site moves if putting it alone back would leave the calendar valid with no more driving.
