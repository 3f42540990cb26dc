# Notes

## Rules that always hold
1. Every site gets exactly the number of visits that it needs.
2. No two visits to a site are too close together or too far apart, even across the month's end.
   The one wait between a kept calendar and the new one comes under rule 8 instead.
3. I never go from a quarantined site to a clean one on the same day.
4. I never work on a day off, or for longer than my working day.
5. If the old calendar keeps rules 1 to 4 and 11, the new one never has more driving. With `--keep`,
   the old calendar is the kept one.
6. A day's order is the old planner's, with any first stop then moved to the front, even where a
   shorter one exists. The one exception is a day with exactly the sites of its own kept row, less
   dropped names. It keeps the row's order if that drives less and keeps rules 3 and 11.
7. The printed calendar shows every visit, on its own day and in its order. Each site reads as one
   stop, under a name of its own, and has [Q] only if it's quarantined.
8. With `--keep`, at most `--moves` settled sites get different days, and none of them is overdue.
9. The list of who to phone names every site whose days changed, and no other.
10. Any printout with visits, given back with the same practice and no moves, gives the same calendar.
11. A site that asks to be the first stop is the first stop on every day that it's visited, so two
    such sites never share a day. A quarantined one is still first, so no clean site shares its days.
12. With no moves, dropping or reordering the practice's sites never makes a day of its kept printout
    longer.

## Other rules
Choosing days:
- Only driving is minimized. Work isn't spread evenly, so some days are full and others free, and a
  site's weekday may change from visit to visit, though the search favors a steady one in a tie.
- Each drive is rounded up to a whole minute. Nothing is added for disinfecting or for breaks.
- The old planner's source wasn't supplied, so legacy/route_planner.py is written from SPEC.md. It
  takes the most often seen sites first. Its emptiest day is the one with the fewest minutes of
  visits, in each week, fortnight or month.

Calendars that aren't valid:
- An old calendar that isn't valid is still compared, with the reason and any driving that was added.
  Its days are counted with all their first stops in front, even several or a quarantined one.
- When no calendar is found, the best one has the fewest pairs of visits that are on one day and
  can't be, because of a first stop, and then the least overtime.
- Only one mistake is named. In a kept file, it's on the earliest line that has one. In a calendar,
  the earliest day whose order breaks a rule, or that's a day off with visits, comes before a day
  that's too long.

Reading files:
- A practice file is refused if it has an unknown field, a name with nothing visible in it, or two
  sites whose names differ only in case, in spacing, or in characters that can't be seen.
- A kept calendar is refused if it isn't UTF-8.
- A line such as "Weekly round" begins with "Week", so it's a malformed row.
- A row's weekday has three letters, as it's printed. Two times after it are always read as the times,
  and one alone is read as the start of a name.
- An unknown name is only taken for joined sites if there's a site on both sides of each `>`. So
  `Birch>` is dropped, even at a line's end. `Birch>Alder` gets its row refused while Birch and Alder
  are in the practice, even if it was once a site's own name.
- A dropped name is printed with one space between its words.
