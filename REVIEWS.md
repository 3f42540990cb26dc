# Reviews

## 2027-01-08, after first stops (4055582)
**No bug found.** Five things that could hurt a user are listed below, for the owner to decide.

What I tried, with the built program:
- 200 random practices with no first stop, half with `--keep`. Each gave the same output and exit
  code as the build from before the ticket.
- 540 kept calendars with first stops and quarantines, against trying every calendar within the
  limit. They agreed on whether there's one, on the driving and on the number of moves.
- 495 valid calendars of up to 40 sites, spoiled by up to 6 moves. Each was mended within as many.
- 250 printouts with odd names, given back. Each gave the same calendar.
- Values of `first_stop` that aren't true or false, a repeated field, no sites, files that are empty,
  cut short or doubled, byte-order marks, CRLF, tabs, links, a pipe into itself and a full disk.
- Up to 3,000 sites, which took 20 s on a busy machine. `--keep --moves 1000` took 26 to 91 s at
  1,000 sites, where a fresh search took 14 s.

### For the owner to decide
1. **`--moves` can undo the days typed for an overdue site, and the warning is then gone.** Alder,
   Birch and Cedar are weekly neighbors. The kept calendar has Birch and Cedar on every Wednesday, and
   Alder only on Week 2 Mon and Week 4 Mon. With `--moves 1`, Alder goes to Wednesdays, with "9-day
   wait, overdue". Type it on every Tuesday, as README.md suggests, and run the same command. It goes
   back to the same Wednesdays, now with "8-day wait" and no warning, since the wait is counted from
   a typed visit that never happened. With no moves it stays on Tuesdays. Should there be a way to pin
   a site's days?
2. **A moved site can be seen again far too soon.** A and B are monthly neighbors, kept on Week 1 Mon
   and Week 4 Fri. `--moves 1` prints "Moved B from Week 4 Fri to Week 1 Mon (3-day wait)", so B pays
   for two monthly visits three days apart. NOTES.md's rule 2 allows it. Should it be marked, or barred?
3. **Two settled first stops sometimes can't be parted by any number of moves.** Keep
   `Week 1 Mon A > B`, with both monthly and both first stops. Any other day would make one overdue,
   so the exit code is 1, though 19 working days are free. Three weekly ones on Mondays fail too. The
   message is "That's with --moves 1000, and more may help", though 1000 is the most that's allowed,
   and it doesn't give the real reason. Should it, or should one site be allowed to run late?
4. **A higher `--moves` can give more driving and more phone calls.** On one practice of 40 sites,
   with six new first stops, two of them quarantined, `--moves 8` gave 38h 13m, and `--moves 20` gave
   43h 37m with 20 sites moved. With `--effort 10`, 12 moves gave 35h 49m, and 20 still gave 43h 37m.
   It was the only one of 72 such practices to be out by over 8%. README.md says that the search may
   miss the best calendar, but not that a lower limit is worth trying.
5. **A slip in a hand-typed calendar unsettles sites, even with no moves, and the exit code is 0.**
   `Birch>Alder>Cedar` is read as one name, and so is `1h 08m Birch`. `O’Neil` with a curly apostrophe
   isn't `O'Neil`. The second line of a wrapped row is ignored, as is `Wek 2 Fri Birch`. Those sites
   get any days, and are listed as New or Moved, so only a careful reader of the list will notice.

The question in NOTES.md about a quarantined first stop is still open. It works as described there.
