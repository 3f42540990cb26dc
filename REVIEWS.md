# Reviews

## 2027-01-08, after first stops (4055582)
**No bug found.** Five things that could hurt a user are listed below, for the owner to decide.

What I tried, with the built program:
- 200 random practices with no first stop, half with `--keep`. Each gave the same output and exit
  code as the build from before the ticket.
- 540 kept calendars with first stops and quarantines, against trying every calendar within the
  limit. They agreed on whether there's one, on the driving and on the number of moves.
- 495 valid calendars of up to 40 sites, spoiled by up to 6 moves. Each was mended within as many.
- 250 printouts with odd names, given back. Each gave the same calendar.
- Values of `first_stop` that aren't true or false, a repeated field, no sites, files that are empty,
  cut short or doubled, byte-order marks, CRLF, tabs, links, a pipe into itself and a full disk.
- Up to 3,000 sites, which took 20 s on a busy machine. `--keep --moves 1000` took 26 to 91 s at
  1,000 sites, where a fresh search took 14 s.

### For the owner to decide
1. **`--moves` can undo the days typed for an overdue site, and the warning is then gone.** Alder,
   Birch and Cedar are weekly neighbors. The kept calendar has Birch and Cedar on every Wednesday, and
   Alder only on Week 2 Mon and Week 4 Mon. With `--moves 1`, Alder goes to Wednesdays, with "9-day
   wait, overdue". Type it on every Tuesday, as README.md suggests, and run the same command. It goes
   back to the same Wednesdays, now with "8-day wait" and no warning, since the wait is counted from
   a typed visit that never happened. With no moves it stays on Tuesdays. Should there be a way to pin
   a site's days?
2. **A moved site can be seen again far too soon.** A and B are monthly neighbors, kept on Week 1 Mon
   and Week 4 Fri. `--moves 1` prints "Moved B from Week 4 Fri to Week 1 Mon (3-day wait)", so B pays
   for two monthly visits three days apart. NOTES.md's rule 2 allows it. Should it be marked, or barred?
3. **Two settled first stops sometimes can't be parted by any number of moves.** Keep
   `Week 1 Mon A > B`, with both monthly and both first stops. Any other day would make one overdue,
   so the exit code is 1, though 19 working days are free. Three weekly ones on Mondays fail too. The
   message is "That's with --moves 1000, and more may help", though 1000 is the most that's allowed,
   and it doesn't give the real reason. Should it, or should one site be allowed to run late?
4. **A higher `--moves` can give more driving and more phone calls.** On one practice of 40 sites,
   with six new first stops, two of them quarantined, `--moves 8` gave 38h 13m, and `--moves 20` gave
   43h 37m with 20 sites moved. With `--effort 10`, 12 moves gave 35h 49m, and 20 still gave 43h 37m.
   It was the only one of 72 such practices to be out by over 8%. README.md says that the search may
   miss the best calendar, but not that a lower limit is worth trying.
5. **A slip in a hand-typed calendar unsettles sites, even with no moves, and the exit code is 0.**
   `Birch>Alder>Cedar` is read as one name, and so is `1h 08m Birch`. `O’Neil` with a curly apostrophe
   isn't `O'Neil`. The second line of a wrapped row is ignored, as is `Wek 2 Fri Birch`. Those sites
   get any days, and are listed as New or Moved, so only a careful reader of the list will notice.

The question in NOTES.md about a quarantined first stop is still open. It works as described there.

## 2027-01-08, a second look at the same code (0fd40f5)
**No bug found.** Four more things are listed below, for the owner to decide.

What I tried, with the built program, where the first review hadn't looked:
- 800 small practices without `--keep`, against trying every calendar. They all agreed on whether
  there's one, and all but one on the driving. That one was 7 minutes over, even with `--effort 100`.
- 154 practices run again with the day cut to the longest printed one, then with first stops that
  the printout already met, then with every day a workday. Each run found a calendar.
- 200 nearly full months, built from a known calendar. See item 9.
- 283 printouts with up to 8 sites left out or given bad days. Each was mended, and its days, times,
  old driving and list of who to phone, with the waits and "overdue", matched my own working.
- 4,896 names with control characters, invisible marks, accents and odd spaces, also next to `>` and
  inside `[Q]`. Each was refused, or was read back from its printout as the same site.
- 100 printouts given back with the sites in another order, or with one dropped. See items 6 and 7.
- The Python killed or paused, six runs at once, a link to the program, an empty environment, a stray
  route_planner.py, bad options, the date line, the pole, and a day that fits to the minute.
- Time and memory. 300 sites took under 6 s and 17 MB, even all in one spot or all new. 100 sites
  with `--effort 100` took 5 minutes and 508 MB. I stopped the sample with `--effort 1000` at 400 s.

### For the owner to decide
In 6 and 7, home is at (0, 0) as (lat, lon), the speed is 60, the day is 480 minutes, Monday is the
only workday, and each site is monthly and takes 30 minutes. Both follow the tickets, which have the
old planner order each day afresh and only then move a first stop, so I don't count them as bugs.

6. **Just sorting the practice file can get the kept calendar refused.** List A (0.5, 0.3),
   B (-0.3, 0.5), C (0.6, -0.5), which is a first stop, and D (0.6, -0.6). The printout has
   `C > D > A > B`, 7h 57m long. List them as D, C, B, A, and keep that printout. The exit code is 1,
   and the day "is 2h 45m too long, with C > B > A > D". The message suggests more moves, though
   nobody needs to move. It can happen without a first stop too. Of 100 practices of up to 30 sites,
   sorting changed a day's drive in 16, and got one more refused. Should the file's order matter?
7. **Dropping a site can make its day much longer.** List A (0.6, 0.5), which is a first stop,
   B (-0.6, -0.3), C (0.6, 0.5) and D (0.1, 0). The printout has `A > C > D > B`, 7h 26m long. Take
   D out of the practice, and keep that printout. The exit code is 1, and the day "is 1h 46m too long,
   with A > B > C", which drives twice to the spot that A and C share. In 13 of the 100 practices,
   there was a site whose loss got the calendar refused, with a day up to 40 minutes too long. Should
   a kept day be allowed to keep its order, where that's shorter?
8. **"Too long" can overstate how much longer the working day has to be.** Give the sample only
   Mondays and Tuesdays, and a day of 400 minutes. The message says that a day "is 2h 13m too long",
   yet 50 more minutes are enough for a calendar. The best one is chosen by its total overtime, which
   may pile up on one day. Should it be the one whose longest day is shortest?
9. **On a very full month, the search does sometimes miss, as README.md warns.** Two of the 200 exited
   with 1 though a calendar fits. One had 135 sites and at least 15 minutes to spare each day, and
   failed with `--effort 10` too. Another practice, of 24 sites, got 10h 18m of driving where
   `--effort 10` gave 8h 24m. The rest drove at most 7% more than the known calendar.
