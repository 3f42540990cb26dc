# fish-vet

This command chooses repeating visit days for a traveling fish veterinarian, so that distant
neighbors share trips. It prints a four-week calendar that starts on a Monday.

It replaces one stage of an older Python planner, which is in legacy/. That planner gives each site
the emptiest days, wherever the site is, and the printout compares the driving of the two calendars.
The old planner still orders each day's drive, with quarantined sites last.

## Running it
Building needs Stet, Python 3.11 or later and a C compiler. If you move the program, keep
main.foreign beside it.

```sh
stet build
tmp/main sample/small.json
```

The program prints this:

```text
Day         Driving  Length  Visits in order ([Q] is quarantined)
Week 1 Tue   4h 50m  6h 35m  Alder > Cedar
Week 2 Tue   2h 52m  3h 37m  Alder
Week 3 Tue   5h 05m  7h 20m  Alder > Old Mill > Cedar
Week 4 Tue   3h 08m  4h 23m  Alder > Birch [Q]

Old driving  20h 18m  on 8 days
New driving  15h 55m  on 4 days
Saved         4h 23m  (21%)
```

The 24 sites of sample/practice.json take about a second, and 300 sites take up to about ten. The
same files and options always give the same calendar. The search may miss the best calendar, or on a
very full month any that fits. `--effort 10` searches ten times as long.

| Exit code | Meaning |
|-|-|
| 1 | No calendar was found that fits the working day and the first stops. |
| 2 | A file or an option is bad. |
| 3 | The old planner raised an error, or a calendar failed its check. |
| 4 | The output couldn't be written. |
| 101 | The Python was killed, or answered with something other than a list of the right kind. |

## The practice file
A practice file describes the vet's working week and sites. This one is sample/small.json:

```json
{
  "home": {"lat": 43.6, "lon": -90.9},
  "speed_kmh": 55,
  "day_minutes": 480,
  "workdays": ["mon", "tue", "thu"],
  "sites": [
    {"name": "Alder", "at": {"lat": 44.0, "lon": -91.7}, "visits": "weekly", "minutes": 45,
     "first_stop": true},
    {"name": "Birch", "at": {"lat": 44.1, "lon": -91.6}, "visits": "monthly", "minutes": 30,
     "quarantined": true},
    {"name": "Cedar", "at": {"lat": 43.2, "lon": -90.5}, "visits": "twice_monthly", "minutes": 60},
    {"name": "Old Mill", "at": {"lat": 43.3, "lon": -90.4}, "visits": "monthly", "minutes": 30}
  ]
}
```

| Field | Meaning |
|-|-|
| `home` | Where each day starts and ends |
| `speed_kmh` | Average speed, as a whole number, along the straight line, so lower it for winding roads |
| `day_minutes` | The longest working day, counting driving and visits |
| `workdays` | Monday to Friday if it's left out |
| `name` | How the site is printed. It can't have `[Q]` in it, or `>` as a word |
| `at` | Where the site is |
| `visits` | `weekly` (6 to 8 days apart), `twice_monthly` (12 to 16) or `monthly` (28) |
| `minutes` | How long a visit takes |
| `quarantined` | False if it's left out |
| `first_stop` | Whether the site has to be the first stop of the day. False if it's left out |

The old planner orders a day as usual, and then the day's first stop goes to the front, with no mark
in the printout. The times and the choice of days go by that order, in the old calendar too. Two
first stops never share a day. A first stop that's quarantined is still first, so only quarantined
sites can share its days.

## Keeping your calendar
A fresh search moves most sites, even after a small edit. To keep the days that the farmers already
have, save the printout, and give it back with `--keep` when the practice changes. In
sample/small-edited.json, Birch needs a second visit, Old Mill has left and Dahl has joined.

```sh
tmp/main sample/small.json > tmp/calendar.txt
tmp/main --keep tmp/calendar.txt --moves 2 sample/small-edited.json
```

The kept calendar takes the old planner's place in the comparison, and the printout ends with a list
of who to phone:

```text
Day         Driving  Length  Visits in order ([Q] is quarantined)
Week 1 Mon   2h 00m  3h 00m  Cedar
Week 1 Tue   2h 53m  4h 08m  Alder > Dahl
Week 2 Tue   3h 08m  4h 23m  Alder > Birch [Q]
Week 3 Tue   4h 50m  6h 35m  Alder > Cedar
Week 4 Tue   3h 08m  4h 23m  Alder > Birch [Q]

Old driving  15h 40m  on 4 days
New driving  15h 59m  on 5 days
Added         0h 19m
The old calendar isn't valid: Birch has the wrong number of visits.

Moved Birch from Week 4 Tue to Week 2 Tue, Week 4 Tue (14-day wait)
Moved Cedar from Week 1 Tue, Week 3 Tue to Week 1 Mon, Week 3 Tue (13-day wait)
New Dahl on Week 1 Tue
Dropped Old Mill
```

Save the new printout under a new name, since `>` empties its file before the program can read it.

### Who may move
A site is *settled* if its old days have the right count and gaps and no day off. At most `--moves`
settled sites (0 to 1000, default 0) get different days. Any other site, including a new one, may get
any acceptable days, and doesn't count. Within that limit, the search seeks the least driving, and
then the fewest moves. Since it may miss the best calendar, a lower `--moves` sometimes drives less.

It can take moves to shorten a day that has become too long, to part two settled first stops, or to
part a quarantined first stop from settled clean sites. If no calendar is found, the message says
whether more moves may help. They won't at 1000, or once every settled site may move. Then try taking
a site out of the kept calendar, so that it may get any days. It's listed as new, with no warning if
it's late, so check its first wait yourself.

### Waits and overdue sites
The new calendar starts when the old one's four weeks end. A *wait* runs from a site's last old visit
to its first new one. If it's longer than the site's longest gap, the list says "overdue". A settled
site is never made overdue, but another may be, since it gets the days with the least driving.

If a site is overdue, type better days for it into the new printout, in place of the ones that it
got, and give that back with no moves. If they're acceptable, the site stays on them. Check its first
wait yourself, from its last real visit. The file can't tell typed visits from real ones, so the list
won't warn you, or remind you to phone that farm. With `--moves`, the site may be moved again, and be
overdue with no warning.

### When a row keeps its order
A day that has exactly the sites of its own kept row, less any dropped names, keeps the row's order
if that drives less than the old planner's, has no first stop after another site, and has no clean
site after a quarantined one. Today's practice decides all three. Any other day, or a tie, gets the
old planner's order. Both calendars and the choice of days go by this, so with no moves, dropping
sites or sorting the practice file never makes a day of its printout longer.

### Typing a calendar by hand
Write a row for each day, as in `Week 2 Tue Alder > Birch`. Lines that don't begin with "Week" or `>`
are ignored. So are case, extra spaces, the printed times and any `[Q]`. Names that aren't in the
practice are dropped. A line may end in CR, LF or CRLF.

A file is refused if it has no rows, a malformed row, two rows for a day, or a name twice in a row.
It's also refused if a line begins with `>`, as a wrapped row's may, or if a name that isn't in the
practice is just sites with `>` between them, as in `Birch>Alder`. Other slips, such as a misspelling
or a curly apostrophe, show only as New, Moved or Dropped lines, so read that list.

## What's proved and what's tested
**These rules are checked on every run.** It's proved that no calendar that breaks one is printed,
whatever the search and the Python return.
- The calendar is *valid*. Every site gets exactly its visits, with acceptable gaps through any
  number of months. No clean site follows a quarantined one on the same day, a first stop is first
  on each of its days, days off are free, and no day is too long.
- It has no more driving than a valid old calendar, which is printed if the search did worse.
- With `--keep`, at most `--moves` settled sites get different days, and none of them is overdue. So
  with a valid kept calendar and no moves, every site keeps its days.
- Each day is in the order described above. The old planner is asked about it again to be sure, so
  it has to give the same stops the same order each time.

**These are proved too:**
- The checks of validity and of moves refuse no calendar that keeps their rules. A day that the
  check names as too long is too long, and is the longest. One that it names for several first stops
  is the earliest such day.
- The plan is for the named practice file, with each drive estimated from its places and speed. The
  old calendar is the Python's answer for that practice, or the one that `--keep` named, and its
  days are ordered as the new one's are.
- The printout has a row for each day with visits, in order, with the right day, times, stops and
  `[Q]` marks. It has both calendars' driving and the difference, and says that the old one isn't
  valid exactly when it isn't.
- With `--keep`, and only then, the list names each site whose days changed, in the practice's
  order, then each dropped name that was read, and no others. If there are none, it says so.
- Apart from its help, the command prints nothing else on standard output. If it accepts its command
  line and exits with 0, the whole printout was written.

**The proofs have limits.** They start from what the two file readers and the Python return, and end
at the cells given to the library that lines up the columns. They don't say that a calendar will be
found, or that the program can't crash. Gaps are proved within one repeating calendar, so on changing
to a new one, a site's first visit may come too soon, even for a monthly site. Only a settled site is
proved not to be overdue, and that takes its kept days as visits that really happened.

**The rest is only tested:**
- The search finds a good calendar, and the same one each time. On small practices it's compared
  with trying every calendar. A valid old calendar wins a tie, and no settled site moves if it could
  go back alone, with the calendar valid and no more driving.
- Both files are read correctly, dropped names are found, and a bad file is refused. So it's only
  tested that a printout, given back, gives the same calendar, and that dropping or reordering sites
  makes none of its days longer. The second also needs estimates in which skipping a stop adds no
  driving.
- The table of visits and gaps has the right numbers, and the formula estimates a drive correctly.
  The Python planner works, and so does src/old_planner.py, which passes calls on to it.
- A printed name can't be taken for a quarantine mark, for two stops or for another site's name.
  Letters that only look alike, such as a Latin and a Cyrillic a, aren't caught.
- The list is right about Moved or New, the days, the wait and "overdue". The layout, headings,
  counts of days, percentage saved, other remarks, reasons, error messages and failures' exit codes
  are right too.

`stet prove` runs the proofs, and `stet test --scripts` runs the tests. Among them, test/large.py
checks printouts of 200 sites from scratch, and test/readme.py runs this page's examples.
