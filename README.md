# fish-vet

Chooses repeating visit days for a traveling fish veterinarian, so that distant neighbors share
trips. An older Python planner, in legacy/, still orders each day's drive, with quarantined sites
last. This command replaces its choice of days. It prints a four-week calendar that starts on a
Monday, and compares its driving with the old planner's.

## Running it
Building needs Python 3.11 or later and a C compiler. Keep main.foreign beside the program.

    stet build
    tmp/main sample/practice.json

```text
Day         Driving  Length  Visits in order ([Q] is quarantined)
Week 1 Thu   4h 41m  7h 41m  Heron Marsh Ponds > Kettle Lake Walleye > Nygaard Minnows > …
…
Week 4 Wed   2h 29m  5h 59m  Yarrow Bluegill > … > Juniper Tilapia > Iverson Bait Farm [Q]
…

Old driving  64h 58m  on 20 days
New driving  29h 15m  on 8 days
Saved        35h 43m  (54%)
```

The 24 sites of the sample take about a second, and 300 take about ten. The search may miss the best
calendar, or on a very full month any that fits. `--effort 10` searches ten times as long.

It exits with 1 if it finds no calendar that fits the working day and the first stops, 2 for a bad
file or option, 3 if the old planner raises an error or a calendar fails its check, and 4 if the
output can't be written.
If the Python is killed, or answers with something other than a list of the right kind, the program
stops with 101.

## Keeping your calendar
A fresh search moves most sites, even after a small edit. To keep the days that the farmers already
have, save the printout, and give it back when the practice changes:

    tmp/main practice.json > calendar.txt
    tmp/main --keep calendar.txt --moves 2 practice.json > new-calendar.txt

Save to a new name, since `>` empties its file before the program can read it. The kept calendar
takes the old planner's place in the comparison, and the output ends with who to phone:

```text
Moved Cedar from Week 1 Mon, Week 3 Mon to Week 1 Tue, Week 3 Tue (15-day wait)
Moved Alder from Week 1 Mon to Week 2 Tue (36-day wait, overdue)
New Dahl on Week 2 Tue
Dropped Old Mill
```

- A site is *settled* if its old days have the right count and gaps and no day off. At most `--moves`
  settled sites (0 to 1000, default 0) get different days. Within that, the search seeks the least
  driving, and then the fewest moves. If a day has become too long, it may need more moves. Since
  the search may miss the best calendar, a lower `--moves` sometimes drives less.
- Any other site, including a new one, may get any acceptable days, and doesn't count.
- If no calendar is found, the message says whether more moves may help. They won't at 1000, or once
  every settled site may move. Then try taking a site out of the kept calendar, so that it may get any
  days. It's listed as new, with no warning if it's late, so check its first wait yourself.
- A day that has exactly the sites of its own kept row, less any dropped names, keeps the row's order
  if that drives less than the old planner's, has no first stop after another site, and has no clean
  site after a quarantined one. Today's practice decides all three. Any other day, or a tie, gets the
  old planner's order. Both calendars and the choice of days go by this, so with no moves, dropping
  sites or sorting the practice file never makes a day of its printout longer.
- The new calendar starts when the old one's four weeks end. A *wait* runs from a site's last old
  visit to its first new one, and is overdue if it's longer than the site's longest gap. A settled
  site is never made overdue, but another may be, since it gets the days with the least driving.
- If the list says that a site is overdue, type better days for it into the new printout, in place of
  the ones that it got, and give that back with no moves. If they're acceptable, the site stays on
  them. Check its first wait yourself, from its last real visit. The file can't tell typed visits from
  real ones, so the list won't warn you, or remind you to phone that farm. With `--moves`, the site
  may be moved again, and be overdue with no warning.

You can also type the calendar by hand, with a row for each day, as in `Week 2 Tue Alder > Birch`.
Lines that don't begin with "Week" or `>` are ignored. So are case, extra spaces, the printed times
and any `[Q]`. Names that aren't in the practice are dropped. A line may end in CR, LF or CRLF.

A file is refused if it has no rows, a malformed row, two rows for a day, or a name twice in a row.
It's also refused if a line begins with `>`, as a wrapped row's may, or if a name that isn't in the
practice is just sites with `>` between them, as in `Birch>Alder`. Other slips, such as a misspelling
or a curly apostrophe, show only as New, Moved or Dropped lines, so read that list.

## The practice file
```json
{
  "home": {"lat": 43.6, "lon": -90.9},
  "speed_kmh": 55,
  "day_minutes": 480,
  "workdays": ["mon", "tue", "thu"],
  "sites": [
    {"name": "Alder Springs", "at": {"lat": 44.0, "lon": -91.7}, "visits": "weekly", "minutes": 45,
     "first_stop": true},
    {"name": "Birch Coulee", "at": {"lat": 44.1, "lon": -91.6}, "visits": "monthly", "minutes": 30,
     "quarantined": true}
  ]
}
```

| Field | Meaning |
|-|-|
| `home` | Where each day starts and ends |
| `speed_kmh` | Average speed, as a whole number, along the straight line, so lower it for winding roads |
| `day_minutes` | The longest working day, counting driving and visits |
| `workdays` | Monday to Friday if it's left out |
| `name` | How the site is printed. It can't have `[Q]` in it, or `>` as a word |
| `visits` | `weekly` (6 to 8 days apart), `twice_monthly` (12 to 16) or `monthly` (28) |
| `minutes` | How long a visit takes |
| `quarantined` | False if it's left out |
| `first_stop` | Whether the site has to be the first stop of the day. False if it's left out |

### First stops
The old planner orders a day as usual, and then its first stop goes to the front. The times and the
choice of days go by that order, in the old calendar too. The printout has no mark for it.

- Two first stops never share a day. With `--keep`, it takes a move to part two settled ones.
- A first stop that's quarantined is still first, so only quarantined sites can share its days. With
  `--keep`, it takes moves to part it from settled clean ones.

## What's proved and what's tested
**Checked on every run.** A calendar is only printed if it's valid: every site gets exactly its
visits, with acceptable gaps even across the month's end, no clean site follows a quarantined one on
the same day, a first stop is first on each of its days, days off are free, and no day is too long.
The old planner is then asked about each of its days again, and has to give the same order, once any
first stop is in front, unless the day rightly keeps its row's order. With `--keep`, it's also checked
that at most `--moves` settled sites have different days, and that none of them is overdue.

**Proved,** whatever the search and the Python return:
- No calendar is printed without passing those checks.
- The check of validity accepts exactly the valid calendars. If it finds a day too long, that day is
  too long, and no other is longer. If it finds a day with more than one first stop, that's the
  earliest such day.
- The check of moves accepts exactly the calendars that keep to `--moves` and make no settled site
  overdue.
- In a valid calendar, no clean site shares a day with a quarantined first stop.
- Each day of both calendars is in the order that the Python answered, except that its first stops
  are in front. They keep their order, and so do the others. A day without one isn't reordered.
  With `--keep`, a day has its row's order instead exactly when the row has the same sites, drives
  less, has no first stop after another site and has no clean site after a quarantined one.
- A day with exactly its kept row's sites never takes longer than it would in the row's order, unless
  that order breaks one of those two rules.
- If the old calendar is valid, the printed one has no more driving. The two are compared on every
  run, and the old one is printed if the search did worse.
- The old calendar has the days that the Python answered, and the Python was given this
  practice's visits, workdays, drives and quarantines. With `--keep`, its days are instead those that
  were read from the named file, and the limit is the one that `--moves` gave.
- If a kept calendar is valid and no moves are allowed, every site keeps its days.
- As a valid calendar repeats, through any number of months, no site waits longer than its longest
  gap, or is seen on two days that are closer than its shortest.
- The calendar is for the sites, home, speed and working week that were read from the named file.
- The table of drives has every pair of places. Each entry is the estimate for those two places, at
  the file's speed.
- The printed calendar has one row for each day with visits, in order, and no others. A row has its
  day's week and weekday, its driving, its length, and its stops in order, with [Q] after each
  quarantined one.
- The comparison has the old calendar's driving, the new one's and their difference. It says that the
  old calendar isn't valid exactly when it isn't.
- The list of who to phone has a line that names each site whose days changed, in the practice's
  order, then one for each dropped name that was read, and no others. If there are none, it says so.
  Without `--keep`, there's no list.
- Apart from its help, the command prints nothing else on standard output. If it accepts its command
  line and exits with 0, all of that text was written.

**Where the proofs stop.** They start from the values that the readers of the JSON and of the kept
calendar return, and from the answers that come back from Python. They end at the cells that are
given to the library that lines up the columns. They say what's true of a calendar that's printed,
and not that one will be found, or that the program can't crash.

The gaps are proved within one repeating calendar, and not for the change from an old one to a new
one. There, a site's first visit may come too soon, even for a monthly site. Only a settled site is
proved not to be overdue, and that takes the kept calendar's days as visits that really happened.

**Only tested:**
- Reading the JSON and the kept calendar, finding the dropped names, and refusing a bad file. So it's
  only tested that a printout, given back, gives the same calendar.
- That dropping or reordering the practice's sites never makes a day of its kept printout longer.
  That also takes reading the rows, and estimates in which skipping a stop adds no driving.
- What a line of the list says besides the name: Moved or New, the days, the wait and "overdue".
- That the old calendar is kept if it's valid and the search only ties with it.
- That no settled site moves if it could go back alone, with the calendar valid and no more driving.
- That a printed name can't be taken for a quarantine mark, for two stops or for another site's name.
  Letters that only look alike, such as a Latin and a Cyrillic a, aren't caught.
- The numbers in the table of visits and gaps, and the formula that estimates a drive.
- The Python planner, and src/old_planner.py, which passes the calls on to it.
- The layout and headings of the text, its counts of days, the percentage saved, the remark that the
  old calendar was kept, the reasons and error messages, and which exit code a failure gets.
- That the search finds a good calendar, and the same one each time. On small practices it's compared
  with trying every calendar, for the driving and for the number of moves, with and without first
  stops.

The tests read the printed calendar back, on generated practices with any working week.
test/large.py does that from scratch for 200 sites, with and without weekend work and first stops,
and calls the old planner itself to check each day's order and the old driving. It also gives a
printout back, as it is and after edits, and checks each day's order, that no day gets longer when
sites are dropped or shuffled, and the list of who to phone.
