# fish-vet

Chooses repeating visit days for a traveling fish veterinarian, so that distant neighbors share
trips. An older Python planner, in legacy/, still orders each day's drive, with quarantined sites
last. This command replaces its choice of days. It prints a four-week calendar that starts on a
Monday, and compares its driving with the old planner's.

## Running it
Building needs Python 3.11 or later and a C compiler. Keep main.foreign beside the program.

    stet build
    tmp/main sample/practice.json

```text
Day         Driving  Length  Visits in order ([Q] is quarantined)
Week 1 Thu   4h 41m  7h 41m  Heron Marsh Ponds > Kettle Lake Walleye > Nygaard Minnows > …
…
Week 4 Wed   2h 29m  5h 59m  Yarrow Bluegill > … > Juniper Tilapia > Iverson Bait Farm [Q]
…

Old driving  64h 58m  on 20 days
New driving  29h 15m  on 8 days
Saved        35h 43m  (54%)
```

The 25 sites of the sample take about a second, and 300 take about ten. The search may miss the best
calendar, or on a very full month any that fits. `--effort 10` searches ten times as long.

It exits with 1 if it finds no calendar that fits the working day, 2 for a bad file or option, 3 if
the old planner fails or a calendar fails its check, and 4 if the output can't be written.

## The practice file
```json
{
  "home": {"lat": 43.6, "lon": -90.9},
  "speed_kmh": 55,
  "day_minutes": 480,
  "workdays": ["mon", "tue", "thu"],
  "sites": [
    {"name": "Alder Springs", "at": {"lat": 44.0, "lon": -91.7}, "visits": "weekly", "minutes": 45},
    {"name": "Birch Coulee", "at": {"lat": 44.1, "lon": -91.6}, "visits": "monthly", "minutes": 30,
     "quarantined": true}
  ]
}
```

| Field | Meaning |
|-|-|
| `home` | Where each day starts and ends |
| `speed_kmh` | Average speed along the straight line, so lower it for winding roads |
| `day_minutes` | The longest working day, counting driving and visits |
| `workdays` | Monday to Friday if it's left out |
| `visits` | `weekly` (6 to 8 days apart), `twice_monthly` (12 to 16) or `monthly` (28) |
| `minutes` | How long a visit takes |
| `quarantined` | False if it's left out |

## What's proved and what's tested
**Checked on every run.** A calendar is only printed if it's valid: every site gets exactly its
visits, with acceptable gaps even across the month's end, no clean site follows a quarantined one on
the same day, days off are free, and no day is too long.

**Proved,** whatever the search and the Python return:
- That check accepts exactly the valid calendars, and no plan can be made without passing it.
- If the old calendar is valid, the plan has no more driving than it. The two are compared on every
  run, and the old one is kept unless the new one is valid and shorter.
- As a valid calendar repeats, through any number of months, no site waits longer than its longest
  gap, or is seen on two days that are closer than its shortest.

**Only tested:** reading the file, the table of visits and gaps, which days are workdays, the minutes
that each drive takes, the Python planner, the printed text, and that the search finds a good
calendar. On small practices the search is compared with trying every calendar, and test/large.py
checks the printed calendar of 200 sites from scratch.
