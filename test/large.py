#!/usr/bin/env python3
"""Plans practices of 200 sites with the built program, and checks what it prints from scratch.

Each check is given its sites and any printout that it starts from, and changes neither.
"""
import json
import math
import os
import random
import re
import subprocess
import sys
from collections import namedtuple
from pathlib import Path

# The old planner is called directly here, and not through the program's glue.
sys.dont_write_bytecode = True
sys.path.append(str(Path(__file__).resolve().parent.parent / "legacy"))
import route_planner

WEEKDAYS = ["Mon", "Tue", "Wed", "Thu", "Fri", "Sat", "Sun"]
USUAL_WORKDAYS = WEEKDAYS[:5]
VISITS_AND_GAPS = {"weekly": (4, 6, 8), "twice_monthly": (2, 12, 16), "monthly": (1, 28, 28)}
HOME = {"lat": 44.0, "lon": -91.0}
SPEED_KMH = 55
DAY_MINUTES = 600

# A printed row. Its day counts from 0, and `marks` says which of its names have [Q].
Row = namedtuple("Row", "day driving length names marks")


def make_sites(count):
    rng = random.Random(1)

    def near(point, degrees):
        return {axis: value + rng.uniform(-degrees, degrees) for axis, value in point.items()}

    valleys = [near(HOME, 0.5) for _ in range(20)]
    return [
        {
            "name": f"Pond {number}",
            "at": near(rng.choice(valleys), 0.04),
            "visits": rng.choice(list(VISITS_AND_GAPS)),
            "minutes": 12,
            "quarantined": rng.random() < 0.1,
        }
        for number in range(count)
    ]


def with_first_stops(sites):
    """Makes six sites first stops, one of them quarantined."""
    firsts = [{**site, "first_stop": True, "quarantined": at == 0} for at, site in enumerate(sites[:6])]
    return firsts + sites[6:]


def drive_minutes(start, end):
    def on_sphere(point):
        lat, lon = math.radians(point["lat"]), math.radians(point["lon"])
        return math.cos(lat) * math.cos(lon), math.cos(lat) * math.sin(lon), math.sin(lat)

    km = 2 * 6371 * math.asin(math.dist(on_sphere(start), on_sphere(end)) / 2)
    return math.ceil(km * 60 / SPEED_KMH)


def route_driving(route):
    points = [HOME, *(site["at"] for site in route), HOME]
    return sum(map(drive_minutes, points, points[1:]))


def planned_route(sites, stops):
    stops = sorted(stops, key=sites.index)
    points = [*(site["at"] for site in stops), HOME]
    minutes = [[drive_minutes(start, end) for end in points] for start in points]
    route = [stops[at] for at in route_planner.order_day(minutes, [site["quarantined"] for site in stops])]
    return sorted(route, key=lambda site: not site.get("first_stop"))


def driven_route(sites, stops, row):
    quarantined = [site["quarantined"] for site in row]
    planned = planned_route(sites, stops)
    is_better = (
        sorted(row, key=sites.index) == sorted(stops, key=sites.index)
        and route_driving(row) < route_driving(planned)
        and not any(site.get("first_stop") for site in row[1:])
        and quarantined == sorted(quarantined)
    )
    return row if is_better else planned


def old_driving(sites, workdays):
    demands = [(VISITS_AND_GAPS[site["visits"]][0], site["minutes"]) for site in sites]
    days = route_planner.choose_days(demands, [weekday in workdays for weekday in WEEKDAYS * 4])
    return sum(route_driving(planned_route(sites, (sites[at] for at in day))) for day in days)


def run(sites, *options, workdays=None):
    practice = {"home": HOME, "speed_kmh": SPEED_KMH, "day_minutes": DAY_MINUTES, "sites": sites}
    if workdays:
        practice["workdays"] = [weekday.lower() for weekday in workdays]

    Path("practice.json").write_text(json.dumps(practice))
    return subprocess.check_output([os.environ["PROGRAM"], *options, "practice.json"], text=True)


def run_keeping(sites, kept, *options):
    """Returns the new printout, and its list of who to phone."""
    Path("calendar.txt").write_text(kept)
    printout = run(sites, "--keep", "calendar.txt", *options)
    _, _, changes = printout.split("\n\n")
    return printout, changes


def printed_minutes(text):
    return [int(hours) * 60 + int(minutes) for hours, minutes in re.findall(r"(\d+)h (\d\d)m", text)]


def calendar_text(printout):
    return printout.split("\n\n")[0]


def read_row(line):
    week, weekday, times, route = re.fullmatch(r"Week (\d) (\w+) (.*m)  (.*)", line).groups()
    driving, length = printed_minutes(times)
    stops = route.split(" > ")
    return Row(
        day=(int(week) - 1) * 7 + WEEKDAYS.index(weekday),
        driving=driving,
        length=length,
        names=[stop.removesuffix(" [Q]") for stop in stops],
        marks=[stop.endswith("[Q]") for stop in stops],
    )


def read_rows(printout):
    return [read_row(line) for line in calendar_text(printout).splitlines()[1:]]


def visit_days(rows, name):
    return [row.day for row in rows for stop in row.names if stop == name]


def day_names(days):
    return ", ".join(f"Week {day // 7 + 1} {WEEKDAYS[day % 7]}" for day in days)


def check_calendar(sites, rows, workdays=USUAL_WORKDAYS, kept_rows=()):
    by_name = {site["name"]: site for site in sites}
    kept = {row.day: [by_name[name] for name in row.names if name in by_name] for row in kept_rows}
    for row in rows:
        assert WEEKDAYS[row.day % 7] in workdays, row
        route = [by_name[name] for name in row.names]
        quarantined = [site["quarantined"] for site in route]
        assert quarantined == sorted(quarantined), row
        assert quarantined == row.marks, row
        assert route == driven_route(sites, route, kept.get(row.day, [])), row
        assert not any(site.get("first_stop") for site in route[1:]), row

        assert row.driving == route_driving(route), row
        assert row.length == row.driving + sum(site["minutes"] for site in route), row
        assert row.length <= DAY_MINUTES, row

    for name, site in by_name.items():
        visits, shortest, longest = VISITS_AND_GAPS[site["visits"]]
        days = visit_days(rows, name)
        assert len(days) == visits, (name, days)
        gaps = [later - day for day, later in zip(days, days[1:] + [days[0] + 28])]
        assert all(shortest <= gap <= longest for gap in gaps), (name, days)


def check_fresh_plan(sites, printout, workdays=USUAL_WORKDAYS):
    rows = read_rows(printout)
    check_calendar(sites, rows, workdays)

    _, comparison = printout.split("\n\n")
    old, new, saved = printed_minutes(comparison)[:3]
    assert old == old_driving(sites, workdays), comparison
    assert new == sum(row.driving for row in rows) and saved == old - new, comparison
    assert new < 0.6 * old, comparison


def check_given_back(sites, kept):
    printout, changes = run_keeping(sites, kept)
    assert calendar_text(printout) == calendar_text(kept) and changes == "No site's days change.\n"


def check_moves_after_edits(sites, kept, limit):
    """Gives a printout back with five quarantines changed and a site renamed."""
    edited = [
        *({**site, "quarantined": not site["quarantined"]} for site in sites[:5]),
        {**sites[5], "name": "New Pond"},
        *sites[6:],
    ]
    printout, changes = run_keeping(edited, kept, "--moves", str(limit))
    rows, kept_rows = read_rows(printout), read_rows(kept)
    check_calendar(edited, rows, kept_rows=kept_rows)

    expected = []
    for site in edited:
        name = site["name"]
        before, after = visit_days(kept_rows, name), visit_days(rows, name)
        if not before:
            expected.append(f"New {name} on {day_names(after)}")
        elif before != after:
            wait = 28 - before[-1] + after[0]
            assert wait <= VISITS_AND_GAPS[site["visits"]][2], name
            expected.append(f"Moved {name} from {day_names(before)} to {day_names(after)} ({wait}-day wait)")

    assert changes.splitlines() == [*expected, f"Dropped {sites[5]['name']}"], changes
    assert 0 < sum(line.startswith("Moved") for line in expected) <= limit, changes


def check_no_day_grows(sites, kept):
    """Gives a printout back with the practice shuffled, and then with sites dropped too."""
    kept_rows = read_rows(kept)
    kept_lengths = {row.day: row.length for row in kept_rows}
    shuffled = list(sites)
    random.Random(2).shuffle(shuffled)
    for edited in shuffled, shuffled[20:]:
        printout, _ = run_keeping(edited, kept)
        rows = read_rows(printout)
        check_calendar(edited, rows, kept_rows=kept_rows)
        for row in rows:
            assert row.length <= kept_lengths[row.day], row


def check_usual_week(sites):
    printout = run(sites)
    check_fresh_plan(sites, printout)
    check_given_back(sites, printout)
    check_moves_after_edits(sites, printout, limit=20)


def check_weekend_work(sites):
    workdays = WEEKDAYS[2:]
    check_fresh_plan(sites, run(sites, workdays=workdays), workdays)


def check_first_stops(sites):
    printout = run(sites)
    check_fresh_plan(sites, printout)
    check_given_back(sites, printout)
    check_no_day_grows(sites, printout)


check_usual_week(make_sites(200))
check_weekend_work(make_sites(200))
check_first_stops(with_first_stops(make_sites(200)))
