#!/usr/bin/env python3
"""Plans practices of 200 sites with the built program, and checks what it prints from scratch."""
import json
import math
import os
import random
import re
import subprocess
import sys
from pathlib import Path

# The old planner is called directly here, and not through the program's glue.
sys.dont_write_bytecode = True
sys.path.append(str(Path(__file__).resolve().parent.parent / "legacy"))
import route_planner

WEEKDAYS = ["Mon", "Tue", "Wed", "Thu", "Fri", "Sat", "Sun"]
VISITS_AND_GAPS = {"weekly": (4, 6, 8), "twice_monthly": (2, 12, 16), "monthly": (1, 28, 28)}
HOME = {"lat": 44.0, "lon": -91.0}
SPEED_KMH = 55
DAY_MINUTES = 600


def make_sites(count):
    rng = random.Random(1)

    def near(point, degrees):
        return {axis: value + rng.uniform(-degrees, degrees) for axis, value in point.items()}

    valleys = [near(HOME, 0.5) for _ in range(20)]
    return [
        {
            "name": f"Pond {number}",
            "at": near(rng.choice(valleys), 0.04),
            "visits": rng.choice(list(VISITS_AND_GAPS)),
            "minutes": 12,
            "quarantined": rng.random() < 0.1,
        }
        for number in range(count)
    ]


def drive_minutes(start, end):
    def on_sphere(point):
        lat, lon = math.radians(point["lat"]), math.radians(point["lon"])
        return math.cos(lat) * math.cos(lon), math.cos(lat) * math.sin(lon), math.sin(lat)

    km = 2 * 6371 * math.asin(math.dist(on_sphere(start), on_sphere(end)) / 2)
    return math.ceil(km * 60 / SPEED_KMH)


def printed_minutes(text):
    return [int(hours) * 60 + int(minutes) for hours, minutes in re.findall(r"(\d+)h (\d\d)m", text)]


def route_driving(route):
    points = [HOME, *(site["at"] for site in route), HOME]
    return sum(map(drive_minutes, points, points[1:]))


def in_old_order(stops):
    stops = sorted(stops, key=SITES.index)
    points = [*(site["at"] for site in stops), HOME]
    minutes = [[drive_minutes(start, end) for end in points] for start in points]
    route = [stops[at] for at in route_planner.order_day(minutes, [site["quarantined"] for site in stops])]
    return sorted(route, key=lambda site: not site.get("first_stop"))


def in_kept_order(stops, row_names):
    sites = {site["name"]: site for site in SITES}
    row = [sites[name] for name in row_names if name in sites]
    quarantined = [site["quarantined"] for site in row]
    planned = in_old_order(stops)
    is_better = (
        sorted(row, key=SITES.index) == sorted(stops, key=SITES.index)
        and route_driving(row) < route_driving(planned)
        and not any(site.get("first_stop") for site in row[1:])
        and quarantined == sorted(quarantined)
    )
    return row if is_better else planned


def old_driving(workdays):
    demands = [(VISITS_AND_GAPS[site["visits"]][0], site["minutes"]) for site in SITES]
    days = route_planner.choose_days(demands, [weekday in workdays for weekday in WEEKDAYS * 4])
    return sum(route_driving(in_old_order(SITES[at] for at in day)) for day in days)


def run(extra_fields, *options):
    with open("practice.json", "w") as file:
        practice = {"home": HOME, "speed_kmh": SPEED_KMH, "day_minutes": DAY_MINUTES}
        json.dump({**practice, **extra_fields, "sites": SITES}, file)

    return subprocess.check_output([os.environ["PROGRAM"], *options, "practice.json"], text=True)


def printed_rows(printout):
    """Returns each day's length and names, by its week and weekday."""
    rows = re.findall(r"^Week (\d) (\w+) (.*m)  (.*)", printout, re.MULTILINE)
    return {
        (week, weekday): (printed_minutes(times)[1], stops.replace(" [Q]", "").split(" > "))
        for week, weekday, times, stops in rows
    }


def check_calendar(calendar, workdays, kept=""):
    """Returns each site's days, and the month's driving."""
    kept_names = {day: names for day, (_, names) in printed_rows(kept).items()}
    sites = {site["name"]: site for site in SITES}
    visit_days = {name: [] for name in sites}
    total_driving = 0
    for line in calendar.splitlines()[1:]:
        week, weekday, times, stops = re.fullmatch(r"Week (\d) (\w+) (.*m)  (.*)", line).groups()
        assert weekday in workdays, line
        route = [sites[stop.removesuffix(" [Q]")] for stop in stops.split(" > ")]
        for site in route:
            visit_days[site["name"]].append((int(week) - 1) * 7 + WEEKDAYS.index(weekday))

        quarantined = [site["quarantined"] for site in route]
        assert quarantined == sorted(quarantined), line
        assert quarantined == [stop.endswith("[Q]") for stop in stops.split(" > ")], line
        assert route == in_kept_order(route, kept_names.get((week, weekday), [])), line
        assert not any(site.get("first_stop") for site in route[1:]), line

        driving = route_driving(route)
        length = driving + sum(site["minutes"] for site in route)
        assert printed_minutes(times) == [driving, length] and length <= DAY_MINUTES, line
        total_driving += driving

    for name, days in visit_days.items():
        visits, shortest, longest = VISITS_AND_GAPS[sites[name]["visits"]]
        assert len(days) == visits, (name, days)
        gaps = [later - day for day, later in zip(days, days[1:] + [days[0] + 28])]
        assert all(shortest <= gap <= longest for gap in gaps), (name, days)

    return visit_days, total_driving


def check_plan(workdays, extra_fields):
    output = run(extra_fields)
    calendar, comparison = output.split("\n\n")
    _, total_driving = check_calendar(calendar, workdays)

    old, new, saved = printed_minutes(comparison)[:3]
    assert old == old_driving(workdays), comparison
    assert new == total_driving and saved == old - new, comparison
    assert new < 0.6 * old, comparison
    return output


def day_names(days):
    return ", ".join(f"Week {day // 7 + 1} {WEEKDAYS[day % 7]}" for day in days)


def check_given_back(printout):
    Path("calendar.txt").write_text(printout)
    calendar, _, changes = run({}, "--keep", "calendar.txt").split("\n\n")
    assert calendar == printout.split("\n\n")[0] and changes == "No site's days change.\n"


def check_keeping(printout, limit):
    """Gives a printout back, first as it is, and then after some edits to the practice."""
    check_given_back(printout)
    old_days, _ = check_calendar(printout.split("\n\n")[0], WEEKDAYS[:5])
    for site in SITES[:5]:
        site["quarantined"] = not site["quarantined"]
    SITES[5]["name"] = "New Pond"

    calendar, _, changes = run({}, "--keep", "calendar.txt", "--moves", str(limit)).split("\n\n")
    new_days, _ = check_calendar(calendar, WEEKDAYS[:5], printout)
    expected = []
    for site in SITES:
        name = site["name"]
        before, after = old_days.get(name), new_days[name]
        if before is None:
            expected.append(f"New {name} on {day_names(after)}")
        elif before != after:
            wait = 28 - before[-1] + after[0]
            assert wait <= VISITS_AND_GAPS[site["visits"]][2], name
            expected.append(f"Moved {name} from {day_names(before)} to {day_names(after)} ({wait}-day wait)")

    assert changes.splitlines() == [*expected, "Dropped Pond 5"], changes
    assert 0 < sum(line.startswith("Moved") for line in expected) <= limit, changes


def check_first_stops():
    """Makes six sites first stops, one of them quarantined, and gives that printout back."""
    for at, site in enumerate(SITES[:6]):
        site.update(first_stop=True, quarantined=at == 0)

    printout = check_plan(WEEKDAYS[:5], {})
    check_given_back(printout)
    return printout


def check_no_day_grows(printout):
    """Gives a printout back with the practice shuffled, and then with sites dropped too."""
    Path("calendar.txt").write_text(printout)
    before = printed_rows(printout)
    random.Random(2).shuffle(SITES)
    for dropped in 0, 20:
        del SITES[:dropped]
        calendar = run({}, "--keep", "calendar.txt").split("\n\n")[0]
        check_calendar(calendar, WEEKDAYS[:5], printout)
        for day, (length, _) in printed_rows(calendar).items():
            assert length <= before[day][0], day


SITES = make_sites(200)
printout = check_plan(WEEKDAYS[:5], {})
check_plan(WEEKDAYS[2:], {"workdays": ["wed", "thu", "fri", "sat", "sun"]})
check_keeping(printout, limit=20)
check_no_day_grows(check_first_stops())
