#!/usr/bin/env python3
"""Plans a practice of 200 sites with the built program, and checks what it prints from scratch."""
import json
import math
import os
import random
import re
import subprocess

WEEKDAYS = ["Mon", "Tue", "Wed", "Thu", "Fri"]
VISITS_AND_GAPS = {"weekly": (4, 6, 8), "twice_monthly": (2, 12, 16), "monthly": (1, 28, 28)}
HOME = {"lat": 44.0, "lon": -91.0}
SPEED_KMH = 55
DAY_MINUTES = 600


def make_sites(count):
    rng = random.Random(1)

    def near(point, degrees):
        return {axis: value + rng.uniform(-degrees, degrees) for axis, value in point.items()}

    valleys = [near(HOME, 0.5) for _ in range(20)]
    return [
        {
            "name": f"Pond {number}",
            "at": near(rng.choice(valleys), 0.04),
            "visits": rng.choice(list(VISITS_AND_GAPS)),
            "minutes": 12,
            "quarantined": rng.random() < 0.1,
        }
        for number in range(count)
    ]


def drive_minutes(start, end):
    def on_sphere(point):
        lat, lon = math.radians(point["lat"]), math.radians(point["lon"])
        return math.cos(lat) * math.cos(lon), math.cos(lat) * math.sin(lon), math.sin(lat)

    km = 2 * 6371 * math.asin(math.dist(on_sphere(start), on_sphere(end)) / 2)
    return math.ceil(km * 60 / SPEED_KMH)


def printed_minutes(text):
    return [int(hours) * 60 + int(minutes) for hours, minutes in re.findall(r"(\d+)h (\d\d)m", text)]


sites = {site["name"]: site for site in make_sites(200)}
with open("practice.json", "w") as file:
    practice = {"home": HOME, "speed_kmh": SPEED_KMH, "day_minutes": DAY_MINUTES}
    json.dump({**practice, "sites": list(sites.values())}, file)

output = subprocess.check_output([os.environ["PROGRAM"], "practice.json"], text=True)
calendar, comparison = output.split("\n\n")

visit_days = {name: [] for name in sites}
total_driving = 0
for line in calendar.splitlines()[1:]:
    week, weekday, times, stops = re.fullmatch(r"Week (\d) (\w+) (.*m)  (.*)", line).groups()
    route = [sites[stop.removesuffix(" [Q]")] for stop in stops.split(" > ")]
    for site in route:
        visit_days[site["name"]].append((int(week) - 1) * 7 + WEEKDAYS.index(weekday))

    quarantined = [site["quarantined"] for site in route]
    assert quarantined == sorted(quarantined), line
    assert quarantined == [stop.endswith("[Q]") for stop in stops.split(" > ")], line

    points = [HOME, *(site["at"] for site in route), HOME]
    driving = sum(map(drive_minutes, points, points[1:]))
    length = driving + sum(site["minutes"] for site in route)
    assert printed_minutes(times) == [driving, length] and length <= DAY_MINUTES, line
    total_driving += driving

for name, days in visit_days.items():
    visits, shortest, longest = VISITS_AND_GAPS[sites[name]["visits"]]
    assert len(days) == visits, (name, days)
    gaps = [later - day for day, later in zip(days, days[1:] + [days[0] + 28])]
    assert all(shortest <= gap <= longest for gap in gaps), (name, days)

old, new, saved = printed_minutes(comparison)[:3]
assert new == total_driving and saved == old - new, comparison
assert new < 0.6 * old, comparison
