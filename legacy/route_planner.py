"""The old route planner. It has two stages: choosing each site's days, and ordering each day's drive."""


def choose_days(sites, workdays):
    """Gives each site the emptiest days, without looking at where it is.

    Each site is a pair: its visits a month, and the minutes that one takes. `workdays` says for
    each day of the month whether the vet works. Returns the sites' positions for each day.
    """
    days = [[] for _ in workdays]
    booked_minutes = [0] * len(workdays)
    for site in sorted(range(len(sites)), key=lambda site: -sites[site][0]):
        visits, minutes = sites[site]

        # One visit goes in each equal stretch of the month.
        stretch = len(workdays) // visits
        for start in range(0, len(workdays), stretch):
            open_days = [day for day in range(start, start + stretch) if workdays[day]]
            day = min(open_days, key=lambda day: booked_minutes[day])
            days[day].append(site)
            booked_minutes[day] += minutes
    return days


def order_day(minutes, quarantined):
    """Orders one day's stops, with the quarantined ones last.

    `minutes[a][b]` is the drive from stop a to stop b, which is as long as the drive back. Home is
    the last row. Returns the stops' positions, in the order they're visited.
    """
    home = len(quarantined)
    clean = [stop for stop in range(home) if not quarantined[stop]]
    infected = [stop for stop in range(home) if quarantined[stop]]

    route = [home]
    _add_nearest_first(route, clean, minutes)
    _add_nearest_first(route, infected, minutes)
    route.append(home)

    groups = [(1, 1 + len(clean)), (1 + len(clean), 1 + home)]
    while any(_uncross(route, start, end, minutes) for start, end in groups):
        pass
    return route[1:-1]


def _add_nearest_first(route, stops, minutes):
    remaining = list(stops)
    while remaining:
        nearest = min(remaining, key=minutes[route[-1]].__getitem__)
        remaining.remove(nearest)
        route.append(nearest)


def _uncross(route, start, end, minutes):
    """Reverses each run in route[start:end] that's quicker backward. Returns whether any was."""
    improved = False
    for first in range(start, end):
        for last in range(first + 1, end):
            before, after = route[first - 1], route[last + 1]
            forward = minutes[before][route[first]] + minutes[route[last]][after]
            backward = minutes[before][route[last]] + minutes[route[first]][after]
            if backward < forward:
                route[first:last + 1] = reversed(route[first:last + 1])
                improved = True
    return improved
