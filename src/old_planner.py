"""The Python side of old_planner.stet."""
import route_planner


def choose_days(sites, workdays):
    return route_planner.choose_days([(site.visits, site.minutes) for site in sites], workdays)


def order_day(minutes, quarantined):
    return route_planner.order_day(minutes, quarantined)
