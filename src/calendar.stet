// A calendar, and the time that it takes.
import ./month { month_days }
import ./practice { Place, Practice }

// The sites of one day, in the order they're visited. The drive starts and ends at home.
pub type Route = List<Place>

// A route for each day of the month.
pub type Calendar = List<Route> where it.size == month_days

pub fn empty() -> Calendar { List.filled(month_days, Route()) }

// Where the vet is after a number of legs of the day's drive.
spec fn place_after(practice: Practice, route: [Place], legs: Int) -> Place {
  if 1 <= legs <= route.size { route[legs - 1] } else { practice.home() }
}

spec fn first_legs_driving(practice: Practice, route: [Place], legs: Int) -> Int {
  range_list(0, legs).sum(leg => {
    practice.exact_drive(place_after(practice, route, leg), place_after(practice, route, leg + 1))
  })
}

pub spec fn exact_route_driving(practice: Practice, route: [Place]) -> Int {
  if route.is_empty() { 0 } else { first_legs_driving(practice, route, route.size + 1) }
}

pub spec fn exact_driving(practice: Practice, calendar: [Route]) -> Int {
  calendar.sum(route => exact_route_driving(practice, route))
}

pub spec fn exact_day_length(practice: Practice, route: [Place]) -> Int {
  exact_route_driving(practice, route) + route.sum(stop => practice.exact_visit(stop))
}

pub fn route_driving(practice: Practice, route: [Place]) -> Int {
  claim result == exact_route_driving(practice, route)

  if route.is_empty() { return 0 }
  var minutes = 0, here = practice.home()
  for legs, stop in route {
    invariant here == place_after(practice, route, legs)
    invariant minutes == first_legs_driving(practice, route, legs)

    minutes += practice.drive(here, stop)
    here = stop
  }

  minutes + practice.drive(here, practice.home())
}

// The minutes from leaving home to getting back.
pub fn day_length(practice: Practice, route: [Place]) -> Int {
  claim result == exact_day_length(practice, route)

  var minutes = route_driving(practice, route)
  for stop in route { minutes += practice.sites[stop].minutes }
  minutes
}

pub fn driving(practice: Practice, calendar: Calendar) -> Int {
  claim result == exact_driving(practice, calendar)

  var minutes = 0
  for route in calendar { minutes += route_driving(practice, route) }
  minutes
}
