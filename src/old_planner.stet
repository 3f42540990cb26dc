// Calls the old Python planner in legacy/, through old_planner.py, and checks the shape of its
// answers.
import glue
import ./calendar { Calendar, Route }
import ./month { month_days }
import ./practice { Place, Practice }

pub data Demand { visits: Int, minutes: Int }

// legacy/route_planner.py describes these.
pub port OldPlanner {
  choose_days(sites: [Demand], workdays: [Bool]) readonly -> List<List<Int>> fails glue.LibraryError
  order_day(minutes: [List<u32>], quarantined: [Bool]) readonly -> List<Int> fails glue.LibraryError
}

pub table WrongAnswer | message: Str {
  not_a_month         | "its calendar doesn't have 28 days"
  unknown_site        | "its calendar has a site that doesn't exist"
  changed_stops       | "it changed a day's stops while ordering them"
}

// Puts one day's stops in driving order. They're sorted first, so that the same stops get the same
// drive in the old calendar and the new one.
pub fn order_day(practice: Practice, stops: [Place]) -> Route {
  if stops.is_empty() { return [] }
  sorted = stops.sorted()
  places = sorted + [practice.home()]
  order = OldPlanner.order_day(
    places.map(from => places.map(to => practice.drive(from, to))),
    sorted.map(stop => practice.sites[stop].quarantined),
  )

  if order.sorted() != List.filled_by(sorted.size, at => at) { fail WrongAnswer.changed_stops }
  order.map(at => sorted[at])
}

// Runs both of the old planner's stages. The calendar that it makes may not be valid.
pub fn old_calendar(practice: Practice) -> Calendar {
  days = OldPlanner.choose_days(
    practice.sites.map(site => Demand { visits: site.visits.visits, minutes: site.minutes }),
    List.filled_by(month_days, day => practice.works_on(day)),
  )

  if days.size != month_days { fail WrongAnswer.not_a_month }
  var routes = calendar.empty()
  for day, stops in days {
    if not stops.all(stop => 0 <= stop < practice.sites.size) { fail WrongAnswer.unknown_site }
    routes[day] = order_day(practice, stops.map(stop => Place(stop)))
  }

  routes
}
