// Calls the old Python planner in legacy/, through old_planner.py, and checks the shape of its
// answers.
import glue
import ./calendar { Calendar, Route }
import ./month { Day, month_days }
import ./practice { Place, Practice }

pub data Demand { visits: Int, minutes: Int }

// legacy/route_planner.py describes these.
pub port OldPlanner {
  choose_days(sites: [Demand], workdays: [Bool]) readonly -> List<List<Int>> fails glue.LibraryError
  order_day(minutes: [List<u32>], quarantined: [Bool]) readonly -> List<Int> fails glue.LibraryError
}

pub table WrongAnswer | message: Str {
  not_a_month         | "its calendar doesn't have 28 days"
  unknown_site        | "its calendar has a site that doesn't exist"
  changed_stops       | "it changed a day's stops while ordering them"
}

// **The route is in the old planner's order, but for first stops, which are in front.** The planner
// was given the true drives and quarantines of these stops, and this is what it answered.
pub spec fn is_planned_route(practice: Practice, route: [Place]) -> Bool {
  route.is_empty()
    or any OldPlanner.order_day(minutes, quarantined) returned order {
      describes_stops(practice, route.sorted(), minutes, quarantined)
        and is_arranged(practice, route.sorted(), order, route)
    }
}

spec fn describes_stops(
  practice: Practice,
  stops: [Place],
  minutes: [List<u32>],
  quarantined: [Bool],
) -> Bool {
  places = stops + [practice.home()]
  quarantined.size == stops.size
    and (every at, stop in stops {
      stop < practice.sites.size and quarantined[at] == practice.sites[stop].quarantined
    })
    and minutes.size == places.size
    and every from, row in minutes {
      row.size == places.size
        and every to, drive in row { drive == practice.exact_drive(places[from], places[to]) }
    }
}

spec fn is_arranged(practice: Practice, stops: [Place], order: [Int], route: [Place]) -> Bool {
  (every position in order { 0 <= position < stops.size })
    and route == first_stops_then_others(practice, order.map(at => stops.get(at) else 0))
}

spec fn first_stops_then_others(practice: Practice, route: [Place]) -> [Place] {
  route.filter(stop => practice.is_first_stop(stop))
    + route.filter(stop => not practice.is_first_stop(stop))
}

// **The calendar is the one that the old planner made** for this practice.
pub spec fn is_old_calendar(practice: Practice, days: [Route]) -> Bool {
  (any OldPlanner.choose_days(demands, workdays) returned chosen {
    describes_month(practice, demands, workdays) and has_same_stops(days, chosen)
  }) and every route in days { is_planned_route(practice, route) }
}

spec fn describes_month(practice: Practice, demands: [Demand], workdays: [Bool]) -> Bool {
  demands.size == practice.sites.size
    and (every place, site in practice.sites {
      demands[place].visits == site.visits.visits and demands[place].minutes == site.minutes
    })
    and workdays.size == month_days
    and every day in 0..month_days { workdays[day] == practice.works_on(day) }
}

spec fn has_same_stops(days: [Route], chosen: [List<Int>]) -> Bool {
  days.size == chosen.size
    and every day, route in days { is_permutation(route.map(stop => Int(stop)), chosen[day]) }
}

// Has the Python order one day's stops, and puts any first stop in front. They're sorted first, so
// that the same stops get the same route in the old calendar and the new one.
pub fn planned_route(practice: Practice, stops: [Place]) -> Route {
  claim if succeeds { is_permutation(result, stops) }
  claim if succeeds { is_planned_route(practice, result) }

  if stops.is_empty() { return [] }
  sorted = stops.sorted()
  places = sorted + [practice.home()]
  minutes = places.map(from => places.map(to => practice.drive(from, to)))
  quarantined = sorted.map(stop => practice.sites[stop].quarantined)
  order = OldPlanner.order_day(minutes, quarantined)

  positions = List.filled_by(sorted.size, at => at)
  if order.sorted() != positions { fail WrongAnswer.changed_stops }
  route = order.map(at => sorted[at])
  proof keeps_stops(sorted, order, route)
  planned = with_first_stops_in_front(practice, route)
  prove planned.sorted() == sorted
  prove is_arranged(practice, sorted, order, planned)
  prove describes_stops(practice, sorted, minutes, quarantined)
  planned
}

fn with_first_stops_in_front(practice: Practice, route: [Place]) -> Route {
  claim result == first_stops_then_others(practice, route)
  claim is_permutation(result, route)

  // **Without a first stop, the old planner's order stands.**
  claim if route.all(stop => not practice.is_first_stop(stop)) { result == route }

  route.filter(stop => practice.sites[stop].first_stop)
    + route.filter(stop => not practice.sites[stop].first_stop)
}

proof fn keeps_stops(stops: [Place], order: [Int], route: [Place]) {
  require route == order.map(at => stops.get(at) else 0)
  require is_permutation(order, range_list(0, stops.size))
  claim is_permutation(route, stops)

  // Looking up each position turns the order into the route, and 0, 1, 2, … into the stops.
  permutation_map(order, range_list(0, stops.size), at => stops.get(at) else 0)
  prove range_list(0, stops.size).map(at => stops.get(at) else 0) == stops
}

// Runs both of the old planner's stages. The calendar that it makes may not be valid.
pub fn old_calendar(practice: Practice) -> Calendar {
  claim if succeeds { is_old_calendar(practice, result) }

  days = OldPlanner.choose_days(
    practice.sites.map(site => Demand { visits: site.visits.visits, minutes: site.minutes }),
    List.filled_by(month_days, day => practice.works_on(day)),
  )

  if days.size != month_days { fail WrongAnswer.not_a_month }
  var routes = calendar.empty()
  for day, stops in days {
    invariant has_same_stops(routes[..day], days[..day])

    if not stops.all(stop => 0 <= stop < practice.sites.size) { fail WrongAnswer.unknown_site }
    places = stops.map(stop => Place(stop))
    routes[day] = planned_route(practice, places)
    prove places.map(stop => Int(stop)) == stops
  }

  routes
}
