// The order of each day's drive, which is reached in three steps:
// 1. The Python orders the stops, in `OldPlanner.order_day`.
// 2. First stops go to the front, which gives the *planned* route, in old_planner.stet.
// 3. The day's row in a kept calendar takes its place if it's better. That gives the *driven*
//    route, which is the one that's timed and printed.
import ./calendar { Calendar, Route, exact_day_length, exact_route_driving, route_driving }
import ./kept { Keep }
import ./month { Day, month_days }
import ./old_planner { is_planned_route }
import ./practice { Place, Practice }
import ./rules { is_safe_order }

// **A row keeps its order if it has exactly the day's sites, drives less and breaks no rule.**
spec fn is_better_row(practice: Practice, row: [Place], planned: [Place]) -> Bool {
  is_permutation(row, planned)
    and exact_route_driving(practice, row) < exact_route_driving(practice, planned)
    and is_safe_order(practice, row)
}

spec fn row_or_planned(practice: Practice, keep: Keep?, day: Day, planned: [Place]) -> [Place] {
  given = keep else return planned
  row = given.calendar.days[day]
  if is_better_row(practice, row, planned) { row } else { planned }
}

// **The route is its row if that's better, and is otherwise the planned one.**
spec fn is_driven_route(practice: Practice, keep: Keep?, day: Day, route: [Place]) -> Bool {
  any old_planner.planned_route(_, _) returned planned {
    is_planned_route(practice, planned) and route == row_or_planned(practice, keep, day, planned)
  }
}

pub spec fn has_driven_routes(practice: Practice, keep: Keep?, days: [Route]) -> Bool {
  days.size == month_days
    and every day in 0..month_days { is_driven_route(practice, keep, day, days[day]) }
}

// **A day with its kept row's sites never takes longer than the row does,** unless the row's order
// breaks a rule.
spec fn is_no_longer_than_row(practice: Practice, route: [Place], row: [Place]) -> Bool {
  if is_permutation(route, row) and is_safe_order(practice, row) {
    exact_day_length(practice, route) <= exact_day_length(practice, row)
  }
}

pub spec fn is_no_longer_than_kept(practice: Practice, keep: Keep, days: [Route]) -> Bool {
  days.size == month_days and every day, route in days {
    is_no_longer_than_row(practice, route, keep.calendar.days[day])
  }
}

// Returns a day's driven route, given its planned one.
pub fn choose_route(practice: Practice, keep: Keep?, day: Day, take planned: Route) -> Route {
  claim result == row_or_planned(practice, keep, day, planned)

  some(given) = keep else return planned
  row = given.calendar.days[day]
  is_better = row.size == planned.size
    and rules.order_fault(practice, row) is none
    and route_driving(practice, row) < route_driving(practice, planned)
    and row.sorted() == planned.sorted()
  if is_better { row } else { planned }
}

fn driven_route(practice: Practice, keep: Keep?, day: Day, stops: [Place]) -> Route {
  claim if succeeds { is_permutation(result, stops) }
  claim if succeeds { is_driven_route(practice, keep, day, result) }
  claim if succeeds and keep is some(given) {
    is_no_longer_than_row(practice, result, given.calendar.days[day])
  }

  choose_route(practice, keep, day, old_planner.planned_route(practice, stops))
}

// Gives each day of a kept calendar its driven route.
pub fn order_rows(practice: Practice, keep: Keep) -> Calendar {
  claim if succeeds { has_driven_routes(practice, keep, result) }
  claim if succeeds { is_no_longer_than_kept(practice, keep, result) }
  claim if succeeds {
    every day, route in result { is_permutation(route, keep.calendar.days[day]) }
  }

  var routes = calendar.empty()
  for day in 0..month_days {
    routes[day] = driven_route(practice, keep, day, keep.calendar.days[day])
  }

  routes
}

// Asks the old planner about each day again, and returns one whose route isn't its driven route.
pub fn find_reordered_day(practice: Practice, keep: Keep?, days: Calendar) -> Day? {
  claim if succeeds and result is none { has_driven_routes(practice, keep, days) }
  claim if succeeds and result is none and keep is some(given) {
    is_no_longer_than_kept(practice, given, days)
  }

  for day in 0..month_days {
    if driven_route(practice, keep, day, days[day]) != days[day] { return day }
  }

  none
}
