// These tests call the real Python, except where `answer_next` gives its answer.
import ./helpers { calendar_of, first_stop, practice_of, site }
import ./practice { Site }

test "each site gets the emptiest days, wherever it is" {
  practice = practice_of([site(:monthly, 52), site(:weekly, 50), site(:twice_monthly, 51)])
  expect old_calendar(practice) == calendar_of([[2], [0, 7, 14, 21], [1, 15]])
}

test "the emptiest day has the fewest minutes of visits, and not the fewest visits" {
  long_visit = Site { ..site(:weekly, 5), minutes: 61 }
  practice = practice_of([long_visit] + List.filled(3, site(:weekly, 6)), workdays: [:mon, :tue])
  days = old_calendar(practice)
  expect days[0] == [0] and days[1].sorted() == [1, 2, 3]
}

test "the old planner keeps days off free" {
  practice = practice_of([site(:weekly, 5), site(:monthly, 5)], workdays: [:sun])
  expect old_calendar(practice) == calendar_of([[6, 13, 20, 27], [6]])
}

test "a quarantined site is last, even if it's on the way" {
  practice =
    practice_of([site(:weekly, 10, quarantined: true), site(:weekly, 20), site(:weekly, 30)])
  expect planned_route(practice, [0, 2, 1]) == [1, 2, 0]
}

test "a drive that crosses itself is untangled" {
  // Going to the nearest site each time gives 0, 1, 2, 3.
  practice = practice_of([
    site(:weekly, 10),
    site(:weekly, 20, 5),
    site(:weekly, 20, -10),
    site(:weekly, 60),
  ])
  expect planned_route(practice, [0, 1, 2, 3]) == [0, 1, 3, 2]
}

test "any day keeps its stops, with the quarantined ones last" (ponds: List<(i8, i8, Bool)>) {
  practice = practice_of(ponds.map(((east, north, is_sick)) => site(:weekly, east, north, is_sick)))
  stops = List.filled_by(ponds.size, at => Place(at))
  route = planned_route(practice, stops)
  expect route.sorted() == stops
  expect route.map(stop => ponds[stop].2).is_sorted()
  expect planned_route(practice, stops.reversed()) == route
}

// Each has its place, whether it's quarantined, and whether it's a first stop.
type MarkedPonds = List<(i8, i8, Bool, Bool)>

test "first stops go to the front, and nothing else changes order" (ponds: MarkedPonds) {
  plain = ponds.map(((east, north, is_sick, _)) => site(:weekly, east, north, is_sick))
  marked = List.filled_by(ponds.size, at => Site { ..plain[at], first_stop: ponds[at].3 })
  stops = List.filled_by(ponds.size, at => Place(at))
  expect planned_route(practice_of(marked), stops)
    == planned_route(practice_of(plain), stops).sorted_by(stop => not ponds[stop].3)
}

test "an order that drops, repeats or invents a stop is refused" {
  practice = practice_of([site(:weekly, 1), site(:weekly, 2)])
  orders: List<List<Int>> = [[0], [0, 0], [0, 2], [-1, 0], [0, 1, 1]]
  OldPlanner.order_day.answer_next(orders[each(0..5)])
  expect planned_route(practice, [0, 1]) fails WrongAnswer.changed_stops
}

test "a calendar of the wrong length, or with an unknown site, is refused" {
  practice = practice_of([site(:monthly, 1)])
  OldPlanner.choose_days.answer_next([[0]])
  expect old_calendar(practice) fails WrongAnswer.not_a_month

  stops: List<Int> = [each(-1, 1)]
  OldPlanner.choose_days.answer_next(List.filled(month_days, stops))
  expect old_calendar(practice) fails WrongAnswer.unknown_site
}

test "an exception in Python is a failure, and not a panic" {
  no_workdays = List.filled(month_days, false)
  expect OldPlanner.choose_days(
    [Demand { visits: 1, minutes: 30 }],
    no_workdays,
  ) fails glue.LibraryError { .. }
}
