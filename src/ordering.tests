// These tests call the real Python.
import random
import ./helpers { calendar_of, first_stop, keeping, order_by_hand, practice_of, site }
import ./practice { Site }

test "a day whose first stop isn't in front is found" {
  practice = practice_of([first_stop(site(:monthly, 20)), site(:monthly, 10)])
  var days = calendar_of([[3], [3]])
  expect find_reordered_day(practice, none, days) is none
  days[3].reverse()
  expect find_reordered_day(practice, none, days) == 3
}

test "a day in another order is found, even if its drive is no longer" {
  practice = practice_of([site(:monthly, 20), site(:monthly, 10)])
  day = Day(each(0..28))
  var days = calendar.empty()
  days[day] = [1, 0]
  expect find_reordered_day(practice, none, days) is none
  days[day] = [0, 1]
  expect find_reordered_day(practice, none, days) == day
}

// The old planner gives 0, 1, 2, which crosses home twice, and 0, 2, 1 is shorter.
fn far_sides() -> Practice {
  practice_of([first_stop(site(:monthly, 50, 40)), site(:monthly, -50), site(:monthly, 50, 40)])
}

fn with_route(day: Day, route: Route) -> Calendar {
  var days = calendar.empty()
  days[day] = route
  days
}

test "a better row is kept on its own day, even a day off, and on no other" {
  day = Day(each(0, 5))
  rows = with_route(day, [0, 2, 1])
  keep = keeping(rows)
  expect order_rows(far_sides(), keep) == rows
  expect find_reordered_day(far_sides(), keep, rows) is none
  expect find_reordered_day(far_sides(), keep, with_route(day, [0, 1, 2])) == day
  expect find_reordered_day(far_sides(), keep, with_route(7, [0, 2, 1])) == 7
}

test "whatever order a row has, its day gets the order that the rule gives" {
  var rng = random.new(each(0..40))
  practice = practice_of(List.filled_by(6, _ => {
    pond = site(:weekly, 10 * rng.between(-4, 4), 10 * rng.between(-4, 4), rng.chance(0.2))
    Site { ..pond, first_stop: rng.chance(0.2) }
  }))

  places = List.filled_by(6, at => Place(at))
  rows: Calendar = List.filled_by(month_days, _ => rng.sample(places, rng.between(0, 5)))
  for day, row in rows {
    stops = if rng.chance(0.8) { row } else { rng.sample(places, row.size) }
    expect driven_route(practice, keeping(rows), Day(day), stops)
      == order_by_hand(practice, stops, row)
  }
}
