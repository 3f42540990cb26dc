import ./helpers { FewPonds, calendar_of, keeping, practice_of, site, sites_of }
import ./old_planner { OldPlanner }

fn neighbors() -> Practice { practice_of([site(:monthly, 50), site(:monthly, 51)]) }
fn apart() -> Calendar { calendar_of([[0], [1]]) }
fn together() -> Calendar { calendar_of([[0], [0]]) }
fn missing_a_site() -> Calendar { calendar_of([[0], []]) }

test "the valid calendar with less driving is chosen" {
  expect Plan.choose(neighbors(), apart(), together()).days == together()
  expect Plan.choose(neighbors(), together(), apart()).days == together()
}

test "a tie keeps the old calendar" {
  expect Plan.choose(neighbors(), together(), calendar_of([[3], [3]])).days == together()
}

test "a calendar that saves driving by breaking a rule is never chosen" {
  expect Plan.choose(neighbors(), apart(), missing_a_site()).days == apart()
  expect Plan.choose(neighbors(), missing_a_site(), apart()).days == apart()
  expect Plan.choose(neighbors(), missing_a_site(), missing_a_site()) fails NoValidCalendar {
    breach: :wrong_visit_count(1),
    ..,
  }
}

test "a proposal that moves too many settled sites is refused, though it's valid and shorter" {
  expect Plan.choose(neighbors(), apart(), together(), keeping(apart(), 0)) fails ForbiddenMove {}
  expect Plan.choose(neighbors(), apart(), together(), keeping(apart(), 1)).days == together()
}

test "there's no plan if the old planner puts a clean site after a quarantined one" {
  practice = practice_of([site(:monthly, 5, quarantined: true), site(:monthly, 6)])
  stops: List<Int> = [0, 1]
  OldPlanner.choose_days.answer_next(
    List.filled_by(28, day => copy stops[..if day == 0 { 2 } else { 0 }])
  )
  OldPlanner.order_day.answer_next(stops)
  expect Plan(practice, effort: 0) fails NoValidCalendar {
    breach: :bad_order(0, :clean_after_quarantined),
    ..,
  }
}

// This looks at the plan as a farmer would, without the rules module.
test "over two months, each site is seen on time and before any quarantined one" (ponds: FewPonds) {
  days = Plan(practice_of(sites_of(ponds), day_minutes: 900), effort: 3000).days
  for route in days {
    expect route.map(stop => ponds[stop].quarantined).is_sorted()
  }

  for place, pond in ponds {
    seen = List.filled_by(56, day => day).filter(day => days[day % 28].has(place))
    (visits, usual_gap, leeway) = match pond.visits {
      :weekly => (4, 7, 1)
      :twice_monthly => (2, 14, 2)
      :monthly => (1, 28, 0)
    }

    expect seen.size == 2 * visits and seen.all(day => day % 7 < 5)
    for at in 1..seen.size { expect (seen[at] - seen[at - 1] - usual_gap).abs() <= leeway }
  }
}
