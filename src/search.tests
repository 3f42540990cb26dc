import ./helpers {
  FewPonds, calendar_of, first_stop, keeping, order_by_hand, practice_of, site, sites_of,
}
import ./month { Day }
import ./practice { Site }
import ./rules

const small_effort = 60_000

// ---- Making practices, and running the search

fn any_patterns(practice: Practice, edit rng: Rng) -> List<List<Day>> {
  practice.sites.map(site => {
    rng.choice(patterns.acceptable(practice, site.visits)) else panic("there's always a pattern")
  })
}

// Site 0 is a first stop, and any other may be.
fn with_first_stops(frequencies: [Frequency], edit rng: Rng) -> Practice {
  var sites = List<Site>()
  for visits in frequencies {
    plain = site(visits, rng.between(-60, 60), rng.between(-60, 60), rng.chance(0.2))
    sites.push(if sites.is_empty() or rng.chance(0.2) { first_stop(plain) } else { plain })
  }

  practice_of(sites, day_minutes: 400, workdays: [:mon])
}

fn improved(practice: Practice, effort: Int = small_effort) -> Calendar {
  improve(practice, old_planner.old_calendar(practice), effort)
}

// Keeps a calendar, and returns each site's new days.
fn improve_kept(
  practice: Practice,
  kept: [List<Day>],
  limit: MoveLimit,
  effort: Int,
) -> List<List<Day>> {
  keep = keeping(calendar_of(kept), limit)
  days = improve(practice, ordering.order_rows(practice, keep), effort, keep)
  patterns_in(practice, days)
}

fn patterns_in(practice: Practice, days: Calendar) -> List<List<Day>> {
  all_sites(practice).map(place => moves.visit_days(days, place))
}

// ---- Slow models, which try every calendar

// Returns a calendar's driving, if it's valid once each day is in order. The kept calendar's rows
// have their sites in the practice's order.
fn valid_driving(practice: Practice, days_by_site: [List<Day>], kept: [List<Day>] = []) -> Int? {
  (stops, rows) = (calendar_of(days_by_site), calendar_of(kept))
  days: Calendar = List.filled_by(month_days, day => order_by_hand(practice, stops[day], rows[day]))
  if rules.find_breach(practice, days) is none { calendar.driving(practice, days) } else { none }
}

// Tries every way to give the remaining sites their patterns.
fn least_driving(practice: Practice, chosen: List<List<Day>>) -> Int? {
  next = practice.sites.get(chosen.size) else return valid_driving(practice, chosen)
  choices = patterns.acceptable(practice, next.visits)
  choices.filter_map(pattern => least_driving(practice, chosen + [pattern])).min()
}

// Tries every way to give the remaining sites their patterns, and returns the least driving and
// then the fewest moves. Each site is either settled or new.
fn best_within(
  practice: Practice,
  kept: [List<Day>],
  limit: Int,
  chosen: List<List<Day>>,
) -> (Int, Int)? {
  move_count = count_moves(kept, chosen)
  if move_count > limit { return none }
  next = practice.sites.get(chosen.size)
    else return (try valid_driving(practice, chosen, kept), move_count)

  on_time = patterns.acceptable(practice, next.visits).filter(pattern => {
    kept[chosen.size].last().map(last => 28 - last + pattern[0] <= next.visits.longest_gap)
      else true
  })

  on_time.filter_map(pattern => best_within(practice, kept, limit, chosen + [pattern])).min()
}

fn count_moves(kept: [List<Day>], chosen: [List<Day>]) -> Int {
  List
    .filled_by(chosen.size, at => at)
    .count(at => not kept[at].is_empty() and chosen[at] != kept[at])
}

// Expects the search to do as well as trying every calendar within the limit.
fn expect_best_within(practice: Practice, kept: [List<Day>], limit: MoveLimit) {
  chosen = improve_kept(practice, kept, limit, 10 * small_effort)
  expect valid_driving(practice, chosen, kept).map(driving => (driving, count_moves(kept, chosen)))
    == best_within(practice, kept, limit, [])
}

// ---- A fresh search

test "distant neighbors fall together" {
  practice = practice_of([
    site(:weekly, 90),
    site(:weekly, -90),
    site(:twice_monthly, 91, quarantined: true),
    site(:twice_monthly, -91),
    site(:monthly, 92),
    site(:monthly, -92),
  ])
  days = improved(practice)
  expect rules.find_breach(practice, days) is none
  expect calendar.driving(practice, days) == 2 * (180 + 180 + 182 + 184)
}

test "neighbors move together, where moving any one of them would save nothing" {
  practice = practice_of(List.filled(6, site(:monthly, 100)))
  old_days = calendar_of([[0], [0], [0], [9], [9], [9]])
  expect calendar.driving(practice, improve(practice, old_days, small_effort)) == 200
}

test "an old calendar with a bad gap, a missing visit or a day off is mended" {
  practice = practice_of([site(:weekly, 50), site(:twice_monthly, 50), site(:monthly, 50)])
  old_days = calendar_of([[0, 8, 16, 24], [0], [5]])
  expect rules.find_breach(practice, improve(practice, old_days, effort: 0)) is none
}

test "days that are too long are shortened, even if that takes more driving" {
  practice = practice_of(List.filled(4, site(:monthly, 100)), day_minutes: 260)
  days = improve(practice, calendar_of([[0], [0], [0], [0]]), small_effort)
  expect rules.find_breach(practice, days) is none
  expect calendar.driving(practice, days) == 400
}

test "a month with no minute to spare is filled" {
  // Each of the 8 working days has to take four sites on the same side of home.
  sites =
    List.filled_by(16, at => site(:twice_monthly, if at % 4 == 0 or at > 10 { 50 } else { -50 }))
  practice = practice_of(sites, day_minutes: 220, workdays: [:mon, :thu])
  expect rules.find_breach(practice, old_planner.old_calendar(practice)) is some(:long_day(_))
  expect rules.find_breach(practice, improved(practice)) is none
}

// A search that never lets overtime grow gets stuck on these.
test "a very full month is fitted" {
  var rng = random.new(each(4, 10))
  sites = List.filled_by(24, at => {
    site(Frequency.all[at % 3], rng.between(-60, 60), rng.between(-60, 60))
  })

  practice = practice_of(sites, day_minutes: 430, workdays: [:mon, :tue])
  expect rules.find_breach(practice, improved(practice, effort: 1_000_000)) is none
}

test "a practice with no sites has an empty calendar" {
  expect improved(practice_of([])) == calendar.empty()
}

test "the search keeps the rules and the old ordering, and adds no driving" (ponds: FewPonds) {
  practice = practice_of(sites_of(ponds), day_minutes: 900)
  old_days = old_planner.old_calendar(practice)
  days = improve(practice, old_days, effort: 3000)
  expect rules.find_breach(practice, days) is none
  for route in days { expect route == old_planner.planned_route(practice, route) }
  if rules.find_breach(practice, old_days) is none {
    expect calendar.driving(practice, days) <= calendar.driving(practice, old_days)
  }
}

test "on small practices, it finds the least driving of any valid calendar" {
  var rng = random.new(each(0..12))
  frequencies: List<Frequency> = [:weekly, :twice_monthly, :twice_monthly, :monthly]
  sites = frequencies.map(visits => {
    site(visits, rng.between(-90, 90), rng.between(-90, 90), rng.chance(0.3))
  })

  practice = practice_of(sites, day_minutes: 360, workdays: [:mon, :wed])
  days = improved(practice)
  expect rules.find_breach(practice, days) is none
  expect calendar.driving(practice, days) == least_driving(practice, [])
}

// ---- A fresh search with first stops

// A search that always goes by its estimates misses some of these.
test "with first stops, it finds the least driving of any valid calendar, if there is one" {
  var rng = random.new(each(0..60))
  practice = with_first_stops([:twice_monthly, :twice_monthly, :monthly, :monthly], edit rng)
  expect valid_driving(practice, patterns_in(practice, improved(practice, 10 * small_effort)))
    == least_driving(practice, [])
}

test "a month can have a first stop on every working day" {
  var rng = random.new(each(0..5))
  frequencies = List.filled(2, Frequency.weekly)
    + List.filled(5, Frequency.twice_monthly)
    + List.filled(2, Frequency.monthly)
  sites =
    frequencies.map(visits => first_stop(site(visits, rng.between(-60, 60), rng.between(-60, 60))))
  practice = practice_of(sites)
  days = improve(practice, calendar_of(any_patterns(practice, edit rng)), 5 * small_effort)
  expect rules.find_breach(practice, days) is none
}

// This effort allows about as few rounds as a practice of 1,000 sites gets.
test "crowded days are cleared for two quarantined first stops" {
  var rng = random.new(each(0..5))
  sick = first_stop(site(:twice_monthly, 30, quarantined: true))
  clean = List.filled_by(160, _ => {
    Site { ..site(:twice_monthly, rng.between(-20, 20), rng.between(-20, 20)), minutes: 1 }
  })

  practice = practice_of([sick, sick] + clean, day_minutes: 1440, workdays: [:mon, :tue])
  expect rules.find_breach(practice, improved(practice, 10 * small_effort)) is none
}

// ---- From a kept calendar

test "in a kept calendar, only the sites that aren't settled get new days" {
  practice = practice_of(List.filled(4, site(:monthly, 50)) + [site(:monthly, -50)])
  old_days = calendar_of([[0], [1], [], [5], [2, 3]])
  days = improve(practice, old_days, small_effort, keeping(old_days))
  expect rules.find_breach(practice, days) is none
  expect days[0].has(0) and days[1].has(1) and calendar.driving(practice, days) == 300
}

// On days this long, the old planner's order often differs from the estimate.
test "a new site gets the day that's best in the old planner's order" {
  var rng = random.new(each(0..40))
  sites = List.filled_by(25, _ => site(:monthly, rng.between(-60, 60), rng.between(-60, 60)))
  practice = practice_of(sites, day_minutes: 1440, workdays: [:mon])
  kept: List<List<Day>> = List.filled_by(25, at => if at < 24 { [Day(at % 4 * 7)] } else { [] })
  least =
    [0, 7, 14, 21].filter_map(day => valid_driving(practice, kept[..24] + [[Day(day)]], kept)).min()
  expect valid_driving(practice, improve_kept(practice, kept, 0, 3 * small_effort), kept) == least
}

test "on small practices, it finds the least driving within the limit, and then the fewest moves" {
  var rng = random.new(each(0..8))
  frequencies: List<Frequency> = [:weekly, :twice_monthly, :monthly, :monthly]
  sites = frequencies.map(visits => {
    site(visits, rng.between(-90, 90), rng.between(-90, 90), rng.chance(0.3))
  })

  practice = practice_of(sites, day_minutes: 360, workdays: [:mon, :wed])
  var kept = any_patterns(practice, edit rng)
  if rng.chance(0.5) { kept[rng.below(kept.size)].clear() }
  expect_best_within(practice, kept, limit: each(0, 1, 2, 4))
}

test "with first stops, it finds the least driving within the limit, and then the fewest moves" {
  var rng = random.new(each(0..20))
  practice = with_first_stops([:monthly, :twice_monthly, :monthly, :monthly, :monthly], edit rng)
  var kept = any_patterns(practice, edit rng)
  if rng.chance(0.5) { kept[rng.below(kept.size)].clear() }
  expect_best_within(practice, kept, limit: each(0, 1, 2, 5))
}

// The first stop and its neighbors are listed before the sites across home from them. So a row that
// has them all is often shorter than the old planner's order, which can go back and forth.
test "the choice of days goes by a kept row's order, on a day that has just that row's sites" {
  var rng = random.new(each(0..30))
  var sites = List.filled_by(6, at => {
    site(:monthly, (if at < 3 { 50 } else { -45 }) + rng.between(-15, 15), rng.between(-15, 15))
  })

  sites[0] = first_stop(sites[0])
  practice = practice_of(sites, day_minutes: 450, workdays: [:mon])
  kept: List<List<Day>> =
    sites.map(_ => if rng.chance(0.7) { [14] } else { [Day(7 * rng.below(4))] })
  expect_best_within(practice, kept, limit: each(0, 1, 3))
}

// The quarantined first stops need 7 of the 16 working days, and few clean sites may make way. A
// search that never lets a clash be added gets stuck on this.
test "a kept month makes room for many new first stops" {
  kept: List<(Site, List<Day>)> = [
    (first_stop(site(:twice_monthly, -23, 12)), []),
    (first_stop(site(:weekly, 16, -16)), [0, 7, 15, 22]),
    (first_stop(site(:weekly, -16, 43, quarantined: true)), []),
    (site(:weekly, -6, 35), [1, 8, 15, 22]),
    (first_stop(site(:twice_monthly, 13, 26, quarantined: true)), []),
    (first_stop(site(:monthly, -26, -20, quarantined: true)), [8]),
    (first_stop(site(:monthly, 11, 31)), []),
    (first_stop(site(:monthly, -33, 28)), []),
    (site(:twice_monthly, 19, -1), [0, 15]),
    (site(:weekly, -2, -34), [1, 8, 14, 21]),
    (site(:twice_monthly, 20, 14), [11, 24]),
    (site(:weekly, -34, -32), [0, 7, 15, 22]),
    (site(:twice_monthly, 31, 4, quarantined: true), [8, 22]),
    (site(:twice_monthly, -11, 39, quarantined: true), [10, 24]),
    (site(:weekly, -36, -7, quarantined: true), [4, 11, 17, 24]),
    (site(:monthly, -26, -20), [22]),
    (site(:monthly, 40, -7), [24]),
    (site(:weekly, 5, 9), [1, 7, 15, 22]),
    (site(:monthly, -35, -14), [14]),
    (site(:monthly, -30, 31, quarantined: true), [14]),
    (site(:monthly, -29, 27), [25]),
    (site(:twice_monthly, 32, 35), [10, 22]),
    (site(:monthly, 23, -20, quarantined: true), [4]),
    (site(:twice_monthly, -2, -38), [10, 25]),
  ]
  sites = kept.map(((pond, _)) => Site { ..pond, minutes: 35 })
  practice = practice_of(sites, workdays: [:mon, :tue, :thu, :fri])
  old_days = kept.map(((_, days)) => days)
  chosen = improve_kept(practice, old_days, limit: 4, effort: usual_effort)
  expect valid_driving(practice, chosen, old_days) is not none
}

// ---- Putting back needless moves

// The effort is so small that the search stops with many moves that save nothing.
test "no settled site moves if it could go back alone" (ponds: FewPonds, seed: u8, limit: u8) {
  var rng = random.new(seed)
  practice = practice_of(sites_of(ponds), day_minutes: 900)
  kept = any_patterns(practice, edit rng)
  chosen = improve_kept(practice, kept, limit, effort: 3000)
  driving = valid_driving(practice, chosen, kept) else return
  for place, old_pattern in kept {
    if chosen[place] == old_pattern { continue }
    var put_back = copy chosen
    put_back[place] = old_pattern
    if valid_driving(practice, put_back, kept) is some(other) { expect other > driving }
  }
}

test "putting one site back can let an earlier one go back too" {
  // Site 0 can't return to day 1 until site 1 has left it, since no two sites fit in a day.
  practice = practice_of(List.filled(2, site(:monthly, 100)), day_minutes: 230)
  old_days = calendar_of([[1], [2]])
  var search = Search(practice, keeping(old_days, 2))
  expect search.without_needless_moves(Draft(calendar_of([[0], [1]]))).days == old_days
}

test "a site goes back to a kept day that only fits in its row's order" {
  far = site(:monthly, 50, 40)
  practice = practice_of([first_stop(far), site(:monthly, -50), far], day_minutes: 330)
  var rows = calendar.empty()
  rows[7] = [0, 2, 1]
  var search = Search(practice, keeping(rows, 1))
  expect search.without_needless_moves(Draft(calendar_of([[7], [0], [7]]))).days == rows
}
