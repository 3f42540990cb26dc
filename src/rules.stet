// What makes a calendar valid, and the check that every calendar goes through.
import ./calendar { Calendar, Route, day_length, exact_day_length }
import ./month { Day, Frequency, month_days }
import ./practice { Place, Practice }

// **Every site gets exactly its visits.**
pub spec fn has_required_visits(days: [Route], place: Place, frequency: Frequency) -> Bool {
  days.sum(route => route.count_of(place)) == frequency.visits
}

// The calendar repeats, so day 28 is day 0 again.
pub spec fn is_visited(days: [Route], place: Place, day: Int) -> Bool {
  days.size == month_days and day >= 0 and days[day % month_days].has(place)
}

// **Gaps are acceptable.** After a visit, the next one is neither too soon nor too late.
pub spec fn has_acceptable_gaps(days: [Route], place: Place, frequency: Frequency) -> Bool {
  every day in 0..month_days {
    if is_visited(days, place, day) { is_next_visit_on_time(days, place, frequency, day) }
  }
}

spec fn is_next_visit_on_time(days: [Route], place: Place, frequency: Frequency, day: Int) -> Bool {
  (every later in day + 1..day + frequency.shortest_gap { not is_visited(days, place, later) })
    and is_visited_within(days, place, day, frequency.longest_gap)
}

pub spec fn is_visited_within(days: [Route], place: Place, today: Int, wait: Int) -> Bool {
  any later in today + 1..=today + wait { is_visited(days, place, later) }
}

// **No clean site follows a quarantined one.** Every stop has to be one of the practice's sites.
pub spec fn has_quarantined_last(practice: Practice, route: [Place]) -> Bool {
  every later, stop in route {
    stop < practice.sites.size and every earlier in route[..later] {
      if earlier < practice.sites.size and practice.sites[earlier].quarantined {
        practice.sites[stop].quarantined
      }
    }
  }
}

// **A site that asks to be the first stop is,** so a day has at most one such site.
pub spec fn has_first_stop_first(practice: Practice, route: [Place]) -> Bool {
  every at, stop in route {
    if practice.is_first_stop(stop) { at == 0 }
  }
}

pub spec fn is_safe_order(practice: Practice, route: [Place]) -> Bool {
  has_first_stop_first(practice, route) and has_quarantined_last(practice, route)
}

spec fn has_several_first_stops(practice: Practice, route: [Place]) -> Bool {
  route.count(stop => practice.is_first_stop(stop)) > 1
}

// **The work fits the working week.**
pub spec fn fits_day(practice: Practice, route: [Place], day: Day) -> Bool {
  (route.is_empty() or practice.works_on(day))
    and exact_day_length(practice, route) <= practice.day_minutes
}

pub spec fn is_valid(practice: Practice, days: [Route]) -> Bool {
  days.size == month_days
    and (every day in 0..month_days {
      has_first_stop_first(practice, days[day])
        and has_quarantined_last(practice, days[day])
        and fits_day(practice, days[day], day)
    })
    and every place, site in practice.sites {
      has_required_visits(days, place, site.visits)
        and has_acceptable_gaps(days, place, site.visits)
    }
}

// The next three are the harms that the rules are there to prevent. Their days run on through any
// number of months.

// Fish are never left unseen. Whatever day it is, the vet will come within the longest gap.
pub proof fn no_site_is_neglected(practice: Practice, days: [Route], place: Place, today: Int) {
  require is_valid(practice, days), place < practice.sites.size, today >= 0
  claim is_visited_within(days, place, today, practice.sites[place].visits.longest_gap)

  // A month from today is after the site's first visit, and is followed by the same days as today.
  frequency = practice.sites[place].visits
  if days.find_where(route => route.has(place)) is some(first) {
    visits_keep_coming(days, place, frequency, first, today + month_days)
  }
}

// A farmer never pays for a visit that comes too soon after another.
pub proof fn no_visit_is_wasted(practice: Practice, days: [Route], place: Place, a: Int, b: Int) {
  require is_valid(practice, days), place < practice.sites.size
  require a < b, is_visited(days, place, a), is_visited(days, place, b)
  claim b - a >= practice.sites[place].visits.shortest_gap

  gaps_repeat(days, place, practice.sites[place].visits, a)
}

// A first stop never waits for another site. If it's quarantined, no clean site is seen that day.
pub proof fn first_stop_is_safe(practice: Practice, days: [Route], place: Place, day: Int) {
  require is_valid(practice, days), practice.is_first_stop(place), is_visited(days, place, day)
  claim days[day % month_days].first() == place
  claim if practice.sites[place].quarantined {
    every stop in days[day % month_days] { practice.sites[stop].quarantined }
  }
}

proof fn gaps_repeat(days: [Route], place: Place, frequency: Frequency, day: Int) {
  require has_acceptable_gaps(days, place, frequency), is_visited(days, place, day)
  claim is_next_visit_on_time(days, place, frequency, day)

  start = day - day % month_days
  prove is_next_visit_on_time(days, place, frequency, day % month_days)
  prove every later in day + 1..=day + month_days {
    is_visited(days, place, later) == is_visited(days, place, later - start)
  }
}

proof fn visits_keep_coming(
  days: [Route],
  place: Place,
  frequency: Frequency,
  visit: Int,
  today: Int,
) {
  require has_acceptable_gaps(days, place, frequency),
    is_visited(days, place, visit),
    visit <= today
  claim is_visited_within(days, place, today, frequency.longest_gap)
  decreases today - visit

  gaps_repeat(days, place, frequency, visit)
  prove every next in visit + 1..=today {
    if is_visited(days, place, next) {
      is_visited_within(days, place, today, frequency.longest_gap)
    }
  } by {
    visits_keep_coming(days, place, frequency, next, today)
  }
}

// What can be wrong with the order of a route's stops, whatever its day.
pub type OrderFault = unknown_site | several_first_stops | late_first_stop | clean_after_quarantined

pub type Breach =
  | bad_order(Day, OrderFault)
  | day_off(Day)
  | long_day(Day)
  | wrong_visit_count(Place)
  | bad_gap(Place)

// Returns a rule that the calendar breaks, or none if it's valid.
pub fn find_breach(practice: Practice, days: Calendar) -> Breach? {
  claim (result is none) == is_valid(practice, days)

  // **Overtime is never understated.** A day that's named as too long is, and no day is longer.
  claim if result is some(:long_day(day)) {
    exact_day_length(practice, days[day]) > practice.day_minutes and every route in days {
      exact_day_length(practice, route) <= exact_day_length(practice, days[day])
    }
  }

  // A day that's named for its first stops is the earliest that has more than one.
  claim if result is some(:bad_order(day, :several_first_stops)) {
    has_several_first_stops(practice, days[day])
      and every earlier in 0..day { not has_several_first_stops(practice, days[earlier]) }
  }

  for day in 0..month_days {
    if order_fault(practice, days[day]) is some(fault) { return :bad_order(day, fault) }
    if not days[day].is_empty() and not practice.works_on(day) { return :day_off(day) }
  }

  longest = longest_day(practice, days)
  if day_length(practice, days[longest]) > practice.day_minutes { return :long_day(longest) }

  for place, site in practice.sites {
    if visit_count(days, place) != site.visits.visits { return :wrong_visit_count(place) }
    if not are_gaps_acceptable(days, place, site.visits) { return :bad_gap(place) }
  }

  none
}

// Returns none if the order is safe.
pub fn order_fault(practice: Practice, route: [Place]) -> OrderFault? {
  claim (result is none) == is_safe_order(practice, route)
  claim (result is some(:several_first_stops)) == has_several_first_stops(practice, route)

  first_stops = route.count(stop => practice.sites.get(stop) is some(site) and site.first_stop)
  if first_stops > 1 { return :several_first_stops }

  var is_contaminated = false
  for at, stop in route {
    site = practice.sites.get(stop) else return :unknown_site
    if site.first_stop and at > 0 { return :late_first_stop }
    if is_contaminated and not site.quarantined { return :clean_after_quarantined }
    is_contaminated = site.quarantined
  }

  none
}

fn longest_day(practice: Practice, days: Calendar) -> Day {
  claim every route in days {
    exact_day_length(practice, route) <= exact_day_length(practice, days[result])
  }

  var longest: Day = 0
  for day in 0..month_days {
    if day_length(practice, days[day]) > day_length(practice, days[longest]) { longest = day }
  }

  longest
}

pub fn visit_count(days: Calendar, place: Place) -> Int {
  claim result == days.sum(route => route.count_of(place))

  var count = 0
  for route in days { count += route.count(stop => stop == place) }
  count
}

pub fn are_gaps_acceptable(days: Calendar, place: Place, frequency: Frequency) -> Bool {
  claim result == has_acceptable_gaps(days, place, frequency)

  for day in 0..month_days {
    if not days[day].has(place) { continue }
    gap = next_visit(days, place, day) - day
    if not frequency.shortest_gap <= gap <= frequency.longest_gap { return false }
  }

  true
}

// Counts on into the next month, where the visit on `day` itself comes around again.
fn next_visit(days: Calendar, place: Place, day: Day) -> Int {
  claim day < result <= day + month_days
  claim if is_visited(days, place, day) { is_visited(days, place, result) }
  claim every between in day + 1..result { not is_visited(days, place, between) }

  for later in day + 1..day + month_days {
    if days[later % month_days].has(place) { return later }
  }

  day + month_days
}
