// A calendar that's being changed, a whole visit pattern at a time. Its routes are quick estimates,
// until the search replaces them with the driven routes that ordering.stet describes.
import random { Rng }
import ./calendar { Calendar, Route, day_length }
import ./month { Day, month_days }
import ./patterns { Pattern }
import ./practice { Place, Practice, Site }

// The fields are compared in order, so no saving in driving makes up for a clash or for overtime.
pub data Cost {
  clashes: Int = 0,   // pairs of visits that are on one day and can't be
  overtime: Int = 0,  // in minutes
  driving: Int = 0,   // in minutes
}

pub Cost is Ordered

fn Cost.plus(self, other: Cost) -> Cost {
  Cost {
    clashes: @clashes + other.clashes,
    overtime: @overtime + other.overtime,
    driving: @driving + other.driving,
  }
}

fn overtime(practice: Practice, length: Int) -> Int { max(length - practice.day_minutes, 0) }

// Whether no order would let two sites share a day.
fn is_clash(a: Site, b: Site) -> Bool { not may_precede(a, b) and not may_precede(b, a) }

fn may_precede(earlier: Site, later: Site) -> Bool {
  not later.first_stop and (later.quarantined or not earlier.quarantined)
}

// Every clash has a first stop in it, and those are at the front of a route.
pub fn clashes(practice: Practice, route: Route) -> Int {
  var count = 0
  for at, stop in route[..first_stop_count(practice, route)] {
    count += clashes_with(practice, route[at + 1..], stop)
  }

  count
}

fn clashes_with(practice: Practice, stops: [Place], place: Place) -> Int {
  stops.count(stop => is_clash(practice.sites[place], practice.sites[stop]))
}

fn first_stop_count(practice: Practice, route: Route) -> Size {
  route.find_where(stop => not practice.sites[stop].first_stop) else route.size
}

pub type Draft { pub readonly days: Calendar }

pub fn Draft.new(take days: Calendar) -> Draft { Draft { days } }

pub fn Draft.cost(self, practice: Practice) -> Cost {
  Cost {
    clashes: @days.sum(route => clashes(practice, route)),
    overtime: @days.sum(route => overtime(practice, day_length(practice, route))),
    driving: calendar.driving(practice, @days),
  }
}

// A day is listed once for each visit on it.
pub fn Draft.pattern_of(self, place: Place) -> Pattern {
  var pattern = Pattern()
  for day in 0..month_days {
    for stop in @days[day] {
      if stop == place { pattern.push(day) }
    }
  }

  pattern
}

pub fn Draft.set_route(edit self, day: Day, take route: Route) { @days[day] = route }

// Takes all of a site's visits off the calendar.
pub fn Draft.remove(edit self, place: Place) {
  for day in 0..month_days { @days[day].retain(stop => stop != place) }
}

// Gives a site the pattern with the best rank. A tie is settled by chance.
pub fn Draft.add(
  edit self,
  practice: Practice,
  place: Place,
  choices: [Pattern],
  edit rng: Rng,
  favorite: [Day] = [],
) {
  require not choices.is_empty()

  detours = @days.map(route => shortest_detour(practice, route, place))
  best = best_choices(choices, detours, favorite)
  for day in choices[best[rng.below(best.size)]] { @days[day].insert(detours[day].position, place) }
}

// How well a pattern suits a site. The fields are compared in order, and less is better.
data Rank { cost: Cost, is_not_favorite: Bool, changes_weekday: Bool }

Rank is Ordered

fn Rank.new(pattern: [Day], cost: Cost, favorite: [Day]) -> Rank {
  Rank {
    cost,
    is_not_favorite: pattern != favorite,
    changes_weekday: pattern.any(day => day % 7 != pattern[0] % 7),
  }
}

// Returns the positions of the choices that tie for the best rank.
fn best_choices(choices: [Pattern], detours: [Detour], favorite: [Day]) -> List<Size> {
  var least = Rank(choices[0], added_cost(detours, choices[0]), favorite), best = List<Size>()
  for at, pattern in choices {
    // Most patterns lose on their cost alone, which is quicker than working out their rank.
    cost = added_cost(detours, pattern)
    if cost > least.cost { continue }

    rank = Rank(pattern, cost, favorite)
    if rank < least {
      least = rank
      best.clear()
    }

    if rank == least { best.push(at) }
  }

  best
}

fn added_cost(detours: [Detour], pattern: [Day]) -> Cost {
  var cost = Cost {}
  for day in pattern { cost = cost.plus(detours[day].cost) }
  cost
}

// Gives a site this pattern in place of the one that it has, whatever that costs.
pub fn Draft.move(edit self, practice: Practice, place: Place, pattern: [Day]) {
  for day in 0..month_days {
    if not pattern.has(day) {
      @days[day].retain(stop => stop != place)
    } else if not @days[day].has(place) {
      @days[day].insert(shortest_detour(practice, @days[day], place).position, place)
    }
  }
}

// Where a site would go in a day's route, and what it would add.
data Detour { position: Size, cost: Cost }

fn shortest_detour(practice: Practice, route: Route, place: Place) -> Detour {
  site = practice.sites[place]
  (first, last) = allowed_positions(practice, route, site)

  var position = first, driving = Int.max_value()
  for at in first..=last {
    before = if at == 0 { practice.home() } else { route[at - 1] }
    after = if at == route.size { practice.home() } else { route[at] }
    added: Int =
      practice.drive(before, place) + practice.drive(place, after) - practice.drive(before, after)
    if added < driving {
      position = at
      driving = added
    }
  }

  length = day_length(practice, route)
  added_overtime = overtime(practice, length + driving + site.minutes) - overtime(practice, length)

  // Every clash has a first stop in it. So a site that isn't one need only be compared with the
  // first stops at the route's front, which saves looking at the whole day.
  rivals = if site.first_stop { route[..] } else { route[..first_stop_count(practice, route)] }
  added_clashes = clashes_with(practice, rivals, place)
  Detour { position, cost: Cost { clashes: added_clashes, overtime: added_overtime, driving } }
}

// A route has its first stops, then the other clean sites, and then the other quarantined ones.
fn allowed_positions(practice: Practice, route: Route, site: Site) -> (Size, Size) {
  clean_start = first_stop_count(practice, route)
  if site.first_stop { return (0, clean_start) }

  clean_end = clean_start + route[clean_start..].count(stop => not practice.sites[stop].quarantined)
  if site.quarantined { (clean_end, route.size) } else { (clean_start, clean_end) }
}
