// Looks for a calendar with less driving. Each round takes a few sites off the calendar, and gives
// each the pattern that now suits it best. Moving one site at a time wouldn't do, since a distant
// trip is only saved when all the neighbors leave it together.
import random { Rng }
import ./calendar { Calendar, Route }
import ./draft { Cost, Draft }
import ./month { Frequency, month_days }
import ./old_planner
import ./patterns { Pattern }
import ./practice { Place, Practice }

// The search counts its work instead of watching the clock, so a file always gives the same
// calendar. A unit is about one drive that the old planner looks at.
pub const usual_effort = 20_000_000
const effort_per_round = 300

const most_neighbors_moved = 12

type Search {
  practice: read Practice,
  choices: List<List<Pattern>>,  // for each site
  // for each site that may move, the nearest that may, itself first
  neighborhoods: List<List<Place>>,
  // the old planner's answers, by their sorted stops
  known_routes: Map<List<Place>, Route> = Map(),
  rng: Rng = random.new(1),
  effort_spent: Int = 0,
}

// Returns the best calendar that it finds, starting from the old one. Every site gets an acceptable
// pattern, and every day is in the old planner's order, but some days may still be too long.
// If the old calendar is kept, its settled sites stay on their days.
pub fn improve(
  practice: Practice,
  old_days: Calendar,
  effort: Int,
  is_kept: Bool = false,
) -> Calendar {
  old_draft = Draft(old_days)
  acceptable = Frequency.all.map(frequency => patterns.acceptable(practice, frequency))
  choices = all_sites(practice).map(place => {
    all_patterns = acceptable[Int(practice.sites[place].visits)]
    old_pattern = old_draft.pattern_of(place)
    if is_kept and all_patterns.has(old_pattern) { [old_pattern] } else { all_patterns }
  })

  movable = all_sites(practice)
    .filter(place => choices[place] != [old_draft.pattern_of(place)] or not is_kept)
  var search = Search {
    practice,
    choices,
    neighborhoods: movable.map(place => neighborhood(practice, movable, place)),
  }

  start = search.with_acceptable_patterns(old_draft)
  if movable.is_empty() { start.days } else { search.best_from(start, effort).days }
}

fn all_sites(practice: Practice) -> List<Place> { List.filled_by(practice.sites.size, at => at) }

fn neighborhood(practice: Practice, places: [Place], center: Place) -> List<Place> {
  by_distance = places.sorted_by(place => (place != center, practice.drive(center, place)))
  copy by_distance.first_items(most_neighbors_moved)
}

fn Search.with_acceptable_patterns(edit self, old_draft: Draft) -> Draft {
  misfits =
    all_sites(@practice).filter(place => { not @choices[place].has(old_draft.pattern_of(place)) })

  var draft = old_draft
  @move_sites(edit draft, misfits)
  @order_changed_days(edit draft, old_draft)
  draft
}

fn Search.best_from(edit self, start: Draft, effort: Int) -> Draft {
  var current = start, current_cost = start.cost(@practice)
  var best = start, best_cost = current_cost
  home = @practice.home()
  average_trip =
    all_sites(@practice).sum(place => 2 * Int(@practice.drive(home, place))) / @practice.sites.size

  while @effort_spent < effort {
    // To get out of a dead end, a round may add some driving, but less as the effort runs out. It
    // may add overtime too, until a calendar is found that has none.
    allowance = @rng.between(0, average_trip * (effort - @effort_spent) / effort)
    limit = Cost {
      overtime: if best_cost.overtime == 0 { 0 } else { current_cost.overtime + allowance },
      driving: current_cost.driving + allowance,
    }

    @effort_spent += effort_per_round

    var draft = current
    @move_sites(edit draft, @pick_sites(current))
    if draft.cost(@practice) > limit { continue }

    // The estimate only says that it's worth asking. The vet drives the old planner's order.
    @order_changed_days(edit draft, current)
    cost = draft.cost(@practice)
    if cost > limit { continue }

    current = draft
    current_cost = cost
    if cost < best_cost {
      best = current
      best_cost = cost
    }
  }

  best
}

// Picks a site and its neighbors, or now and then the sites of two days.
fn Search.pick_sites(edit self, draft: Draft) -> List<Place> {
  if @rng.chance(0.2) {
    busy_days = draft.days.filter(route => not route.is_empty())
    return Set.of(@rng.sample(busy_days, min(2, busy_days.size)).join([])).keys()
  }

  neighbors = @neighborhoods[@rng.below(@neighborhoods.size)]
  copy neighbors[..@rng.between(1, neighbors.size)]
}

fn Search.move_sites(edit self, edit draft: Draft, take places: List<Place>) {
  for place in places { draft.remove(place) }

  // It often helps if the frequent visits go first, so that the rarer ones can join their trips.
  @rng.shuffle(edit places)
  if @rng.chance(0.5) {
    places.sort_by(place => -@practice.sites[place].visits.visits)
  }

  for place in places { draft.add(@practice, place, @choices[place], edit @rng) }
}

fn Search.order_changed_days(edit self, edit draft: Draft, before: Draft) {
  for day in 0..month_days {
    if draft.days[day] != before.days[day] { draft.set_route(day, @ordered(draft.days[day])) }
  }
}

fn Search.ordered(edit self, stops: [Place]) -> Route {
  sorted = stops.sorted()
  if @known_routes.get(sorted) is some(route) { return route }

  @effort_spent += stops.size * stops.size
  route = old_planner.order_day(@practice, sorted)
  @known_routes[sorted] = route
  route
}
