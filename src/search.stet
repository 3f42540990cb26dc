// Looks for a calendar with less driving. Each round takes a few sites off the calendar, and gives
// each the pattern that now suits it best. Moving one site at a time wouldn't do, since a distant
// trip is only saved when all the neighbors leave it together.
import random { Rng }
import ./calendar { Calendar, Route, day_length }
import ./draft { Cost, Draft, clashes }
import ./kept { Keep }
import ./month { Frequency, month_days }
import ./moves { MoveLimit }
import ./old_planner
import ./ordering
import ./patterns { Pattern }
import ./practice { Place, Practice }

// The search counts its work instead of watching the clock, so a file always gives the same
// calendar. A unit is about one drive that the old planner looks at.
pub const usual_effort = 20_000_000
const effort_per_round = 300

const most_neighbors_moved = 12

// How often a round takes each of its options, where it has them.
const add_clash_chance = 0.05
const ignore_estimates_chance = 0.05
const one_day_chance = 0.5         // to pick neighbors that share a day,
const bad_day_chance = 0.5         // and for that day to be one that breaks a rule
const clashing_day_chance = 0.2    // to pick all the sites of a day with a clash, and of another
const two_days_chance = 0.2        // to pick all the sites of any two days
const frequent_first_chance = 0.5  // to place first stops and frequent visits before the rest

// A part of the search. Both are percentages: of the whole effort, and of an average trip, which is
// how much driving a round may add at first.
data Stage { share: Int, boldness: Int }

data Tactics {
  stages: List<Stage>,
  picks_from_one_day: Bool,  // whether some rounds move only neighbors that share a day
  doubts_estimates: Bool,    // whether some rounds don't go by the draft's estimates
}

// With a first stop the estimates can be far out, since the old planner doesn't know that it goes
// in front.
fn fresh_tactics(practice: Practice) -> Tactics {
  Tactics {
    stages: [Stage { share: 100, boldness: 100 }],
    picks_from_one_day: false,
    doubts_estimates: practice.sites.any(site => site.first_stop),
  }
}

// A kept calendar is often nearly right, and a bold search soon strays too far to find the few
// moves that it needs. So a careful stage comes first, and another polishes the best calendar at
// the end. The rest of the effort is left for putting back needless moves.
const kept_tactics = Tactics {
  stages: [
    Stage { share: 25, boldness: 10 },
    Stage { share: 40, boldness: 100 },
    Stage { share: 20, boldness: 10 },
  ],
  picks_from_one_day: true,
  doubts_estimates: true,  // When few sites may move, the same estimates keep coming up.
}

type Search {
  practice: read Practice,
  keep: Keep?,
  tactics: Tactics,
  settled_days: Map<Place, Pattern>,  // each settled site's days in the kept calendar
  move_limit: MoveLimit,              // how many of those may get different days
  choices: List<List<Pattern>>,       // for each site
  // for each site that may move, the nearest ones that may, starting with itself
  neighborhoods: List<List<Place>>,
  // the planned routes so far, by their sorted stops
  planned_routes: Map<List<Place>, Route> = Map(),
  rng: Rng = random.new(1),
  // since the last stage ended, so the first stage also pays for mending the old calendar
  effort_spent: Int = 0,
}

// A calendar that the search has reached, with each day's driven route.
data Candidate { draft: Draft, cost: Cost, settled_moves: Int }

fn Candidate.is_better_than(self, other: Candidate) -> Bool {
  (@cost, @settled_moves) < (other.cost, other.settled_moves)
}

// Returns the best calendar that it finds, starting from the old one. Every site gets an acceptable
// pattern, and every day its driven route, but some days may still be too long or have a clash.
// With a kept calendar, its limit on moves holds, and no settled site is made overdue.
pub fn improve(
  practice: Practice,
  old_days: Calendar,
  effort: Int,
  keep: Keep? = none,
) -> Calendar {
  var search = Search(practice, keep)
  var best = search.with_acceptable_patterns(Draft(old_days))
  if search.neighborhoods.is_empty() { return best.days }

  for stage in copy search.tactics.stages { best = search.run_stage(stage, best, effort) }
  search.without_needless_moves(best).days
}

fn Search.new(practice: Practice, keep: Keep?) -> Search {
  acceptable = Frequency.all.map(frequency => patterns.acceptable(practice, frequency))
  var choices = practice.sites.map(site => acceptable[Int(site.visits)])

  // Only here does the search ask whether a calendar is kept. If none is, no site is settled, so
  // every site may move and the limit holds none back.
  (tactics, settled_days, move_limit) = match keep {
    none => (fresh_tactics(practice), Map<Place, Pattern>(), MoveLimit(0))
    some(given) => (kept_tactics, settled_patterns(given, choices), given.move_limit)
  }

  for place, old_pattern in settled_days {
    longest_gap = practice.sites[place].visits.longest_gap
    choices[place].retain(pattern => {
      moves.wait(old_pattern, pattern) is some(wait) and wait <= longest_gap
    })
  }

  movable = all_sites(practice).filter(place => move_limit > 0 or not settled_days.has(place))
  neighborhoods = movable.map(place => neighborhood(practice, movable, place))
  Search { practice, keep, tactics, settled_days, move_limit, choices, neighborhoods }
}

// The sites whose kept days are still among their choices, with those days.
fn settled_patterns(keep: Keep, choices: [List<Pattern>]) -> Map<Place, Pattern> {
  kept_draft = Draft(keep.calendar.days)
  var settled = Map<Place, Pattern>()
  for place, acceptable in choices {
    pattern = kept_draft.pattern_of(place)
    if acceptable.has(pattern) { settled[place] = pattern }
  }

  settled
}

fn all_sites(practice: Practice) -> List<Place> { List.filled_by(practice.sites.size, at => at) }

fn neighborhood(practice: Practice, places: [Place], center: Place) -> List<Place> {
  by_distance = places.sorted_by(place => (place != center, practice.drive(center, place)))
  copy by_distance.first_items(most_neighbors_moved)
}

fn Search.with_acceptable_patterns(edit self, old_draft: Draft) -> Draft {
  misfits =
    all_sites(@practice).filter(place => not @choices[place].has(old_draft.pattern_of(place)))

  var draft = old_draft
  @move_sites(edit draft, misfits)
  @order_changed_days(edit draft, old_draft)
  draft
}

// Runs rounds until the stage's share of the effort is spent, and returns the best calendar seen.
fn Search.run_stage(edit self, stage: Stage, take start: Draft, whole_effort: Int) -> Draft {
  effort = whole_effort * stage.share / 100
  first_allowance = average_trip(@practice) * stage.boldness / 100
  var current = @candidate(start, start.cost(@practice))
  var best = current
  while @effort_spent < effort {
    most_added = first_allowance * (effort - @effort_spent) / effort
    limit = @cost_limit(current.cost, best.cost, most_added)
    current = @run_round(current.draft, limit) else continue
    if current.is_better_than(best) { best = current }
  }

  @effort_spent = 0
  best.draft
}

fn average_trip(practice: Practice) -> Int {
  round_trips = all_sites(practice).sum(place => 2 * Int(practice.drive(practice.home(), place)))
  round_trips / practice.sites.size
}

fn Search.candidate(self, take draft: Draft, cost: Cost) -> Candidate {
  settled_moves = @moved_settled_sites(draft).size
  Candidate { draft, cost, settled_moves }
}

// The most that a round's calendar may cost. To get out of a dead end, it may add some driving. It
// may add overtime too, or now and then a clash, until a calendar is found that has none.
fn Search.cost_limit(edit self, current: Cost, best: Cost, most_added: Int) -> Cost {
  allowance = @rng.between(0, most_added)
  may_add_clash = best.clashes > 0 and @rng.chance(add_clash_chance)
  Cost {
    clashes: if may_add_clash { best.clashes + 1 } else { current.clashes },
    overtime: if best.overtime == 0 { 0 } else { current.overtime + allowance },
    driving: current.driving + allowance,
  }
}

// Moves a few sites. Returns none if the calendar would then cost more than the limit.
fn Search.run_round(edit self, current: Draft, limit: Cost) -> Candidate? {
  @effort_spent += effort_per_round
  var draft = copy current
  picked = @pick_within_limit(edit draft)
  if @tactics.doubts_estimates and not picked.is_empty() and @rng.chance(ignore_estimates_chance) {
    @move_by_chance(edit draft, picked[0])
    @move_sites(edit draft, picked[1..])
  } else {
    // Finding the driven routes is slow, so it's only done if the estimates are within the limit.
    @move_sites(edit draft, picked)
    if draft.cost(@practice) > limit { return none }
  }

  @order_changed_days(edit draft, current)
  cost = draft.cost(@practice)
  if cost > limit { none } else { @candidate(draft, cost) }
}

// Picks a site and its neighbors, or now and then the sites of two days.
fn Search.pick_sites(edit self, draft: Draft) -> List<Place> {
  // A quarantined first stop may need a whole day cleared, which would take many small rounds.
  // That's its own day, or another if it shares that with a second one.
  clashing_days = draft.days.filter(route => clashes(@practice, route) > 0)
  if @rng.choice(clashing_days) is some(route) and @rng.chance(clashing_day_chance) {
    return Set.of(route + draft.days[@rng.below(month_days)]).keys()
  }

  if @rng.chance(two_days_chance) {
    busy_days = draft.days.filter(route => not route.is_empty())
    return Set.of(@rng.sample(busy_days, min(2, busy_days.size)).join([])).keys()
  }

  neighbors = @neighborhoods[@rng.below(@neighborhoods.size)]
  copy neighbors[..@rng.between(1, neighbors.size)]
}

// Picks neighbors that share a day, since a few moves can only save a trip if they all leave it. A
// day that's too long or has a clash is picked more often, as moves from the others can't mend it.
fn Search.pick_from_one_day(edit self, draft: Draft) -> List<Place> {
  bad_days = draft.days.filter(route => {
    day_length(@practice, route) > @practice.day_minutes or clashes(@practice, route) > 0
  })

  route = if @rng.chance(bad_day_chance) and @rng.choice(bad_days) is some(bad_day) {
    bad_day
  } else {
    movable = @neighborhoods[@rng.below(@neighborhoods.size)][0]
    day = @rng.choice(draft.pattern_of(movable)) else panic("every site has a visit")
    draft.days[day]
  }

  neighbors = neighborhood(@practice, route, route[@rng.below(route.size)])
  copy neighbors[..@rng.between(1, neighbors.size)]
}

// Picks sites that can all move without passing the limit. It may put others back to make room.
fn Search.pick_within_limit(edit self, edit draft: Draft) -> List<Place> {
  is_from_one_day = @tactics.picks_from_one_day and @rng.chance(one_day_chance)
  var picked = if is_from_one_day { @pick_from_one_day(draft) } else { @pick_sites(draft) }
  moved = @moved_settled_sites(draft)
  unmoved = picked.filter(place => @settled_days.has(place) and not moved.has(place))
  excess = moved.size + unmoved.size - @move_limit
  if excess <= 0 { return picked }

  others = moved.filter(place => not picked.has(place))
  returning = @rng.sample(others, @rng.between(0, min(excess, others.size)))
  for place in returning { draft.move(@practice, place, @settled_days[place]) }

  staying = unmoved.last_items(excess - returning.size)
  picked.retain(place => not staying.has(place))
  picked
}

// The settled sites that aren't on their old days.
fn Search.moved_settled_sites(self, draft: Draft) -> List<Place> {
  @settled_days.keys()
    .filter(place => @settled_days[place].any(day => not draft.days[day].has(place)))
}

// Puts back each settled site that saves nothing by moving. That may make another's move needless.
fn Search.without_needless_moves(edit self, start: Draft) -> Draft {
  var best = start
  loop {
    moved = @moved_settled_sites(best)
    for place in moved {
      var draft = best
      draft.move(@practice, place, @settled_days[place])
      @order_changed_days(edit draft, best)
      if draft.cost(@practice) <= best.cost(@practice) { best = draft }
    }

    if @moved_settled_sites(best) == moved { return best }
  }
}

fn Search.move_by_chance(edit self, edit draft: Draft, place: Place) {
  pattern = @rng.choice(@choices[place]) else panic("every site has a pattern")
  draft.move(@practice, place, pattern)
}

// Gives each site the pattern that the estimates favor.
fn Search.move_sites(edit self, edit draft: Draft, take places: List<Place>) {
  for place in places { draft.remove(place) }

  // It often helps if the frequent visits go first, so that the rarer ones can join their trips.
  // First stops go ahead of those, while there are still days that suit them.
  @rng.shuffle(edit places)
  if @rng.chance(frequent_first_chance) {
    places.sort_by(place => {
      site = @practice.sites[place]
      (not site.first_stop, -site.visits.visits)
    })
  }

  for place in places {
    draft.add(
      @practice,
      place,
      @choices[place],
      edit @rng,
      favorite: @settled_days.get(place) else [],
    )
  }
}

// Replaces the estimate of each day that changed with its driven route.
fn Search.order_changed_days(edit self, edit draft: Draft, before: Draft) {
  for day in 0..month_days {
    if draft.days[day] == before.days[day] { continue }
    planned = @cached_planned_route(draft.days[day])
    draft.set_route(day, ordering.choose_route(@practice, @keep, day, planned))
  }
}

fn Search.cached_planned_route(edit self, stops: [Place]) -> Route {
  sorted = stops.sorted()
  if @planned_routes.get(sorted) is some(route) { return route }

  @effort_spent += stops.size * stops.size
  route = old_planner.planned_route(@practice, sorted)
  @planned_routes[sorted] = route
  route
}
