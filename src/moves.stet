// Whose days may change when a calendar is kept, and the check that a new calendar goes through.
import ./calendar { Calendar, Route }
import ./month { Day, month_days }
import ./practice { Place, Practice }
import ./rules { has_acceptable_gaps, has_required_visits, is_visited }

pub const highest_limit = 1000

// How many settled sites may get different days.
pub type MoveLimit = Int where 0 <= it <= highest_limit

// A site is settled if its old days still suit it, even if one of them is now too long.
pub spec fn is_settled(practice: Practice, old_days: [Route], place: Place) -> Bool {
  site = practice.sites.get(place) else return false
  has_required_visits(old_days, place, site.visits)
    and has_acceptable_gaps(old_days, place, site.visits)
    and every day in 0..month_days {
      if is_visited(old_days, place, day) { practice.works_on(day) }
    }
}

pub spec fn has_moved(old_days: [Route], days: [Route], place: Place) -> Bool {
  any day in 0..month_days {
    is_visited(old_days, place, day) != is_visited(days, place, day)
  }
}

// The new calendar starts when the old one's four weeks end, and has a visit soon enough after one
// of the old calendar's.
pub spec fn is_seen_in_time(
  practice: Practice,
  old_days: [Route],
  days: [Route],
  place: Place,
) -> Bool {
  site = practice.sites.get(place) else return false
  any last in 0..month_days {
    is_visited(old_days, place, last) and any first in 0..month_days {
      is_visited(days, place, first) and month_days + first - last <= site.visits.longest_gap
    }
  }
}

spec fn is_settled_move(
  practice: Practice,
  old_days: [Route],
  days: [Route],
  place: Place,
) -> Bool {
  opaque
  is_settled(practice, old_days, place) and has_moved(old_days, days, place)
}

// **At most `limit` settled sites get different days, and none of them is overdue.**
pub spec fn keeps_move_limit(
  practice: Practice,
  old_days: [Route],
  days: [Route],
  limit: Int,
) -> Bool {
  range_list(0, practice.sites.size)
        .count(place => is_settled_move(practice, old_days, days, place))
      <= limit
    and every place in 0..practice.sites.size {
      if is_settled_move(practice, old_days, days, place) {
        is_seen_in_time(practice, old_days, days, place)
      }
    }
}

// No farmer is phoned for nothing. If the old calendar is valid and no moves are allowed, every
// site keeps its days.
pub proof fn nobody_is_disturbed(
  practice: Practice,
  old_days: [Route],
  days: [Route],
  place: Place,
) {
  require rules.is_valid(practice, old_days), keeps_move_limit(practice, old_days, days, 0)
  require place < practice.sites.size
  claim not has_moved(old_days, days, place)

  prove is_settled(practice, old_days, place)
  prove range_list(0, practice.sites.size)[place] == place
}

pub fn is_within_limit(practice: Practice, old_days: Calendar, days: Calendar, limit: Int) -> Bool {
  claim result == keeps_move_limit(practice, old_days, days, limit)

  var moves = 0
  for place in 0..practice.sites.size {
    if not (suits_site(practice, old_days, place) and days_differ(old_days, days, place)) {
      continue
    }

    if not is_on_time(practice, old_days, days, place) { return false }
    moves += 1
  }

  moves <= limit
}

pub fn settled_count(practice: Practice, old_days: Calendar) -> Int {
  claim result
    == range_list(0, practice.sites.size).count(place => is_settled(practice, old_days, place))

  var count = 0
  for place in 0..practice.sites.size {
    if suits_site(practice, old_days, place) { count += 1 }
  }

  count
}

fn suits_site(practice: Practice, days: Calendar, place: Place) -> Bool {
  claim result == is_settled(practice, days, place)

  frequency = practice.sites[place].visits
  rules.visit_count(days, place) == frequency.visits
    and rules.are_gaps_acceptable(days, place, frequency)
    and visit_days(days, place).all(day => practice.works_on(day))
}

pub fn days_differ(old_days: Calendar, days: Calendar, place: Place) -> Bool {
  claim result == has_moved(old_days, days, place)

  for day in 0..month_days {
    if old_days[day].has(place) != days[day].has(place) { return true }
  }

  false
}

pub fn is_on_time(practice: Practice, old_days: Calendar, days: Calendar, place: Place) -> Bool {
  claim result == is_seen_in_time(practice, old_days, days, place)

  old_visits = visit_days(old_days, place)
  new_visits = visit_days(days, place)
  prove if old_visits.max() is some(last) { is_visited(old_days, place, last) }
  prove if new_visits.min() is some(first) { is_visited(days, place, first) }
  wait(old_visits, new_visits) is some(days_waited)
    and days_waited <= practice.sites[place].visits.longest_gap
}

// The days from the last old visit to the first new one, if there are both.
pub fn wait(old_visits: [Day], new_visits: [Day]) -> Int? {
  month_days + (try new_visits.min()) - (try old_visits.max())
}

// In calendar order.
pub fn visit_days(days: Calendar, place: Place) -> List<Day> {
  claim every day in 0..month_days { result.has(day) == is_visited(days, place, day) }
  claim result.is_sorted()

  var visits = List<Day>()
  for day in 0..month_days {
    invariant visits.is_sorted() and every visit in visits { visit < day }

    if days[day].has(place) { visits.push(day) }
  }

  visits
}
