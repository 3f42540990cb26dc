// The calendar that the vet is given. Nothing is proved about the search or the Python, so their
// calendars are checked here, and the claims say that no Plan can skip the check.
import ./calendar { Calendar, driving, exact_driving }
import ./kept { Keep }
import ./month { Day }
import ./moves { keeps_move_limit }
import ./old_planner { is_planned_route, is_old_calendar }
import ./ordering { is_no_longer_than_kept, has_driven_routes }
import ./practice { Practice }
import ./rules { Breach, find_breach, is_valid }
import ./search

pub type Plan {
  pub readonly practice: Practice,
  pub readonly days: Calendar,
  pub readonly old_days: Calendar,
  pub readonly keep: Keep?,
}
  claim is_valid(@practice, @days)

  // **Driving never increases** over a valid old calendar.
  claim if is_valid(@practice, @old_days) {
    exact_driving(@practice, @days) <= exact_driving(@practice, @old_days)
  }

  // **Few settled sites move, and none is made overdue.**
  claim if @keep is some(keep) {
    keeps_move_limit(@practice, @old_days, @days, keep.move_limit)
  }

// The search's best calendar, and a rule that it breaks.
pub data NoValidCalendar { days: Calendar, breach: Breach }

// A day of the chosen calendar whose route is neither the planned one nor a better kept row.
pub data ReorderedDay { day: Day }

// The search moved too many settled sites, or made one overdue.
pub data ForbiddenMove {}

pub fn Plan.new(practice: Practice, effort: Int, keep: Keep? = none) -> Plan {
  claim if succeeds { identical(result.practice, practice) and result.keep == keep }
  claim if succeeds and keep is none { is_old_calendar(practice, result.old_days) }
  claim if succeeds and keep is some(given) {
    every day, route in result.old_days { is_permutation(route, given.calendar.days[day]) }
  }

  // **The daily ordering is kept,** except where a kept row is better.
  claim if succeeds and keep is none {
    every route in result.days { is_planned_route(practice, route) }
  }

  claim if succeeds and keep is not none {
    has_driven_routes(practice, keep, result.old_days)
      and has_driven_routes(practice, keep, result.days)
  }

  claim if succeeds and keep is some(given) {
    is_no_longer_than_kept(practice, given, result.old_days)
      and is_no_longer_than_kept(practice, given, result.days)
  }

  old_days = match keep {
    none => old_planner.old_calendar(practice)
    some(given) => ordering.order_rows(practice, given)
  }

  proposal = search.improve(practice, old_days, effort, keep)
  plan = Plan.choose(practice, old_days, proposal, keep)
  if ordering.find_reordered_day(practice, keep, plan.days) is some(day) {
    fail ReorderedDay { day }
  }

  plan
}

// A tie goes to the old calendar, so that nobody's days change for nothing.
fn Plan.choose(
  practice: Practice,
  old_days: Calendar,
  proposal: Calendar,
  keep: Keep? = none,
) -> Plan {
  claim succeeds
    == ((is_valid(practice, old_days) or is_valid(practice, proposal))
      and if keep is some(given) {
        keeps_move_limit(practice, old_days, proposal, given.move_limit)
      })

  claim if succeeds {
    identical(result.practice, practice) and result.old_days == old_days and result.keep == keep
  }

  claim if succeeds { result.days == old_days or result.days == proposal }
  claim if succeeds and is_valid(practice, proposal) {
    exact_driving(practice, result.days) <= exact_driving(practice, proposal)
  }

  if keep is some(given)
      and not moves.is_within_limit(practice, old_days, proposal, given.move_limit) {
    fail ForbiddenMove {}
  }

  breach = find_breach(practice, proposal)
  keeps_old = find_breach(practice, old_days) is none
    and (breach is not none or driving(practice, old_days) <= driving(practice, proposal))
  if keeps_old { return Plan { practice, days: old_days, old_days, keep } }

  if breach is some(broken) { fail NoValidCalendar { days: proposal, breach: broken } }
  Plan { practice, days: proposal, old_days, keep }
}
