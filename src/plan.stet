// The calendar that the vet is given. Nothing is proved about the search or the Python, so their
// calendars are checked here, and the claims say that no Plan can skip the check.
import ./calendar { Calendar, driving, exact_driving }
import ./month { Day }
import ./old_planner { is_in_old_order, is_old_calendar }
import ./practice { Practice }
import ./rules { Breach, find_breach, is_valid }
import ./search

pub type Plan {
  pub readonly practice: Practice,
  pub readonly days: Calendar,
  pub readonly old_days: Calendar,
}
  claim is_valid(@practice, @days)

  // **Driving never increases** over a valid old calendar.
  claim if is_valid(@practice, @old_days) {
    exact_driving(@practice, @days) <= exact_driving(@practice, @old_days)
  }

// The search's best calendar, and a rule that it breaks.
pub data NoValidCalendar { days: Calendar, breach: Breach }

// A day of the chosen calendar that isn't in the old planner's order.
pub data ReorderedDay { day: Day }

pub fn Plan.new(practice: Practice, effort: Int) -> Plan {
  claim if succeeds { identical(result.practice, practice) }
  claim if succeeds { is_old_calendar(practice, result.old_days) }

  // **The daily ordering is kept.**
  claim if succeeds {
    every route in result.days { is_in_old_order(practice, route) }
  }

  old_days = old_planner.old_calendar(practice)
  plan = Plan.choose(practice, old_days, search.improve(practice, old_days, effort))
  if old_planner.find_reordered_day(practice, plan.days) is some(day) { fail ReorderedDay { day } }
  plan
}

// A tie goes to the old calendar, so that nobody's days change for nothing.
fn Plan.choose(practice: Practice, old_days: Calendar, proposal: Calendar) -> Plan {
  claim succeeds == (is_valid(practice, old_days) or is_valid(practice, proposal))
  claim if succeeds {
    identical(result.practice, practice) and result.old_days == old_days
  }

  claim if succeeds { result.days == old_days or result.days == proposal }
  claim if succeeds and is_valid(practice, proposal) {
    exact_driving(practice, result.days) <= exact_driving(practice, proposal)
  }

  breach = find_breach(practice, proposal)
  keeps_old = find_breach(practice, old_days) is none
    and (breach is not none or driving(practice, old_days) <= driving(practice, proposal))
  if keeps_old { return Plan { practice, days: old_days, old_days } }

  if breach is some(broken) { fail NoValidCalendar { days: proposal, breach: broken } }
  Plan { practice, days: proposal, old_days }
}
