// Writes a plan as text, or says why there's none.
import printf
import unicode
import ./calendar {
  Calendar, Route, day_length, driving, exact_day_length, exact_driving, exact_route_driving,
  route_driving,
}
import ./kept { Keep }
import ./month { Day, month_days, weekday }
import ./moves { has_moved, visit_days }
import ./plan { NoValidCalendar, Plan }
import ./practice { Place, Practice }
import ./rules { Breach, OrderFault, is_valid }

// What the vet should read. These are written apart from the code below, which is proved to match.
spec fn spelled_time(minutes: Int) -> [u8] {
  "{minutes / 60}h {minutes % 60 / 10}{minutes % 10}m".bytes
}

spec fn spelled_day(day: Int) -> [u8] {
  name = match day % 7 {
    0 => "Mon"
    1 => "Tue"
    2 => "Wed"
    3 => "Thu"
    4 => "Fri"
    5 => "Sat"
    else => "Sun"
  }

  "Week {day / 7 + 1} {name}".bytes
}

spec fn spelled_stop(practice: Practice, stop: Place) -> [u8] {
  site = practice.sites.get(stop) else return []
  site.name.bytes + if site.quarantined { " [Q]".bytes } else { [] }
}

spec fn spelled_route(practice: Practice, route: [Place]) -> [u8] {
  last = route.last() else return []
  if route.size == 1 { return spelled_stop(practice, last) }
  spelled_route(practice, route[..route.size - 1]) + " > ".bytes + spelled_stop(practice, last)
}

spec fn shows_day(row: [Text], practice: Practice, day: Int, route: [Place]) -> Bool {
  opaque
  row.size == 4
    and row[0].bytes == spelled_day(day)
    and row[1].bytes == spelled_time(exact_route_driving(practice, route))
    and row[2].bytes == spelled_time(exact_day_length(practice, route))
    and row[3].bytes == spelled_route(practice, route)
}

spec fn days_with_visits(days: [Route], end: Int) -> [Int] {
  range_list(0, end).filter(day => day < days.size and not days[day].is_empty())
}

// **Below the heading, each day with visits has a row,** in order, and there are no other rows.
spec fn shows_calendar(rows: [List<Text>], practice: Practice, days: [Route]) -> Bool {
  rows.size == 1 + days_with_visits(days, days.size).size
    and every at, day in days_with_visits(days, days.size) {
      shows_day(rows[1 + at], practice, day, days[day])
    }
}

spec fn shows_total(row: [Text], title: Str, practice: Practice, days: [Route]) -> Bool {
  row.size == 3 and row[0] == title and row[1].bytes == spelled_time(exact_driving(practice, days))
}

spec fn shows_difference(row: [Text], old_minutes: Int, new_minutes: Int) -> Bool {
  row.size >= 2
    and row[0] == (if new_minutes > old_minutes { "Added" } else { "Saved" })
    and row[1].bytes == spelled_time(max(old_minutes - new_minutes, new_minutes - old_minutes))
}

// **The comparison has the driving of both calendars,** each under its own name.
spec fn shows_comparison(rows: [List<Text>], plan: Plan) -> Bool {
  practice = plan.practice
  rows.size == 3
    and shows_total(rows[0], "Old driving", practice, plan.old_days)
    and shows_total(rows[1], "New driving", practice, plan.days)
    and shows_difference(
      rows[2],
      exact_driving(practice, plan.old_days),
      exact_driving(practice, plan.days),
    )
}

spec fn sites_with_new_days(plan: Plan, end: Int) -> [Int] {
  range_list(0, end).filter(place => {
    0 <= place < plan.practice.sites.size and has_moved(plan.old_days, plan.days, place)
  })
}

spec fn names_site(line: Str, practice: Practice, place: Int) -> Bool {
  opaque
  site = practice.sites.get(place) else return false
  line.bytes.starts_with("Moved ".bytes + site.name.bytes + " from ".bytes)
    or line.bytes.starts_with("New ".bytes + site.name.bytes + " on ".bytes)
}

// **The list names every site whose days changed, and no other.** The dropped names follow.
spec fn shows_changes(rows: [List<Text>], plan: Plan, dropped: [Text]) -> Bool {
  moved = sites_with_new_days(plan, plan.practice.sites.size)
  if moved.is_empty() and dropped.is_empty() {
    return rows.size == 1 and rows[0].size == 1 and rows[0][0] == "No site's days change."
  }

  rows.size == moved.size + dropped.size
    and (every row in rows { row.size == 1 })
    and (every at, place in moved { names_site(rows[at][0], plan.practice, place) })
    and every at, name in dropped {
      rows[moved.size + at][0].bytes == "Dropped ".bytes + name.bytes
    }
}

fn hours(minutes: Int) -> Text {
  claim if minutes >= 0 { result.bytes == spelled_time(minutes) }

  "{minutes / 60}h {(minutes % 60).zero_pad(2)}m"
}

fn day_name(day: Day) -> Text {
  claim result.bytes == spelled_day(day)

  "Week {day / 7 + 1} {weekday(day).title}"
}

fn stop_names(practice: Practice, route: Route) -> Text {
  claim result.bytes == spelled_route(practice, route)

  names = route.map(stop => {
    site = practice.sites[stop]
    if site.quarantined { "{site.name} [Q]" } else { site.name }
  })

  names.join(" > ")
}

fn day_row(practice: Practice, day: Day, route: Route) -> List<Text> {
  claim shows_day(result, practice, day, route)

  [
    day_name(day),
    hours(route_driving(practice, route)),
    hours(day_length(practice, route)),
    stop_names(practice, route),
  ]
}

fn calendar_rows(practice: Practice, days: Calendar) -> List<List<Text>> {
  claim shows_calendar(result, practice, days)

  var rows: List<List<Text>> = [
    ["Day", "Driving", "Length", "Visits in order ([Q] is quarantined)"],
  ]
  for day in 0..month_days {
    invariant rows.size == 1 + days_with_visits(days, day).size
    invariant every at, shown in days_with_visits(days, day) {
      shows_day(rows[1 + at], practice, shown, days[shown])
    }

    if not days[day].is_empty() { rows.push(day_row(practice, day, days[day])) }
  }

  rows
}

fn calendar_table(practice: Practice, days: Calendar) -> Text {
  claim any unicode.format_table(rows, _) returned table {
    result == table and shows_calendar(rows, practice, days)
  }

  unicode.format_table(calendar_rows(practice, days), [:left, :right, :right])
}

fn total_row(title: Str, practice: Practice, days: Calendar) -> List<Text> {
  claim shows_total(result, title, practice, days)

  days_out = days.count(route => not route.is_empty())
  [title, hours(driving(practice, days)), "on {days_out.with_noun("day", "days")}"]
}

fn difference_row(old_minutes: Int, new_minutes: Int) -> List<Text> {
  claim shows_difference(result, old_minutes, new_minutes)

  saved = old_minutes - new_minutes
  if saved < 0 { return ["Added", hours(-saved)] }
  if saved == 0 { return ["Saved", hours(0)] }
  ["Saved", hours(saved), "({saved * 100 / old_minutes}%)"]
}

fn comparison_rows(plan: Plan) -> List<List<Text>> {
  claim shows_comparison(result, plan)

  practice = plan.practice
  [
    total_row("Old driving", practice, plan.old_days),
    total_row("New driving", practice, plan.days),
    difference_row(driving(practice, plan.old_days), driving(practice, plan.days)),
  ]
}

fn remark(plan: Plan) -> Text {
  claim result.starts_with("The old calendar isn't valid")
    == not is_valid(plan.practice, plan.old_days)

  if rules.find_breach(plan.practice, plan.old_days) is some(breach) {
    "The old calendar isn't valid: {breach_text(plan.practice, plan.old_days, breach)}.\n"
  } else if plan.days == plan.old_days {
    "No better calendar was found, so this is the old one.\n"
  } else {
    ""
  }
}

fn day_names(days: [Day]) -> Text { days.map(day => day_name(day)).join(", ") }

fn change_line(plan: Plan, place: Place) -> Text {
  claim names_site(result, plan.practice, place)

  name = plan.practice.sites[place].name
  from = visit_days(plan.old_days, place)
  to = visit_days(plan.days, place)
  if from.is_empty() { return "New {name} on {day_names(to)}" }

  wait = moves.wait(from, to) else panic("every site has a visit in a plan")
  warning = if moves.is_on_time(plan.practice, plan.old_days, plan.days, place) {
    ""
  } else {
    ", overdue"
  }

  "Moved {name} from {day_names(from)} to {day_names(to)} ({wait}-day wait{warning})"
}

fn change_rows(plan: Plan, dropped: [Text]) -> List<List<Text>> {
  claim shows_changes(result, plan, dropped)

  var rows = List<List<Text>>()
  for place in 0..plan.practice.sites.size {
    if moves.days_differ(plan.old_days, plan.days, place) { rows.push([change_line(plan, place)]) }
  }

  for name in dropped { rows.push(["Dropped {name}"]) }
  if rows.is_empty() { rows.push(["No site's days change."]) }
  rows
}

// It's a table of one column, so that a name is made safe to print just as it is in the calendar.
fn phone_list(plan: Plan) -> Text {
  claim if plan.keep is none { result == "" }
  claim if plan.keep is some(keep) {
    any unicode.format_table(rows, _) returned changes {
      shows_changes(rows, plan, keep.calendar.dropped) and result == "\n{changes}"
    }
  }

  keep = plan.keep else return ""
  "\n{unicode.format_table(change_rows(plan, keep.calendar.dropped), [])}"
}

pub fn plan_text(plan: Plan) -> Text {
  claim any unicode.format_table(day_rows, _) returned days {
    shows_calendar(day_rows, plan.practice, plan.days)
      and any unicode.format_table(total_rows, _) returned totals {
        shows_comparison(total_rows, plan)
          and result == "{days}\n{totals}{remark(plan)}{phone_list(plan)}"
      }
  }

  days = calendar_table(plan.practice, plan.days)
  totals = unicode.format_table(comparison_rows(plan), [:left, :right])
  "{days}\n{totals}{remark(plan)}{phone_list(plan)}"
}

table fault_text(fault: OrderFault) -> Str {
  :unknown_site            => "a site that doesn't exist"
  :several_first_stops     => "more than one first stop"
  :late_first_stop         => "a first stop after another site"
  :clean_after_quarantined => "a clean site after a quarantined one"
}

fn breach_text(practice: Practice, days: Calendar, breach: Breach) -> Text {
  text = match breach {
    :bad_order(day, fault) => "{day_name(day)} has {fault_text(fault)}"
    :day_off(day) => "{day_name(day)} is a day off"
    :long_day(day) => {
      excess = hours(day_length(practice, days[day]) - practice.day_minutes)
      "{day_name(day)} is {excess} too long, with {stop_names(practice, days[day])}"
    }
    :wrong_visit_count(place) => "{practice.sites[place].name} has the wrong number of visits"
    :bad_gap(place) => "{practice.sites[place].name} has visits too close or too far apart"
  }

  printf.replace_control_chars(text)
}

// Says why the search found no calendar. The search only knowingly makes a day too long, or gives
// a first stop company that it can't have. Any other breach is a fault, for which this returns
// none.
pub fn not_found_text(practice: Practice, best: NoValidCalendar, keep: Keep?) -> Text? {
  goal = match best.breach {
    :long_day(_) => "fits the working day"
    :bad_order(_, :several_first_stops) => "suits the first stops"
    :bad_order(day, :clean_after_quarantined) => {
      if not has_quarantined_first_stop(practice, best.days[day]) { return none }
      "suits the first stops"
    }
    else => return none
  }

  reason = breach_text(practice, best.days, best.breach)
  text = "found no calendar that {goal}. In the best one, {reason}"
  some(given) = keep else return text
  "{text}. That's with --moves {given.move_limit}, and {advice_on_moves(practice, given)}"
}

fn has_quarantined_first_stop(practice: Practice, route: Route) -> Bool {
  route.any(stop => practice.sites[stop].first_stop and practice.sites[stop].quarantined)
}

fn advice_on_moves(practice: Practice, keep: Keep) -> Str {
  settled = moves.settled_count(practice, keep.calendar.days)
  if keep.move_limit < min(settled, moves.highest_limit) { return "more may help" }
  if settled == 0 { return "more won't help" }
  "more won't help. No settled site may be made overdue, so try taking one out of the kept calendar"
}

pub fn broken_rule_text(practice: Practice, best: NoValidCalendar) -> Text {
  failed_check_text(breach_text(practice, best.days, best.breach))
}

pub fn forbidden_move_text() -> Text {
  failed_check_text("it moves too many settled sites, or makes one overdue")
}

pub fn reordered_day_text(day: Day) -> Text {
  failed_check_text("{day_name(day)} isn't in the old planner's order")
}

fn failed_check_text(reason: Str) -> Text { "the calendar failed its check: {reason}" }

pub fn planner_error_text(reason: Str) -> Text { "the old planner failed: {reason}" }
