// Writes a plan as text, or says why there's none.
import printf
import unicode
import ./calendar { Calendar, Route, day_length, driving, route_driving }
import ./month { Day, month_days, weekday }
import ./plan { Plan }
import ./practice { Practice }
import ./rules { Breach }

fn hours(minutes: Int) -> Text { "{minutes / 60}h {(minutes % 60).zero_pad(2)}m" }

pub fn day_name(day: Day) -> Text { "Week {day / 7 + 1} {weekday(day).title}" }

fn stop_names(practice: Practice, route: Route) -> Text {
  names = route.map(stop => {
    site = practice.sites[stop]
    if site.quarantined { "{site.name} [Q]" } else { site.name }
  })

  names.join(" > ")
}

// Has a line for each day that has visits.
fn calendar_table(practice: Practice, days: Calendar) -> Text {
  var rows: List<List<Text>> = [
    ["Day", "Driving", "Length", "Visits in order ([Q] is quarantined)"],
  ]
  for day in 0..month_days {
    route = days[day]
    if route.is_empty() { continue }
    rows.push([
      day_name(day),
      hours(route_driving(practice, route)),
      hours(day_length(practice, route)),
      stop_names(practice, route),
    ])
  }

  unicode.format_table(rows, [:left, :right, :right])
}

fn total_row(title: Str, practice: Practice, days: Calendar) -> List<Text> {
  days_out = days.count(route => not route.is_empty())
  [title, hours(driving(practice, days)), "on {days_out.with_noun("day", "days")}"]
}

fn difference_row(old_minutes: Int, new_minutes: Int) -> List<Text> {
  saved = old_minutes - new_minutes
  if saved < 0 { return ["Added", hours(-saved)] }
  if saved == 0 { return ["Saved", hours(0)] }
  ["Saved", hours(saved), "({saved * 100 / old_minutes}%)"]
}

fn comparison(plan: Plan) -> Text {
  practice = plan.practice
  totals = [
    total_row("Old driving", practice, plan.old_days),
    total_row("New driving", practice, plan.days),
    difference_row(driving(practice, plan.old_days), driving(practice, plan.days)),
  ]

  remark = if rules.find_breach(practice, plan.old_days) is some(breach) {
    "The old calendar isn't valid: {breach_text(practice, plan.old_days, breach)}.\n"
  } else if plan.days == plan.old_days {
    "No better calendar was found, so this is the old one.\n"
  } else {
    ""
  }

  unicode.format_table(totals, [:left, :right]) + remark
}

pub fn plan_text(plan: Plan) -> Text {
  "{calendar_table(plan.practice, plan.days)}\n{comparison(plan)}"
}

pub fn breach_text(practice: Practice, days: Calendar, breach: Breach) -> Text {
  text = match breach {
    :unknown_site(day) => "{day_name(day)} has a site that doesn't exist"
    :clean_after_quarantined(day) => "{day_name(day)} has a clean site after a quarantined one"
    :day_off(day) => "{day_name(day)} is a day off"
    :long_day(day) => {
      excess = hours(day_length(practice, days[day]) - practice.day_minutes)
      "{day_name(day)} is {excess} too long, with {stop_names(practice, days[day])}"
    }
    :wrong_visit_count(place) => "{practice.sites[place].name} has the wrong number of visits"
    :bad_gap(place) => "{practice.sites[place].name} has visits too close or too far apart"
  }

  printf.replace_control_chars(text)
}
