// Writes a calendar as text.
import unicode
import ./calendar { Calendar, Route, day_length, route_driving }
import ./month { Day, month_days, weekday }
import ./practice { Practice }

fn hours(minutes: Int) -> Text { "{minutes / 60}h {(minutes % 60).zero_pad(2)}m" }

fn day_name(day: Day) -> Text { "Week {day / 7 + 1} {weekday(day).title}" }

fn stop_names(practice: Practice, route: Route) -> Text {
  names = route.map(stop => {
    site = practice.sites[stop]
    if site.quarantined { "{site.name} [Q]" } else { site.name }
  })

  names.join(" > ")
}

// Has a line for each day that has visits.
pub fn calendar_table(practice: Practice, days: Calendar) -> Text {
  var rows: List<List<Text>> = [
    ["Day", "Driving", "Length", "Visits in order ([Q] is quarantined)"],
  ]
  for day in 0..month_days {
    route = days[day]
    if route.is_empty() { continue }
    rows.push([
      day_name(day),
      hours(route_driving(practice, route)),
      hours(day_length(practice, route)),
      stop_names(practice, route),
    ])
  }

  unicode.format_table(rows, [:left, :right, :right])
}
