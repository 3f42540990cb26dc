// Builds small practices and calendars for the tests.
import ./calendar { Calendar, Route, route_driving }
import ./kept { Keep, KeptCalendar }
import ./month { Day, Frequency, Weekday }
import ./moves { MoveLimit }
import ./old_planner
import ./practice { Description, Minutes, Place, Practice, Site, Workdays }
import ./roads { Point }

// A point that's this many minutes east and north of home. It's a hair closer, since drives are
// rounded up.
fn point(east: Int, north: Int) -> Point {
  degrees_a_minute = 1.0 / 111.2
  Point { lat: F64(north) * degrees_a_minute, lon: F64(east) * degrees_a_minute }
}

// A site whose visits take 30 minutes.
pub fn site(visits: Frequency, east: Int, north: Int = 0, quarantined: Bool = false) -> Site {
  Site { name: "Pond", at: point(east, north), visits, minutes: 30, quarantined }
}

pub fn first_stop(site: Site) -> Site { Site { ..site, first_stop: true } }

// Numbers the sites' names, as in "Pond 0".
pub fn practice_of(
  sites: [Site],
  day_minutes: Minutes = 480,
  workdays: [Weekday] = [:mon, :tue, :wed, :thu, :fri],
) -> Practice {
  Practice(Description {
    home: point(0, 0),
    speed_kmh: 60,
    day_minutes,
    workdays: copy workdays,
    sites: List.filled_by(sites.size, at => Site { ..sites[at], name: "Pond {at}" }),
  })
}

// Takes each site's days, and visits each day's sites in the order they're listed.
pub fn calendar_of(days_by_site: [List<Day>]) -> Calendar {
  var routes = calendar.empty()
  for place, days in days_by_site {
    for day in days { routes[day].push(place) }
  }

  routes
}

pub fn keeping(rows: Calendar, move_limit: MoveLimit = 0) -> Keep {
  Keep { calendar: KeptCalendar { days: rows, dropped: [] }, move_limit }
}

// A plain model of how a day is ordered, given its row in a kept calendar.
pub fn order_by_hand(practice: Practice, stops: [Place], row: Route) -> Route {
  planned = old_planner.planned_route(practice, stops)
  if Set.of(row) != Set.of(stops) { return planned }
  for at in 1..row.size {
    (earlier, later) = (practice.sites[row[at - 1]], practice.sites[row[at]])
    if later.first_stop or (earlier.quarantined and not later.quarantined) { return planned }
  }

  if route_driving(practice, row) < route_driving(practice, planned) { row } else { planned }
}

// A generated site, up to three hours from home.
pub data Pond { visits: Frequency, east: i8, north: i8, quarantined: Bool }

pub type FewPonds = List<Pond> where it.size <= 10

pub fn sites_of(ponds: [Pond]) -> List<Site> {
  ponds.map(pond => site(pond.visits, pond.east, pond.north, pond.quarantined))
}

// Brings the ponds close enough that a few can all be seen in a day of 24 hours.
pub fn nearby_sites_of(ponds: [Pond]) -> List<Site> {
  ponds.map(pond => site(pond.visits, pond.east / 3, pond.north / 3, pond.quarantined))
}
