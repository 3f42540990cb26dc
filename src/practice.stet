// The vet's practice: its sites, the working week, and how long each drive takes.
import json { Json }
import ./month { Day, Frequency, Weekday, weekday }
import ./names { Name }
import ./roads { Point, Speed }

pub type Minutes = Int where 1 <= it <= 24 * 60
pub type Workdays = List<Weekday> where not it.is_empty(), "needs at least one day"

pub data Site {
  name: Name,
  at: Point,
  visits: Frequency,
  minutes: Minutes,  // how long a visit takes
  quarantined: Bool = false,
  first_stop: Bool = false,  // whether it has to be the first visit of its day
}

// What a practice file holds.
pub data Description {
  home: Point,
  speed_kmh: Speed,
  day_minutes: Minutes,  // the longest working day, with its driving and its visits
  workdays: Workdays = [:mon, :tue, :wed, :thu, :fri],
  sites: List<Site>,
}

pub Description is Json

// A site's position in the practice's list. The number after the last site stands for home.
pub type Place = Size

pub type Practice {
  pub readonly sites: List<Site>,
  pub readonly workdays: Workdays,
  pub readonly day_minutes: Minutes,
  pub readonly home_at: Point,
  pub readonly speed_kmh: Speed,
  drives: List<List<u32>>,  // the minutes from each place to each other one
}
  // **The table has every pair of places, each with its own drive.**
  claim @drives.size == @sites.size + 1 and every row in @drives { row.size == @sites.size + 1 }
  claim every from, row in @drives {
    every to, minutes in row {
      minutes == roads.drive_minutes(@point_of(from), @point_of(to), @speed_kmh)
    }
  }

spec fn Practice.point_of(self, place: Place) -> Point {
  if place < @sites.size { @sites[place].at } else { @home_at }
}

pub data RepeatedName { name: Text }

pub spec fn Practice.is_described_by(self, description: Description) -> Bool {
  identical(@sites, description.sites)
    and identical(@home_at, description.home)
    and @speed_kmh == description.speed_kmh
    and @workdays == description.workdays
    and @day_minutes == description.day_minutes
}

pub fn Practice.new(description: Description) -> Practice {
  claim if succeeds { result.is_described_by(description) }

  var seen = Set<Text>()
  for site in description.sites {
    if not seen.add(names.as_read(site.name)) { fail RepeatedName { name: site.name } }
  }

  var points = description.sites.map(site => site.at)
  points.push(description.home)
  speed = description.speed_kmh

  Practice {
    sites: description.sites,
    workdays: description.workdays,
    day_minutes: description.day_minutes,
    home_at: description.home,
    speed_kmh: speed,
    drives: points.map(from => points.map(to => roads.drive_minutes(from, to, speed))),
  }
}

// An unknown field is refused, or a misspelled "quarantined" would make its site a clean one.
pub fn Practice.parse(source: [u8]) -> Practice {
  claim if succeeds {
    any json.decode_strict<Description>(text) returned description {
      text == source and result.is_described_by(description)
    }
  }

  Practice(json.decode_strict<Description>(source))
}

pub fn Practice.home(self) -> Place {
  claim result == @sites.size and identical(@point_of(result), @home_at)

  @sites.size
}

pub fn Practice.drive(self, from: Place, to: Place) -> u32 {
  claim result == @exact_drive(from, to)
  claim result == roads.drive_minutes(@point_of(from), @point_of(to), @speed_kmh)

  @drives[from][to]
}

// A claim needs a value even for a place that doesn't exist, where the code would panic. A valid
// calendar has no such place.
pub spec fn Practice.exact_drive(self, from: Place, to: Place) -> Int {
  if from <= @sites.size and to <= @sites.size { @drives[from][to] } else { 0 }
}

pub spec fn Practice.exact_visit(self, stop: Place) -> Int {
  if stop < @sites.size { @sites[stop].minutes } else { 0 }
}

pub spec fn Practice.is_first_stop(self, stop: Place) -> Bool {
  stop < @sites.size and @sites[stop].first_stop
}

pub fn Practice.works_on(self, day: Day) -> Bool {
  claim result == any workday in @workdays { Int(workday) == day % 7 }

  @workdays.has(weekday(day))
}
