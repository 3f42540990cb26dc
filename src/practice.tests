const two_sites = """
  \{"home": \{"lat": 0, "lon": 0}, "speed_kmh": 60, "day_minutes": 480, "sites": [
    \{"name": "Mill Pond", "at": \{"lat": 0, "lon": 1}, "visits": "weekly", "minutes": 30},
    \{"name": "Weir", "at": \{"lat": 0, "lon": 3}, "visits": "monthly", "minutes": 45,
      "quarantined": true}
  ]}
  """

test "a file gives the sites and the drives between them" {
  practice = Practice.parse(two_sites)
  expect practice.sites.map(site => (site.visits, site.minutes, site.quarantined))
    == [(:weekly, 30, false), (:monthly, 45, true)]
  expect practice.drive(practice.home(), 0) == 112
  expect practice.drive(0, 1) == 223
  expect practice.drive(1, practice.home()) == 334
}

test "the drives start from the file's home, at the file's speed" {
  moved = two_sites.replace(`"lon": 0}, "speed_kmh": 60`, `"lon": 4}, "speed_kmh": 30`)
  practice = Practice.parse(moved)
  places: List<Place> = [0, 1, practice.home()]
  expect places.map(from => places.map(to => practice.drive(from, to)))
    == [[0, 445, 668], [445, 0, 223], [668, 223, 0]]
}

test "the vet works from Monday to Friday unless the file says otherwise" {
  usual = Practice.parse(two_sites)
  expect usual.works_on(0) and usual.works_on(25) and not usual.works_on(26)

  weekends = Practice.parse(two_sites.replace(`"sites"`, `"workdays": ["sat", "sun"], "sites"`))
  expect not weekends.works_on(0) and weekends.works_on(26)
}

test "each weekday's name in the file gives that day of every week" {
  first = each(0..7)
  name = ["mon", "tue", "wed", "thu", "fri", "sat", "sun"][first]
  practice = Practice.parse(two_sites.replace(`"sites"`, "\"workdays\": [\"{name}\"], \"sites\""))
  expect List.filled_by(28, day => day).filter(day => practice.works_on(day))
    == [first, first + 7, first + 14, first + 21]
}

test "a misspelled quarantine is refused" {
  expect Practice.parse(two_sites.replace("quarantined", "quarantine")) fails json.Error { .. }
}

test "a site is a first stop only if it says so" {
  asks = each(false, true)
  practice = Practice.parse(two_sites.replace(`"Weir",`, "\"Weir\", \"first_stop\": {asks},"))
  expect practice.sites.map(site => site.first_stop) == [false, asks]
}

test "a value that's out of range is refused" {
  (good, bad) = each(
    (`"lat": 0`, `"lat": 91`),
    (`"lon": 3`, `"lon": -181`),
    (`"lon": 3`, `"lon": "NaN"`),
    (`"speed_kmh": 60`, `"speed_kmh": 0`),
    (`"day_minutes": 480`, `"day_minutes": 1441`),
    (`"minutes": 30`, `"minutes": 0`),
    (`"weekly"`, `"daily"`),
    (`"Weir"`, `" "`),
    (`"sites"`, `"workdays": [], "sites"`),
  )
  expect Practice.parse(two_sites.replace(good, bad)) fails json.Error { .. }
}

test "two sites can't share a name" {
  expect Practice.parse(two_sites.replace("Weir", "mill pond")) fails RepeatedName {
    name: "mill pond",
  }
}
