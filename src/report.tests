import ./helpers { calendar_of, keeping, practice_of, site }
import ./kept { KeptCalendar }
import ./odd_names { OddName, OddSites, Piece, accepted_practice }

// Prints a day that has every site, and returns the words that the vet sees at each stop.
fn stops_as_seen(practice: Practice) -> List<List<Text>> {
  one_day = calendar_of(List.filled(practice.sites.size, [Day(0)]))
  line = calendar_table(practice, one_day).lines().get(1) else return []
  seen = line.replace("\u{200b}", "").replace("\u{a0}", " ")
  words = seen.words().map(word => "{word}")
  words[7..].split_where(word => word == ">").map(stop => copy stop)
}

fn expect_readable_stops(sites: OddSites) {
  practice = accepted_practice(sites)
  stops = stops_as_seen(practice)

  // Each site is one stop, with [Q] only if it's quarantined.
  expect stops.map(words => words.join(" ").count("[Q]"))
    == practice.sites.map(site => if site.quarantined { 1 } else { 0 })

  // Each stop can be seen, and told from the others.
  names = stops.map(words => words.filter(word => word != "[Q]"))
  expect names.all(name => not name.is_empty())
  expect Set.of(names).size == names.size
}

// ---- The calendar and the comparison

expect [hours(0), hours(65), hours(6000)] == ["0h 00m", "1h 05m", "100h 00m"]

test "each day with visits has a line" {
  practice = practice_of([site(:monthly, 300), site(:twice_monthly, 10, quarantined: true)])
  expect calendar_table(practice, calendar_of([[7], [7, 21]])) == """
    Day         Driving   Length  Visits in order ([Q] is quarantined)
    Week 2 Mon  10h 00m  11h 00m  Pond 0 > Pond 1 [Q]
    Week 4 Mon   0h 20m   0h 50m  Pond 1 [Q]

    """
}

test "every day of the month is printed under its own name, to the last Sunday" {
  practice = practice_of(List.filled(28, site(:monthly, 10)))
  lines = calendar_table(practice, calendar_of(List.filled_by(28, day => [Day(day)]))).lines()
  expect lines.size == 1 + 28

  var day = 0
  for week in 1..=4 {
    for weekday in ["Mon", "Tue", "Wed", "Thu", "Fri", "Sat", "Sun"] {
      expect lines[1 + day] == "Week {week} {weekday}   0h 20m  0h 50m  Pond {day}"
      day += 1
    }
  }
}

expect difference_row(300, 100) == ["Saved", "3h 20m", "(66%)"]
expect difference_row(0, 0) == ["Saved", "0h 00m"]
expect difference_row(100, 130) == ["Added", "0h 30m"]

// ---- Odd names

test "whatever their names, the printed stops can't be misread" (sites: OddSites) {
  expect_readable_stops(sites)
}

// Drawn names seldom hide a character inside a mark, or nearly repeat each other.
test "no name of three pieces can be misread, beside a plain one" {
  name: OddName = [each(Piece.all), each(Piece.all), each(Piece.all)]
  expect_readable_stops([([:word], false), (name, each(false, true))])
}

test "any name of three pieces is read back from a printed row, wherever it is in the row" {
  name: OddName = [each(Piece.all), each(Piece.all), each(Piece.all)]
  practice = accepted_practice([([:word], false), (name, each(false, true))])
  var days = calendar.empty()
  days[0] = List.filled_by(practice.sites.size, at => Place(at))
  days[1] = days[0].reversed()
  expect KeptCalendar.parse(practice, calendar_table(practice, days))
    == KeptCalendar { days, dropped: [] }
}

// ---- Why there's no calendar

test "each breach is told with its day or its site" {
  practice = practice_of([site(:monthly, 300), site(:monthly, 10, quarantined: true)])
  days = calendar_of([[27], [27]])
  told: List<(Breach, Text)> = [
    (:bad_order(0, :unknown_site), "Week 1 Mon has a site that doesn't exist"),
    (:bad_order(1, :several_first_stops), "Week 1 Tue has more than one first stop"),
    (:bad_order(2, :late_first_stop), "Week 1 Wed has a first stop after another site"),
    (
      :bad_order(8, :clean_after_quarantined),
      "Week 2 Tue has a clean site after a quarantined one",
    ),
    (:day_off(19), "Week 3 Sat is a day off"),
    (:long_day(27), "Week 4 Sun is 3h 00m too long, with Pond 0 > Pond 1 [Q]"),
    (:wrong_visit_count(0), "Pond 0 has the wrong number of visits"),
    (:bad_gap(1), "Pond 1 has visits too close or too far apart"),
  ]
  for (breach, text) in told { expect breach_text(practice, days, breach) == text }
}

test "more moves won't help at the highest limit, even if more sites than that are settled" {
  practice = practice_of(List.filled(1001, site(:monthly, 10)))
  days = calendar_of(List.filled(1001, [0]))
  expect advice_on_moves(practice, keeping(days, 999)) == "more may help"
  expect advice_on_moves(practice, keeping(days, 1000))
    == "more won't help. No settled site may be made overdue, so try taking one out of the kept calendar"
}
