import ./helpers { calendar_of, practice_of, site }

expect [hours(0), hours(65), hours(6000)] == ["0h 00m", "1h 05m", "100h 00m"]

test "each day with visits has a line" {
  practice = practice_of([site(:monthly, 300), site(:twice_monthly, 10, quarantined: true)])
  expect calendar_table(practice, calendar_of([[7], [7, 21]])) == """
    Day         Driving   Length  Visits in order ([Q] is quarantined)
    Week 2 Mon  10h 00m  11h 00m  Pond 0 > Pond 1 [Q]
    Week 4 Mon   0h 20m   0h 50m  Pond 1 [Q]

    """
}

test "every day of the month is printed under its own name, to the last Sunday" {
  practice = practice_of(List.filled(28, site(:monthly, 10)))
  lines = calendar_table(practice, calendar_of(List.filled_by(28, day => [Day(day)]))).lines()
  expect lines.size == 1 + 28

  var day = 0
  for week in 1..=4 {
    for weekday in ["Mon", "Tue", "Wed", "Thu", "Fri", "Sat", "Sun"] {
      expect lines[1 + day] == "Week {week} {weekday}   0h 20m  0h 50m  Pond {day}"
      day += 1
    }
  }
}

expect difference_row(300, 100) == ["Saved", "3h 20m", "(66%)"]
expect difference_row(0, 0) == ["Saved", "0h 00m"]
expect difference_row(100, 130) == ["Added", "0h 30m"]

test "each breach is told with its day or its site" {
  practice = practice_of([site(:monthly, 300), site(:monthly, 10, quarantined: true)])
  days = calendar_of([[27], [27]])
  told: List<(Breach, Text)> = [
    (:unknown_site(0), "Week 1 Mon has a site that doesn't exist"),
    (:clean_after_quarantined(8), "Week 2 Tue has a clean site after a quarantined one"),
    (:day_off(19), "Week 3 Sat is a day off"),
    (:long_day(27), "Week 4 Sun is 3h 00m too long, with Pond 0 > Pond 1 [Q]"),
    (:wrong_visit_count(0), "Pond 0 has the wrong number of visits"),
    (:bad_gap(1), "Pond 1 has visits too close or too far apart"),
  ]
  for (breach, text) in told { expect breach_text(practice, days, breach) == text }
}
