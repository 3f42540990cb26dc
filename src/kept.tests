import ./helpers { calendar_of, practice_of, site }

fn read(text: Str) -> KeptCalendar {
  KeptCalendar.parse(practice_of(List.filled(3, site(:monthly, 10))), text)
}

test "a printout's rows are read, and its other lines are ignored" {
  kept = read("""
    Day         Driving   Length  Visits in order ([Q] is quarantined)
    Week 1 Mon  10h 00m  11h 00m  Pond 0 > Pond 1 [Q]
    Week 4 Sun   0h 20m   0h 50m  Pond 1 [Q]

    Old driving  15h 54m  on 4 days
    The old calendar isn't valid: Week 1 Tue is a day off.

    New Pond 2 on Week 2 Tue
    """)
  expect kept == KeptCalendar { days: calendar_of([[0], [0, 27]]), dropped: [] }
}

test "case, spacing, marks, times and what can't be seen make no difference" {
  row = each(
    "Week 2 Tue Pond 0 > Pond 1",
    " \t WEEK  2\ttUE   pond   0   >  POND 1  ",
    "\u{feff}Week 2 Tue Pond 0 > Pond 1\r\n",
    "\u{a0}Week 2 Tue Pond\u{a0}0\u{a0}>\u{a0}\u{200e}Pond 1",
    "Week 2 Tue Pond 0[Q] > [q] Pond 1 [Q]",
    "Week 2 Tue 0H 5M 99h 99m Pond 0 > Pond 1",
  )
  expect read(row) == KeptCalendar { days: calendar_of([[8], [8]]), dropped: [] }
}

test "each day of the month can be named" {
  day = Day(each(0..28))
  weekday = ["Mon", "Tue", "Wed", "Thu", "Fri", "Sat", "Sun"][day % 7]
  expect read("Week {day / 7 + 1} {weekday} Pond 0").days == calendar_of([[day]])
}

test "other names are dropped once each, as they first appear in the file" {
  kept = read("Week 4 Mon Weir > Pond 0 > OLD  Mill [Q]\nWeek 1 Mon old mill > Tanks >5 m > weir")
  expect kept.days == calendar_of([[21]])
  expect kept.dropped == ["Weir", "OLD Mill", "Tanks >5 m"]
}

test "a name may begin like the times" {
  expect read("Week 1 Mon 1h 30m Pond").dropped == ["1h 30m Pond"]
  expect read("Week 1 Mon 0h 20m 0h 50m 1h 00m 2h 00m").dropped == ["1h 00m 2h 00m"]
}

test "a bad row is refused, with its line" {
  mistakes: List<(Text, RowMistake)> = [
    ("Week", :bad_week),
    ("Weekly round", :bad_week),
    ("Week1 Mon Pond 0", :bad_week),
    ("Week 0 Mon Pond 0", :bad_week),
    ("Week 5 Mon Pond 0", :bad_week),
    ("Week 2", :bad_weekday),
    ("Week 2 Pond 0", :bad_weekday),
    ("Week 2 Mon", :missing_name),
    ("Week 2 Mon [Q]", :missing_name),
    ("Week 2 Mon 0h 20m 0h 50m", :missing_name),
    ("Week 2 Mon > Pond 0", :missing_name),
    ("Week 2 Mon Pond 0 >", :missing_name),
    ("Week 2 Mon Pond 0 > > Pond 1", :missing_name),
    ("Week 2 Mon Pond 0 > \u{200e}", :missing_name),
    ("week 1 MON Pond 1", :repeated_day),
    ("Week 2 Mon Pond 0 > Pond 1 > pond  0 [Q]", :repeated_name),
    ("Week 2 Mon Weir > WEIR", :repeated_name),
  ]
  (row, mistake) = mistakes[each(0..mistakes.size)]
  expect read("My round\n\nWeek 1 Mon Old Mill\n{row}\n") fails BadRow { line_number: 4, mistake }
}

test "a file with no rows is refused" {
  expect read(each("", "\n", "Day  Driving  Length\n\nNot Week 1 Mon Pond 0")) fails NoRows {}
}
