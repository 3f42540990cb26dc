import ./helpers { calendar_of, practice_of, site }
import ./practice { Description, Site }

fn read(text: Str) -> KeptCalendar {
  KeptCalendar.parse(practice_of(List.filled(3, site(:monthly, 10))), text)
}

test "a printout's rows are read, and its other lines are ignored" {
  kept = read("""
    Day         Driving   Length  Visits in order ([Q] is quarantined)
    Week 1 Mon  10h 00m  11h 00m  Pond 0 > Pond 1 [Q]
    Week 4 Sun   0h 20m   0h 50m  Pond 1 [Q]

    Old driving  15h 54m  on 4 days
    The old calendar isn't valid: Week 1 Tue is a day off.

    New Pond 2 on Week 2 Tue
    """)
  expect kept == KeptCalendar { days: calendar_of([[0], [0, 27]]), dropped: [] }
}

test "case, spacing, marks, times and what can't be seen make no difference" {
  row = each(
    "Week 2 Tue Pond 0 > Pond 1",
    " \t WEEK  2\ttUE   pond   0   >  POND 1  ",
    "\u{feff}Week 2 Tue Pond 0 > Pond 1\r\n",
    "\u{a0}Week 2 Tue Pond\u{a0}0\u{a0}>\u{a0}\u{200e}Pond 1",
    "Week 2 Tue Pond 0[Q] > [q] Pond 1 [Q]",
    "Week 2 Tue 0H 5M 99h 99m Pond 0 > Pond 1",
  )
  expect read(row) == KeptCalendar { days: calendar_of([[8], [8]]), dropped: [] }
}

test "each day of the month can be named" {
  day = Day(each(0..28))
  weekday = ["Mon", "Tue", "Wed", "Thu", "Fri", "Sat", "Sun"][day % 7]
  expect read("Week {day / 7 + 1} {weekday} Pond 0").days == calendar_of([[day]])
}

test "other names are dropped once each, as they first appear in the file" {
  kept = read("Week 4 Mon Weir > Pond 0 > OLD  Mill [Q]\nWeek 1 Mon old mill > Tanks >5 m > weir")
  expect kept.days == calendar_of([[21]])
  expect kept.dropped == ["Weir", "OLD Mill", "Tanks >5 m"]
}

test "a name with > in it is just dropped, unless every piece is a site" {
  name = each("Pond 0>Weir", "Weir>Pond 0", "Pond 0>", ">Pond 0", "Pond 0>>Pond 1")
  expect read("Week 1 Mon {name}") == KeptCalendar { days: calendar.empty(), dropped: [name] }
}

test "a row that's wrapped just after a > with no space before it shows as a dropped name" {
  expect read("Week 1 Mon Pond 0 > Pond 1>\n  Pond 2")
    == KeptCalendar { days: calendar_of([[0]]), dropped: ["Pond 1>"] }
}

test "a site's own name may be two others with > between them" {
  sites = ["A", "B", "A>B"].map(name => Site { ..site(:monthly, 10), name })
  practice = Practice(Description { home: sites[0].at, speed_kmh: 60, day_minutes: 480, sites })
  expect KeptCalendar.parse(practice, "Week 1 Mon a>b").days[0] == [2]
}

test "CR, LF and CRLF each end one line, even next to each other" {
  expect read("\r\r\n\n\rWeek") fails BadRow { line_number: 5, mistake: :bad_week }
}

test "a name may begin like the times" {
  expect read("Week 1 Mon 1h 30m Pond").dropped == ["1h 30m Pond"]
  expect read("Week 1 Mon 0h 20m 0h 50m 1h 00m 2h 00m").dropped == ["1h 00m 2h 00m"]
}

test "a bad row is refused, with its line" {
  mistakes: List<(Text, RowMistake)> = [
    ("Week", :bad_week),
    ("Weekly round", :bad_week),
    ("Week1 Mon Pond 0", :bad_week),
    ("Week 0 Mon Pond 0", :bad_week),
    ("Week 5 Mon Pond 0", :bad_week),
    ("Week 2", :bad_weekday),
    ("Week 2 Pond 0", :bad_weekday),
    ("Week 2 Mon", :missing_name),
    ("Week 2 Mon [Q]", :missing_name),
    ("Week 2 Mon 0h 20m 0h 50m", :missing_name),
    ("Week 2 Mon > Pond 0", :missing_name),
    ("Week 2 Mon Pond 0 >", :missing_name),
    ("Week 2 Mon Pond 0 > > Pond 1", :missing_name),
    ("Week 2 Mon Pond 0 > \u{200e}", :missing_name),
    ("Week 2 Mon Pond 0>Pond 1", :joined_names),
    ("Week 2 Mon Weir > POND  0 [Q]>pond 1> Pond 2", :joined_names),
    ("Week 2 Mon Pond 0>Pond 0", :joined_names),
    (">", :wrapped_row),
    (" \t\u{a0}\u{200e}> Pond 0", :wrapped_row),
    (">5 m", :wrapped_row),
    ("week 1 MON Pond 1", :repeated_day),
    ("Week 2 Mon Pond 0 > Pond 1 > pond  0 [Q]", :repeated_name),
    ("Week 2 Mon Weir > WEIR", :repeated_name),
  ]
  (row, mistake) = mistakes[each(0..mistakes.size)]
  expect read("My round\n\nWeek 1 Mon Old Mill\n{row}\n") fails BadRow { line_number: 4, mistake }
}

test "a file with no rows is refused" {
  expect read(each("", "\n", "Day  Driving  Length\n\nNot Week 1 Mon Pond 0")) fails NoRows {}
}

table LineEnd | text: Str {
  lf          | "\n"
  cr          | "\r"
  crlf        | "\r\n"
}

// What's typed on one side of a >.
type Gap = nothing | spaces(Bool) | wrap(LineEnd)

fn Gap.text(self) -> Text {
  match self {
    :nothing => ""
    :spaces(is_wide) => if is_wide { " \t\u{a0}" } else { " " }
    :wrap(end) => "{end.text}  "
  }
}

// A row has the gaps around each of its arrows, whether its names have marks, and how it ends.
type Arrows = List<(Gap, Gap)> where it.size <= 2
type TypedRows = List<(Arrows, Bool, LineEnd)> where 1 <= it.size <= 4

// Either every visit is read on its day, or the file is refused at the first line with a slip. But
// a name that ends its line with >, as in "Pond 0>", isn't all sites, so it's listed as dropped.
fn expect_no_lost_visit(rows: TypedRows) {
  var text = "", days = calendar.empty(), line_number = 1, slips = List<Int>()
  var has_open_name = false
  for week, (arrows, has_marks, end) in rows {
    mark = if has_marks { " [Q]" } else { "" }
    text.add("Week {week + 1} Mon Pond 0")
    for at, (before, after) in arrows {
      if before is :wrap(_) { line_number += 1 }

      // A mark parts two words, as a space does.
      is_apart = before is :spaces(_) or (before is :nothing and has_marks)
      if not is_apart or after is not :spaces(_) { slips.push(line_number) }
      if after is :wrap(_) {
        line_number += 1
        if before is :nothing and not has_marks { has_open_name = true }
      }

      text.add("{mark}{before.text()}>{after.text()}Pond {at + 1}")
    }

    text.add(end.text)
    line_number += 1
    days[7 * week] = List.filled_by(arrows.size + 1, at => Place(at))
  }

  kept = read(text) catch BadRow(row) {
    expect slips.has(row.line_number)
    if not has_open_name { expect row.line_number == slips[0] }
    return
  }

  if has_open_name {
    expect kept.dropped.any(name => name.ends_with(">"))
  } else {
    expect kept == KeptCalendar { days, dropped: [] }
  }
}

test "however its lines end and its arrows are spaced, no visit is lost" (rows: TypedRows) {
  expect_no_lost_visit(rows)
}

// Drawn files nearly always have a slip near the top, which hides the rest.
test "no visit is lost to any one slip, below lines with any ends" {
  gaps: List<Gap> = [:nothing, :spaces(false), :spaces(true), :wrap(:lf), :wrap(:cr), :wrap(:crlf)]
  arrow = (gaps[each(0..6)], gaps[each(0..6)])
  expect_no_lost_visit([
    ([], false, each(LineEnd.all)),
    ([arrow], each(false, true), each(LineEnd.all)),
    ([], false, :lf),
  ])
}
