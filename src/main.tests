// Tests of the whole command, as it plans a fresh calendar. The main_*.tests files have the rest,
// and main.fakes has what they share.
import ./old_planner { OldPlanner }

with main

const weekdays: List<Text> = ["mon", "tue", "wed", "thu", "fri"]

// Has the old planner put both sites on one day, and answer once with Far before Near.
fn visit_far_first(day: Int) {
  var days = List.filled(28, List<Int>())
  days[day] = [0, 1]
  OldPlanner.choose_days.answer_next(days)
  OldPlanner.order_day.answer_next([1, 0])
}

// ---- A calendar is printed

test "the new calendar is printed, and compared with the old" {
  expect run_on(valley()) == 0
  expect Stdout.out == """
    Day         Driving  Length  Visits in order ([Q] is quarantined)
    Week 1 Thu   0h 24m  0h 54m  Mill Pond
    Week 2 Thu   4h 07m  5h 37m  Mill Pond > Far Hatchery [Q]
    Week 3 Thu   0h 24m  0h 54m  Mill Pond
    Week 4 Thu   4h 30m  6h 45m  Mill Pond > Far Lake > Far Hatchery [Q]

    Old driving  13h 10m  on 7 days
    New driving   9h 25m  on 4 days
    Saved         3h 45m  (28%)

    """
}

test "the same one of several equally good calendars is always chosen" {
  farms: List<Text> = [
    farm("Alder", 0.0, 1.0, "twice_monthly", quarantined: true),
    farm("Birch", 0.1, 1.1, "twice_monthly"),
    farm("Cedar", 0.25, 1.05),
    farm("Dahl", 0.0, -0.4),
  ]
  expect run_on(practice_file(farms, ["mon", "thu"])) == 0
  expect Stdout.out == """
    Day         Driving  Length  Visits in order ([Q] is quarantined)
    Week 2 Thu   5h 55m  7h 55m  Dahl > Cedar > Birch > Alder [Q]
    Week 4 Thu   4h 11m  5h 11m  Birch > Alder [Q]

    Old driving  21h 12m  on 6 days
    New driving  10h 06m  on 2 days
    Saved        11h 06m  (52%)

    """
}

test "the old calendar is kept if no two sites can share a day" {
  expect run_on(valley(day_minutes: 300)) == 0
  expect Stdout.out.ends_with("""
    Old driving  13h 10m  on 7 days
    New driving  13h 10m  on 7 days
    Saved         0h 00m
    No better calendar was found, so this is the old one.

    """)
}

test "an old calendar that isn't valid is named as such, and may have less driving" {
  days: List<List<Int>> = List.filled(28, List<Int>())
  OldPlanner.choose_days.answer_next(days)
  expect run_on(valley()) == 0
  expect Stdout.out.ends_with("""
    Old driving  0h 00m  on 0 days
    New driving  9h 25m  on 4 days
    Added        9h 25m
    The old calendar isn't valid: Mill Pond has the wrong number of visits.

    """)
}

test "a vet who works one day a week has every visit printed on it" {
  (workday, printed) = each(("sat", "Sat"), ("sun", "Sun"))
  practice =
    practice_file([farm("Near", 0.0, 0.5, "weekly"), farm("Far", 0.0, 1.0, "weekly")], [workday])
  expect run_on(practice) == 0
  expect Stdout.out == """
    Day         Driving  Length  Visits in order ([Q] is quarantined)
    Week 1 {printed}   3h 44m  4h 44m  Near > Far
    Week 2 {printed}   3h 44m  4h 44m  Near > Far
    Week 3 {printed}   3h 44m  4h 44m  Near > Far
    Week 4 {printed}   3h 44m  4h 44m  Near > Far

    Old driving  14h 56m  on 4 days
    New driving  14h 56m  on 4 days
    Saved         0h 00m
    No better calendar was found, so this is the old one.

    """
}

test "a name can't put control characters in the calendar" {
  expect run_on(valley().replace("Far Lake", `Far\u001b[2J\nLake`)) == 0
  expect Stdout.out.contains("Far\u{fffd}[2J\u{fffd}Lake")
}

// ---- No calendar fits

test "a site that can't be seen within a working day is named" {
  expect run_on(valley(day_minutes: 290)) == 1 and Stdout.out == ""
  expect only_message()
    .starts_with("fish-vet: found no calendar that fits the working day. In the best one,")
  expect only_message().ends_with("is 0h 01m too long, with Far Lake")
}

test "a visit that's a minute too long for any day is named" {
  expect run_on(one_long_visit()) == 1 and Stdout.out == ""
  expect only_message().ends_with("is 0h 01m too long, with Alder")
}

test "a site that's far out of reach is named, even if an earlier day is a little too long" {
  var days = List.filled(28, List<Int>())
  days[0] = [0]
  days[1] = [1]
  OldPlanner.choose_days.answer_next(days)

  // Near's day takes 142 minutes, and Far's longitude has a digit too many.
  practice =
    practice_file([farm("Near", 0.0, 0.5), farm("Far", 0.0, 10.0)], weekdays, day_minutes: 140)
  expect run_on(practice) == 1
  expect only_message().ends_with("Week 1 Tue is 35h 14m too long, with Far")
}

// ---- The old planner goes wrong

test "a wrong answer from the old planner is reported" {
  OldPlanner.order_day.answer_next([])
  expect run_on(valley()) == 3 and Stdout.out == ""
  expect Log.lines
    == ["fish-vet: the old planner failed: it changed a day's stops while ordering them"]
}

test "a valid calendar isn't printed if the old planner would order one of its days differently" {
  visit_far_first(day: 9)
  practice = practice_file([farm("Near", 0.0, 0.5), farm("Far", 0.0, 1.0)], weekdays)
  expect run_on(practice) == 3 and Stdout.out == ""
  expect Log.lines
    == ["fish-vet: the calendar failed its check: Week 2 Wed isn't in the old planner's order"]
}

test "a calendar with a clean site after a quarantined one isn't printed" {
  visit_far_first(day: 9)
  practice =
    practice_file([farm("Near", 0.0, 0.5), farm("Far", 0.0, 1.0, quarantined: true)], weekdays)
  expect run_on(practice) == 3 and Stdout.out == ""
  expect Log.lines == [
    "fish-vet: the calendar failed its check: Week 2 Wed has a clean site after a quarantined one",
  ]
}
