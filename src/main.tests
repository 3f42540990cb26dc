// Tests of the whole command.
import ./old_planner { OldPlanner }

with main

const weekdays: List<Text> = ["mon", "tue", "wed", "thu", "fri"]

// Two distant neighbors, and a pond near home.
fn valley(day_minutes: Int = 480) -> Text {
  farms: List<Text> = [
    farm("Mill Pond", 0.0, -0.1, "weekly"),
    farm("Far Hatchery", 0.0, 1.0, "twice_monthly", minutes: 60, quarantined: true),
    farm("Far Lake", 0.0, 1.1, minutes: 45),
  ]
  practice_file(farms, ["tue", "thu"], day_minutes)
}

test "the new calendar is printed, and compared with the old" {
  expect run_on(valley()) == 0
  expect Stdout.out == """
    Day         Driving  Length  Visits in order ([Q] is quarantined)
    Week 1 Thu   0h 24m  0h 54m  Mill Pond
    Week 2 Thu   4h 07m  5h 37m  Mill Pond > Far Hatchery [Q]
    Week 3 Thu   0h 24m  0h 54m  Mill Pond
    Week 4 Thu   4h 30m  6h 45m  Mill Pond > Far Lake > Far Hatchery [Q]

    Old driving  13h 10m  on 7 days
    New driving   9h 25m  on 4 days
    Saved         3h 45m  (28%)

    """
}

test "the old calendar is kept if no two sites can share a day" {
  expect run_on(valley(day_minutes: 300)) == 0
  expect Stdout.out.ends_with("""
    Old driving  13h 10m  on 7 days
    New driving  13h 10m  on 7 days
    Saved         0h 00m
    No better calendar was found, so this is the old one.

    """)
}

test "an old calendar that isn't valid is named as such, and may have less driving" {
  days: List<List<Int>> = List.filled(28, List<Int>())
  OldPlanner.choose_days.answer_next(days)
  expect run_on(valley()) == 0
  expect Stdout.out.ends_with("""
    Old driving  0h 00m  on 0 days
    New driving  9h 25m  on 4 days
    Added        9h 25m
    The old calendar isn't valid: Mill Pond has the wrong number of visits.

    """)
}

test "a site that can't be seen within a working day is named" {
  expect run_on(valley(day_minutes: 290)) == 1 and Stdout.out == ""
  expect only_message()
    .starts_with("fish-vet: found no calendar that fits the working day. In the best one,")
  expect only_message().ends_with("is 0h 01m too long, with Far Lake")
}

test "a site that's far out of reach is named, even if an earlier day is a little too long" {
  var days = List.filled(28, List<Int>())
  days[0] = [0]
  days[1] = [1]
  OldPlanner.choose_days.answer_next(days)

  // Near's day takes 142 minutes, and Far's longitude has a digit too many.
  practice =
    practice_file([farm("Near", 0.0, 0.5), farm("Far", 0.0, 10.0)], weekdays, day_minutes: 140)
  expect run_on(practice) == 1
  expect only_message().ends_with("Week 1 Tue is 35h 14m too long, with Far")
}

test "an effort that's out of range is refused" {
  expect run_with(["--effort", each("0", "1001"), "practice.json"]) == 2
    and Log.lines.any(line => line.contains("--effort"))
}

test "a missing file is reported" {
  expect run_with(["missing.json"]) == 2
  expect Log.lines == [`fish-vet: "missing.json": no such file or folder`]
}

test "a mistake in the file is reported with its place" {
  expect run_on(valley().replace(`"minutes": 45`, `"minutes": 0`)) == 2 and Stdout.out == ""
  expect Log.lines == [`fish-vet: practice.json: "sites[2].minutes": must be 1 to 1440`]
}

test "a repeated name is reported" {
  expect run_on(valley().replace("Far Lake", "Mill Pond")) == 2
  expect Log.lines == ["fish-vet: practice.json: two sites are named Mill Pond"]
}

test "a name that's repeated with a hidden direction mark is reported" {
  expect run_on(valley().replace("Far Lake", `Mill Pond\u200e`)) == 2 and Stdout.out == ""
  expect only_message().contains("two sites are named Mill Pond")
}

test "a name that would be printed as nothing is blank" {
  expect run_on(valley().replace("Far Lake", `\u200e`)) == 2 and Stdout.out == ""
  expect Log.lines == [`fish-vet: practice.json: "sites[2].name": can't be blank`]
}

test "a clean site can't be named as if it were quarantined" {
  expect run_on(valley().replace("Mill Pond", "Mill Pond [Q]")) == 2 and Stdout.out == ""
  expect Log.lines == [
    `fish-vet: practice.json: "sites[0].name": can't have [Q] in it, which marks a quarantined site`,
  ]
}

test "one site can't be named as if it were two stops" {
  expect run_on(valley().replace("Far Lake", "Far Lake > Dam")) == 2 and Stdout.out == ""
  expect Log.lines == [
    `fish-vet: practice.json: "sites[2].name": can't have > as a word, which separates two stops`,
  ]
}

test "a name can't put control characters in the calendar" {
  expect run_on(valley().replace("Far Lake", `Far\u001b[2J\nLake`)) == 0
  expect Stdout.out.contains("Far\u{fffd}[2J\u{fffd}Lake")
}

test "a wrong answer from the old planner is reported" {
  OldPlanner.order_day.answer_next([])
  expect run_on(valley()) == 3 and Stdout.out == ""
  expect Log.lines
    == ["fish-vet: the old planner failed: it changed a day's stops while ordering them"]
}

// Has the old planner put both sites on one day, and answer once with Far before Near.
fn visit_far_first(day: Int) {
  var days = List.filled(28, List<Int>())
  days[day] = [0, 1]
  OldPlanner.choose_days.answer_next(days)
  OldPlanner.order_day.answer_next([1, 0])
}

test "a valid calendar isn't printed if the old planner would order one of its days differently" {
  visit_far_first(day: 9)
  practice = practice_file([farm("Near", 0.0, 0.5), farm("Far", 0.0, 1.0)], weekdays)
  expect run_on(practice) == 3 and Stdout.out == ""
  expect Log.lines
    == ["fish-vet: the calendar failed its check: Week 2 Wed isn't in the old planner's order"]
}

test "a calendar with a clean site after a quarantined one isn't printed" {
  visit_far_first(day: 9)
  practice =
    practice_file([farm("Near", 0.0, 0.5), farm("Far", 0.0, 1.0, quarantined: true)], weekdays)
  expect run_on(practice) == 3 and Stdout.out == ""
  expect Log.lines == [
    "fish-vet: the calendar failed its check: Week 2 Wed has a clean site after a quarantined one",
  ]
}

test "a vet who works one day a week has every visit printed on it" {
  (workday, printed) = each(("sat", "Sat"), ("sun", "Sun"))
  practice =
    practice_file([farm("Near", 0.0, 0.5, "weekly"), farm("Far", 0.0, 1.0, "weekly")], [workday])
  expect run_on(practice) == 0
  expect Stdout.out == """
    Day         Driving  Length  Visits in order ([Q] is quarantined)
    Week 1 {printed}   3h 44m  4h 44m  Near > Far
    Week 2 {printed}   3h 44m  4h 44m  Near > Far
    Week 3 {printed}   3h 44m  4h 44m  Near > Far
    Week 4 {printed}   3h 44m  4h 44m  Near > Far

    Old driving  14h 56m  on 4 days
    New driving  14h 56m  on 4 days
    Saved         0h 00m
    No better calendar was found, so this is the old one.

    """
}

test "a kept printout is ordered by today's quarantines" {
  practice = practice_file([
    farm("Alder", 0.0, 1.0, quarantined: true),
    farm("Birch", 0.1, 1.1),
    farm("Cedar", 0.25, 1.05, "twice_monthly"),
  ])
  printout = """
    Day         Driving  Length  Visits in order ([Q] is quarantined)
    Week 1 Mon   4h 02m  4h 32m  Cedar
    Week 2 Tue   4h 11m  5h 11m  Alder > Birch [Q]
    Week 3 Mon   4h 02m  4h 32m  Cedar

    Old driving  15h 54m  on 4 days
    New driving  12h 15m  on 3 days
    Saved         3h 39m  (22%)

    """
  expect run_keeping(practice, printout) == 0
  expect Stdout.out == """
    Day         Driving  Length  Visits in order ([Q] is quarantined)
    Week 1 Mon   4h 02m  4h 32m  Cedar
    Week 2 Tue   4h 11m  5h 11m  Birch > Alder [Q]
    Week 3 Mon   4h 02m  4h 32m  Cedar

    Old driving  12h 15m  on 3 days
    New driving  12h 15m  on 3 days
    Saved         0h 00m
    No better calendar was found, so this is the old one.

    No site's days change.

    """
  expect OldPlanner.choose_days never called
}

test "a new site joins a kept calendar, and a name that's gone is dropped" {
  practice = practice_file([
    farm("Alder", 0.0, 1.0),
    farm("Birch Coulee", 0.1, -1.1),
    farm("Cedar", 0.25, 1.05),
  ])
  typed = "My round\nweek 2 tue Old Mill [Q] > ALDER\n  Week 4 Mon  birch  coulee\nWeek 3 Mon Old Mill [Q]\n"
  expect run_keeping(practice, typed) == 0
  expect Stdout.out == """
    Day         Driving  Length  Visits in order ([Q] is quarantined)
    Week 2 Tue   4h 22m  5h 22m  Alder > Cedar
    Week 4 Mon   4h 06m  4h 36m  Birch Coulee

    Old driving  7h 50m  on 2 days
    New driving  8h 28m  on 2 days
    Added        0h 38m
    The old calendar isn't valid: Cedar has the wrong number of visits.

    New Cedar on Week 2 Tue
    Dropped Old Mill

    """
}

test "a site on a day off moves without counting, and is said to be overdue" {
  practice = practice_file(
    [farm("Alder", 0.0, 1.0), farm("Birch", 0.1, 1.1), farm("Dahl", 0.0, -0.5)],
    ["tue"],
  )
  expect run_keeping(practice, "Week 1 Mon Alder\nWeek 2 Tue Birch\nWeek 4 Tue Dahl\n") == 0
  expect Stdout.out == """
    Day         Driving  Length  Visits in order ([Q] is quarantined)
    Week 2 Tue   4h 11m  5h 11m  Alder > Birch
    Week 4 Tue   1h 52m  2h 22m  Dahl

    Old driving  9h 42m  on 3 days
    New driving  6h 03m  on 2 days
    Saved        3h 39m  (37%)
    The old calendar isn't valid: Week 1 Mon is a day off.

    Moved Alder from Week 1 Mon to Week 2 Tue (36-day wait, overdue)

    """
}

test "the list follows the practice's order, has no marks, and can't be given control characters" {
  practice = practice_file([
    farm("Dahl", 0.0, 1.0, "twice_monthly", quarantined: true),
    farm(`Elm\nWeek 1 Mon`, 0.0, 1.0, "twice_monthly", quarantined: true),
    farm("Alder", 0.0, 1.0, "twice_monthly"),
    farm("Fir", 0.0, 1.0, "twice_monthly"),
  ])
  typed = "Week 3 Tue Weir\u{1b}[2J [Q] > Alder\nWeek 1 Tue Alder > Dam > Dahl [Q]\nWeek 4 Mon Dahl"
  expect run_keeping(practice, typed) == 0
  expect Stdout.out.ends_with("""


    Moved Dahl from Week 1 Tue, Week 4 Mon to Week 1 Tue, Week 3 Tue (8-day wait)
    New Elm\u{fffd}Week 1 Mon on Week 1 Tue, Week 3 Tue
    New Fir on Week 1 Tue, Week 3 Tue
    Dropped Weir\u{fffd}[2J
    Dropped Dam

    """)
}

test "a kept calendar may have none of the practice's sites, or the practice none at all" {
  farms: List<Text> = [farm("Alder", 0.0, 1.0)]
  expect run_keeping(practice_file(farms[..each(0, 1)]), "Week 1 Mon Weir") == 0
  expect Stdout.out.contains("Old driving  0h 00m  on 0 days")
    and Stdout.out.ends_with("\nDropped Weir\n")
}

test "a malformed row is reported with its file and line" {
  practice = practice_file([farm("Alder", 0.0, 1.0), farm("Birch", 0.1, 1.1)])
  expect run_keeping(practice, "Week 1 Mon Alder\nWeek 5 Tue Birch\n") == 2 and Stdout.out == ""
  expect Log.lines == ["fish-vet: calendar.txt: line 2: expected Week and a number from 1 to 4"]
}

test "a kept calendar with no rows is reported" {
  expect run_keeping(valley(), "My round\n") == 2 and Stdout.out == ""
  expect Log.lines
    == ["fish-vet: calendar.txt: no line begins with Week, so there's no calendar to keep"]
}

test "a kept calendar that's missing or isn't UTF-8 is reported" {
  Fs.files["practice.json"] = valley().into_bytes()
  Fs.files["latin1.txt"] = concat(["Week 1 Tue M", [u8(0xfc)], "hle"])
  name = each("missing.txt", "latin1.txt")
  expect run_with(["--keep", name, "practice.json"]) == 2 and Stdout.out == ""
  expect only_message().contains(name)
}

test "--moves is refused without --keep, or out of range" {
  expect run_with(["--moves", each("0", "1"), "practice.json"]) == 2
    and Log.lines.any(line => line.contains("--moves needs --keep"))
  expect run_keeping(valley(), "Week 1 Tue Far Lake", moves: each(-1, 1001)) == 2
    and Stdout.out == ""
}

fn three_neighbors(visits: Str) -> List<Text> {
  [
    farm("Alder", 0.0, 1.0, visits),
    farm("Birch", 0.1, 1.1, visits),
    farm("Cedar", 0.25, 1.05, visits),
  ]
}

test "one site moves to join two, however many may move" {
  typed = "Week 1 Mon Cedar\nWeek 1 Tue Alder > Birch\nWeek 3 Mon Cedar\nWeek 3 Tue Alder > Birch\n"
  expect run_keeping(practice_file(three_neighbors("twice_monthly")), typed, moves: each(1, 1000))
    == 0
  expect Stdout.out == """
    Day         Driving  Length  Visits in order ([Q] is quarantined)
    Week 1 Tue   4h 27m  5h 57m  Alder > Birch > Cedar
    Week 3 Tue   4h 27m  5h 57m  Alder > Birch > Cedar

    Old driving  16h 26m  on 4 days
    New driving   8h 54m  on 2 days
    Saved         7h 32m  (45%)

    Moved Cedar from Week 1 Mon, Week 3 Mon to Week 1 Tue, Week 3 Tue (15-day wait)

    """
}

test "two sites move to join one that would be overdue if it joined them" {
  typed = "Week 1 Tue Cedar\nWeek 3 Mon Alder > Birch\n"
  expect run_keeping(practice_file(three_neighbors("monthly")), typed, moves: 2) == 0
  expect Stdout.out == """
    Day         Driving  Length  Visits in order ([Q] is quarantined)
    Week 1 Tue   4h 27m  5h 57m  Alder > Birch > Cedar

    Old driving  8h 13m  on 2 days
    New driving  4h 27m  on 1 day
    Saved        3h 46m  (45%)

    Moved Alder from Week 3 Mon to Week 1 Tue (15-day wait)
    Moved Birch from Week 3 Mon to Week 1 Tue (15-day wait)

    """
}

fn run_with_a_long_day(moves: Int?) -> u8 {
  practice = practice_file([
    farm("Alder", 0.0, 1.0, minutes: 200),
    farm("Birch", 0.1, 1.1, minutes: 60),
    farm("Cedar", 0.25, 1.05, minutes: 60),
  ])
  run_keeping(practice, "Week 1 Tue Cedar\nWeek 2 Mon Alder > Birch\n", moves)
}

test "a kept day that's too long can't be mended without a move" {
  expect run_with_a_long_day(none) == 1 and Stdout.out == ""
  expect only_message()
    .starts_with("fish-vet: found no calendar that fits the working day. In the best one,")
  expect only_message()
    .ends_with("too long, with Alder > Birch. That's with --moves 0, and more may help")
}

test "one move mends a kept day that's too long" {
  expect run_with_a_long_day(1) == 0
  expect Stdout.out == """
    Day         Driving  Length  Visits in order ([Q] is quarantined)
    Week 1 Tue   4h 22m  6h 22m  Cedar > Birch
    Week 2 Mon   3h 44m  7h 04m  Alder

    Old driving  8h 13m  on 2 days
    New driving  8h 06m  on 2 days
    Saved        0h 07m  (1%)
    The old calendar isn't valid: Week 2 Mon is 0h 31m too long, with Alder > Birch.

    Moved Birch from Week 2 Mon to Week 1 Tue (22-day wait)

    """
}

test "a first stop goes to the front, and both calendars' times go by that order" {
  farms: List<Text> = [
    farm("Alder", 0.0, 0.3, "weekly"),
    farm("Birch", 0.4, 0.4, "weekly", first_stop: true),
    farm("Cedar", 0.35, 0.0, "weekly"),
  ]
  expect run_on(practice_file(farms, ["mon"])) == 0
  expect Stdout.out == """
    Day         Driving  Length  Visits in order ([Q] is quarantined)
    Week 1 Mon   3h 20m  4h 50m  Birch > Alder > Cedar
    Week 2 Mon   3h 20m  4h 50m  Birch > Alder > Cedar
    Week 3 Mon   3h 20m  4h 50m  Birch > Alder > Cedar
    Week 4 Mon   3h 20m  4h 50m  Birch > Alder > Cedar

    Old driving  13h 20m  on 4 days
    New driving  13h 20m  on 4 days
    Saved         0h 00m
    No better calendar was found, so this is the old one.

    """
}

test "a row whose first stop isn't in front gives way to the planned route" {
  practice = practice_file([
    farm("Alder", 0.0, 0.3),
    farm("Birch", 0.4, 0.4, "twice_monthly", first_stop: true),
    farm("Cedar", 0.35, 0.0),
    farm("Dahl", 0.1, -0.1, quarantined: true),
    farm("Elm", 0.2, 0.1, "twice_monthly"),
  ])
  typed = "Week 1 Mon Alder > Birch > Cedar > Dahl > Elm\nWeek 3 Tue Elm > Birch\n"
  expect run_keeping(practice, typed) == 0
  expect Stdout.out == """
    Day         Driving  Length  Visits in order ([Q] is quarantined)
    Week 1 Mon   3h 43m  6h 13m  Birch > Alder > Cedar > Elm > Dahl [Q]
    Week 3 Tue   2h 09m  3h 09m  Birch > Elm

    Old driving  5h 52m  on 2 days
    New driving  5h 52m  on 2 days
    Saved        0h 00m
    No better calendar was found, so this is the old one.

    No site's days change.

    """
}

test "one move mends a kept day that its first stop makes too long" {
  farms: List<Text> = [
    farm("Alder", 0.0, 0.3),
    farm("Birch", 0.4, 0.4, first_stop: true),
    farm("Cedar", 0.35, 0.0),
    farm("Dahl", 0.5, -0.1),
  ]
  typed = "Week 1 Mon Dahl\nWeek 2 Tue Alder > Birch > Cedar\n"
  expect run_keeping(practice_file(farms, day_minutes: 270), typed, moves: 1) == 0
  expect Stdout.out == """
    Day         Driving  Length  Visits in order ([Q] is quarantined)
    Week 1 Mon   1h 57m  2h 57m  Cedar > Dahl
    Week 2 Tue   2h 23m  3h 23m  Birch > Alder

    Old driving  5h 14m  on 2 days
    New driving  4h 20m  on 2 days
    Saved        0h 54m  (17%)
    The old calendar isn't valid: Week 2 Tue is 0h 20m too long, with Birch > Alder > Cedar.

    Moved Cedar from Week 2 Tue to Week 1 Mon (20-day wait)

    """
}

test "a first_stop that isn't true or false is refused" {
  value = each(`"yes"`, `"true"`, "1", "0", "null", "[]")
  practice = practice_file([farm("Alder", 0.0, 0.3, first_stop: true)])
  expect run_on(practice.replace("true", value)) == 2 and Stdout.out == ""
  expect only_message().contains("sites[0].first_stop")
}

test "two weekly first stops can't be seen on one day a week" {
  farms: List<Text> = [
    farm("Alder", 0.0, 0.3, "weekly", first_stop: true),
    farm("Birch", 0.4, 0.4, "weekly", first_stop: true),
  ]
  expect run_on(practice_file(farms, ["mon"])) == 1 and Stdout.out == ""
  expect only_message().starts_with("fish-vet: found no calendar that suits the first stops.")
  expect only_message().ends_with(" In the best one, Week 1 Mon has more than one first stop")
}

fn run_with_two_first_stops(moves: Int?) -> u8 {
  practice = practice_file([
    farm("Alder", 0.0, 0.5, first_stop: true),
    farm("Birch", 0.3, 0.4, first_stop: true),
    farm("Cedar", 0.35, 0.1),
  ])
  run_keeping(practice, "Week 1 Tue Cedar\nWeek 2 Mon Alder > Birch\n", moves)
}

test "two settled first stops can't be parted without a move" {
  expect run_with_two_first_stops(none) == 1 and Stdout.out == ""
  expect only_message()
    .ends_with("Week 2 Mon has more than one first stop. That's with --moves 0, and more may help")
}

test "one move parts two settled first stops, though it adds driving" {
  expect run_with_two_first_stops(1) == 0
  expect Stdout.out == """
    Day         Driving  Length  Visits in order ([Q] is quarantined)
    Week 1 Tue   2h 11m  3h 11m  Birch > Cedar
    Week 2 Mon   1h 52m  2h 22m  Alder

    Old driving  3h 50m  on 2 days
    New driving  4h 03m  on 2 days
    Added        0h 13m
    The old calendar isn't valid: Week 2 Mon has more than one first stop.

    Moved Birch from Week 2 Mon to Week 1 Tue (22-day wait)

    """
}

test "a new first stop doesn't join its neighbor, if that's a first stop too" {
  practice = practice_file([
    farm("Alder", 0.0, 0.5, first_stop: true),
    farm("Birch", 0.3, 0.2),
    farm("Cedar", 0.05, 0.55, first_stop: true),
  ])
  expect run_keeping(practice, "Week 1 Mon Alder\nWeek 3 Tue Birch\n") == 0
  expect Stdout.out == """
    Day         Driving  Length  Visits in order ([Q] is quarantined)
    Week 1 Mon   1h 52m  2h 22m  Alder
    Week 3 Tue   2h 31m  3h 31m  Cedar > Birch

    Old driving  3h 14m  on 2 days
    New driving  4h 23m  on 2 days
    Added        1h 09m
    The old calendar isn't valid: Cedar has the wrong number of visits.

    New Cedar on Week 3 Tue

    """
}

fn sick_first_stop(visits: Str) -> List<Text> {
  [
    farm("Alder", 0.0, 1.0, visits, quarantined: true, first_stop: true),
    farm("Birch", 0.1, 1.1),
    farm("Cedar", 0.25, 1.05, quarantined: true),
  ]
}

test "a quarantined first stop is still first, so it's parted from a clean site" {
  typed = "Week 2 Mon Birch > Alder [Q] > Cedar [Q]\n"
  expect run_keeping(practice_file(sick_first_stop("monthly"), ["mon"]), typed, moves: 1) == 0
  expect Stdout.out == """
    Day         Driving  Length  Visits in order ([Q] is quarantined)
    Week 1 Mon   3h 44m  4h 14m  Alder [Q]
    Week 2 Mon   4h 22m  5h 22m  Birch > Cedar [Q]

    Old driving  4h 27m  on 1 day
    New driving  8h 06m  on 2 days
    Added        3h 39m
    The old calendar isn't valid: Week 2 Mon has a clean site after a quarantined one.

    Moved Alder from Week 2 Mon to Week 1 Mon (21-day wait)

    """
}

test "it takes a move to part a quarantined first stop from a settled clean site" {
  typed = "Week 2 Mon Birch > Alder [Q] > Cedar [Q]\n"
  expect run_keeping(practice_file(sick_first_stop("monthly")), typed) == 1 and Stdout.out == ""
  expect only_message().ends_with(
    "Week 2 Mon has a clean site after a quarantined one. That's with --moves 0, and more may help"
  )
}

test "there's no calendar if a quarantined first stop leaves no day for a clean site" {
  expect run_on(practice_file(sick_first_stop("weekly"), ["mon"])) == 1 and Stdout.out == ""
  expect only_message().starts_with("fish-vet: found no calendar that suits the first stops.")
  expect only_message().ends_with("Mon has a clean site after a quarantined one")
}

// A first stop, a site at the same spot, and one on the other side of home.
fn far_sides() -> List<Text> {
  [farm("Alder", 0.6, 0.5, first_stop: true), farm("Birch", -0.6, -0.3), farm("Cedar", 0.6, 0.5)]
}

test "a day that loses a site just skips it, if that's the shorter drive" {
  printout = """
    Day         Driving  Length  Visits in order ([Q] is quarantined)
    Week 2 Mon   5h 26m  7h 26m  Alder > Cedar > Dahl > Birch

    Old driving  8h 42m  on 4 days
    New driving  5h 26m  on 1 day
    Saved        3h 16m  (37%)

    """
  expect run_keeping(practice_file(far_sides(), ["mon"]), printout) == 0
  expect Stdout.out == """
    Day         Driving  Length  Visits in order ([Q] is quarantined)
    Week 2 Mon   5h 23m  6h 53m  Alder > Cedar > Birch

    Old driving  5h 23m  on 1 day
    New driving  5h 23m  on 1 day
    Saved        0h 00m
    No better calendar was found, so this is the old one.

    Dropped Dahl

    """
}

test "a kept day stays as it was when the practice's sites are listed in another order" {
  farms: List<Text> = [
    farm("Dahl", 0.6, -0.6),
    farm("Cedar", 0.6, -0.5, first_stop: true),
    farm("Birch", -0.3, 0.5),
    farm("Alder", 0.5, 0.3),
  ]
  printout = """
    Day         Driving  Length  Visits in order ([Q] is quarantined)
    Week 2 Mon   5h 57m  7h 57m  Cedar > Dahl > Alder > Birch

    Old driving  10h 24m  on 4 days
    New driving   5h 57m  on 1 day
    Saved         4h 27m  (42%)

    """
  expect run_keeping(practice_file(farms, ["mon"]), printout) == 0
  expect Stdout.out == """
    Day         Driving  Length  Visits in order ([Q] is quarantined)
    Week 2 Mon   5h 57m  7h 57m  Cedar > Dahl > Alder > Birch

    Old driving  5h 57m  on 1 day
    New driving  5h 57m  on 1 day
    Saved        0h 00m
    No better calendar was found, so this is the old one.

    No site's days change.

    """
}

test "a row's order isn't kept if it has a clean site after a quarantined one, or only ties" {
  practice = practice_file([
    farm("Alder", 0.0, 0.3),
    farm("Birch", 0.4, 0.4, quarantined: true),
    farm("Cedar", 0.35, 0.0),
    farm("Dahl", 0.0, -0.3),
    farm("Elm", -0.2, -0.5),
  ])
  expect run_keeping(practice, "Week 1 Mon Alder > Birch > Cedar\nWeek 2 Tue Elm > Dahl\n") == 0
  expect Stdout.out == """
    Day         Driving  Length  Visits in order ([Q] is quarantined)
    Week 1 Mon   3h 14m  4h 44m  Alder > Cedar > Birch [Q]
    Week 2 Tue   2h 06m  3h 06m  Dahl > Elm

    Old driving  5h 20m  on 2 days
    New driving  5h 20m  on 2 days
    Saved        0h 00m
    No better calendar was found, so this is the old one.

    No site's days change.

    """
}

test "a kept day that gains a site gets its planned route, and is compared with its row's order" {
  practice = practice_file(far_sides() + [farm("Dahl", 0.1, 0.0)], ["mon"])
  expect run_keeping(practice, "Week 2 Mon Alder > Cedar > Birch\nWeek 3 Mon Dahl\n", moves: 1) == 0
  expect Stdout.out == """
    Day         Driving  Length  Visits in order ([Q] is quarantined)
    Week 2 Mon   5h 26m  7h 26m  Alder > Cedar > Dahl > Birch

    Old driving  5h 47m  on 2 days
    New driving  5h 26m  on 1 day
    Saved        0h 21m  (6%)

    Moved Dahl from Week 3 Mon to Week 2 Mon (21-day wait)

    """
}

test "a bare CR ends a line of the kept calendar" {
  typed = "Week 1 Mon Alder\rWeek 2 Tue Birch > Tanks >5 m\rWeek 4 Tue Cedar\r"
  expect run_keeping(practice_file(three_neighbors("monthly")), typed) == 0
  expect Stdout.out == """
    Day         Driving  Length  Visits in order ([Q] is quarantined)
    Week 1 Mon   3h 44m  4h 14m  Alder
    Week 2 Tue   4h 06m  4h 36m  Birch
    Week 4 Tue   4h 02m  4h 32m  Cedar

    Old driving  11h 52m  on 3 days
    New driving  11h 52m  on 3 days
    Saved         0h 00m
    No better calendar was found, so this is the old one.

    Dropped Tanks >5 m

    """
}

test "sites that are joined by a > without its spaces are refused" {
  typed = "My round\r\nWeek 3 Tue Birch>Alder >cedar\r\n"
  expect run_keeping(practice_file(three_neighbors("monthly")), typed) == 2 and Stdout.out == ""
  expect Log.lines
    == ["fish-vet: calendar.txt: line 2: a > between two sites needs a space on each side"]
}

test "the second line of a wrapped row is refused" {
  typed = "Week 1 Mon Alder\nWeek 3 Tue Birch\n  > Cedar\n"
  expect run_keeping(practice_file(three_neighbors("monthly")), typed) == 2 and Stdout.out == ""
  expect Log.lines
    == ["fish-vet: calendar.txt: line 3: a line can't begin with >, so put each day on one line"]
}

const wont_help =
  "more won't help. No settled site may be made overdue, so try taking one out of the kept calendar"

test "more moves won't help if any other day would make a site overdue" {
  practice = practice_file([
    farm("Alder", 0.0, 1.0, first_stop: true),
    farm("Birch", 0.1, 1.1, first_stop: true),
  ])
  limit = each(2, 1000)
  expect run_keeping(practice, "Week 1 Mon Alder > Birch\n", limit) == 1 and Stdout.out == ""
  expect only_message()
    .ends_with("more than one first stop. That's with --moves {limit}, and {wont_help}")
}

// What a kept calendar may have for a monthly site. Only the first leaves it settled.
type KeptAs = one_visit | no_visit | day_off | two_visits

fn rows_for(name: Str, week: Int, kept_as: KeptAs) -> Text {
  match kept_as {
    :one_visit => "Week {week} Mon {name}\n"
    :no_visit => ""
    :day_off => "Week {week} Sun {name}\n"
    :two_visits => "Week {week} Mon {name}\nWeek {week} Tue {name}\n"
  }
}

test "more moves are suggested just when the limit holds back a settled site" {
  // Far can't be seen within a day, so there's never a calendar.
  practice = practice_file([farm("Far", 0.0, 9.0), farm("Alder", 0.0, 0.1)])
  (far, alder) = (each(KeptAs.all), each(KeptAs.all))
  typed = rows_for("Far", 1, far) + rows_for("Alder", 2, alder) + "Week 3 Mon Weir\n"
  limit = each(0, 1, 2)
  expect run_keeping(practice, typed, limit) == 1

  settled = [far, alder].count(kept_as => kept_as is :one_visit)
  advice = if limit < settled {
    "more may help"
  } else if settled > 0 {
    wont_help
  } else {
    "more won't help"
  }

  expect only_message().ends_with(". That's with --moves {limit}, and {advice}")
}

// This follows README.md's advice for an overdue site.
test "better days that are typed into the new printout stay, with no moves" {
  practice = practice_file(three_neighbors("weekly"), ["mon", "tue", "wed"])
  var typed = "Week 2 Mon Alder\nWeek 4 Mon Alder\n"
  for week in 1..=4 { typed.add("Week {week} Wed Birch > Cedar\n") }
  expect run_keeping(practice, typed, moves: 1) == 0
  expect Stdout.out.ends_with("Week 4 Wed (9-day wait, overdue)\n")

  var edited = Stdout.out.utf8_lossy().replace("Alder > ", "")
  for week in 1..=4 { edited.add("Week {week} Tue Alder\n") }
  Stdout.out.clear()
  expect run_keeping(practice, edited) == 0
  expect Stdout.out.utf8_lossy().count("Tue   3h 44m  4h 14m  Alder\n") == 4
  expect Stdout.out.ends_with("\nNo site's days change.\n")
}

test "the same one of several equally good calendars is always chosen" {
  farms: List<Text> = [
    farm("Alder", 0.0, 1.0, "twice_monthly", quarantined: true),
    farm("Birch", 0.1, 1.1, "twice_monthly"),
    farm("Cedar", 0.25, 1.05),
    farm("Dahl", 0.0, -0.4),
  ]
  expect run_on(practice_file(farms, ["mon", "thu"])) == 0
  expect Stdout.out == """
    Day         Driving  Length  Visits in order ([Q] is quarantined)
    Week 2 Thu   5h 55m  7h 55m  Dahl > Cedar > Birch > Alder [Q]
    Week 4 Thu   4h 11m  5h 11m  Birch > Alder [Q]

    Old driving  21h 12m  on 6 days
    New driving  10h 06m  on 2 days
    Saved        11h 06m  (52%)

    """
}

test "a clean site leaves a quarantined first stop's day, to join a neighbor" {
  practice = practice_file(sick_first_stop("monthly") + [farm("Dahl", 0.3, 0.9)], ["sat", "sun"])
  typed = "Week 1 Sun Dahl\nWeek 4 Sun Birch > Alder > Cedar\n"
  expect run_keeping(practice, typed, moves: 1) == 0
  expect Stdout.out == """
    Day         Driving  Length  Visits in order ([Q] is quarantined)
    Week 1 Sun   4h 21m  5h 21m  Dahl > Birch
    Week 4 Sun   4h 22m  5h 22m  Alder [Q] > Cedar [Q]

    Old driving  7h 59m  on 2 days
    New driving  8h 43m  on 2 days
    Added        0h 44m
    The old calendar isn't valid: Week 4 Sun has a clean site after a quarantined one.

    Moved Birch from Week 4 Sun to Week 1 Sun (7-day wait)

    """
}

test "a site with a bad gap across the month's end moves without counting" {
  farms: List<Text> = [farm("Alder", 0.0, 1.0, "weekly"), farm("Birch", 0.1, 1.1, "weekly")]
  typed = """
    Week 1 Mon Alder
    Week 1 Tue Birch
    Week 2 Tue Alder > Birch
    Week 3 Tue Birch
    Week 3 Wed Alder
    Week 4 Tue Birch
    Week 4 Thu Alder

    """
  expect run_keeping(practice_file(farms, ["mon", "tue", "wed", "thu"]), typed) == 0
  expect Stdout.out == """
    Day         Driving  Length  Visits in order ([Q] is quarantined)
    Week 1 Tue   4h 11m  5h 11m  Alder > Birch
    Week 2 Tue   4h 11m  5h 11m  Alder > Birch
    Week 3 Tue   4h 11m  5h 11m  Alder > Birch
    Week 4 Tue   4h 11m  5h 11m  Alder > Birch

    Old driving  27h 41m  on 7 days
    New driving  16h 44m  on 4 days
    Saved        10h 57m  (39%)
    The old calendar isn't valid: Alder has visits too close or too far apart.

    Moved Alder from Week 1 Mon, Week 2 Tue, Week 3 Wed, Week 4 Thu to Week 1 Tue, Week 2 Tue, Week 3 Tue, Week 4 Tue (5-day wait)

    """
}

test "a site's own name may have a > in it, and a name that ends in one is dropped" {
  farms: List<Text> = [
    farm("Alder", 0.0, 1.0),
    farm("Birch", 0.1, 1.1),
    farm("Birch>Alder", 0.25, 1.05),
  ]
  typed = "Week 1 Mon birch>alder\nWeek 3 Mon Alder > Birch > Alder>\n"
  expect run_keeping(practice_file(farms, ["mon"]), typed) == 0
  expect Stdout.out == """
    Day         Driving  Length  Visits in order ([Q] is quarantined)
    Week 1 Mon   4h 02m  4h 32m  Birch>Alder
    Week 3 Mon   4h 11m  5h 11m  Alder > Birch

    Old driving  8h 13m  on 2 days
    New driving  8h 13m  on 2 days
    Saved        0h 00m
    No better calendar was found, so this is the old one.

    Dropped Alder>

    """
}

fn one_long_visit() -> Text {
  practice_file([farm("Alder", 0.0, 1.0, minutes: 257), farm("Birch", 0.0, -0.1)], ["mon"])
}

test "a visit that's a minute too long for any day is named" {
  expect run_on(one_long_visit()) == 1 and Stdout.out == ""
  expect only_message().ends_with("is 0h 01m too long, with Alder")
}

test "more moves won't help if no site is settled" {
  expect run_keeping(one_long_visit(), "Week 1 Sun Alder > Birch\n") == 1 and Stdout.out == ""
  expect only_message().ends_with("That's with --moves 0, and more won't help")
}

test "a second row for a day is reported with its line" {
  practice = practice_file([farm("Alder", 0.0, 1.0), farm("Birch", 0.1, 1.1)], ["mon"])
  expect run_keeping(practice, "Week 1 Mon Alder\n\nweek 1 MON Birch\n") == 2 and Stdout.out == ""
  expect Log.lines == ["fish-vet: calendar.txt: line 3: this day already has a row"]
}
