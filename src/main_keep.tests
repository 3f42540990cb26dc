// Tests of the whole command with --keep: who moves, and who has to be phoned.
import ./main { farm, one_long_visit, only_message, practice_file, run_keeping, three_neighbors }

with main

fn run_with_a_long_day(moves: Int?) -> u8 {
  practice = practice_file([
    farm("Alder", 0.0, 1.0, minutes: 200),
    farm("Birch", 0.1, 1.1, minutes: 60),
    farm("Cedar", 0.25, 1.05, minutes: 60),
  ])
  run_keeping(practice, "Week 1 Tue Cedar\nWeek 2 Mon Alder > Birch\n", moves)
}

const wont_help =
  "more won't help. No settled site may be made overdue, so try taking one out of the kept calendar"

// What a kept calendar may have for a monthly site. Only the first leaves it settled.
type KeptAs = one_visit | no_visit | day_off | two_visits

fn rows_for(name: Str, week: Int, kept_as: KeptAs) -> Text {
  match kept_as {
    :one_visit => "Week {week} Mon {name}\n"
    :no_visit => ""
    :day_off => "Week {week} Sun {name}\n"
    :two_visits => "Week {week} Mon {name}\nWeek {week} Tue {name}\n"
  }
}

// ---- With no moves

test "a new site joins a kept calendar, and a name that's gone is dropped" {
  practice = practice_file([
    farm("Alder", 0.0, 1.0),
    farm("Birch Coulee", 0.1, -1.1),
    farm("Cedar", 0.25, 1.05),
  ])
  typed = "My round\nweek 2 tue Old Mill [Q] > ALDER\n  Week 4 Mon  birch  coulee\nWeek 3 Mon Old Mill [Q]\n"
  expect run_keeping(practice, typed) == 0
  expect Stdout.out == """
    Day         Driving  Length  Visits in order ([Q] is quarantined)
    Week 2 Tue   4h 22m  5h 22m  Alder > Cedar
    Week 4 Mon   4h 06m  4h 36m  Birch Coulee

    Old driving  7h 50m  on 2 days
    New driving  8h 28m  on 2 days
    Added        0h 38m
    The old calendar isn't valid: Cedar has the wrong number of visits.

    New Cedar on Week 2 Tue
    Dropped Old Mill

    """
}

test "a site on a day off moves without counting, and is said to be overdue" {
  practice = practice_file(
    [farm("Alder", 0.0, 1.0), farm("Birch", 0.1, 1.1), farm("Dahl", 0.0, -0.5)],
    ["tue"],
  )
  expect run_keeping(practice, "Week 1 Mon Alder\nWeek 2 Tue Birch\nWeek 4 Tue Dahl\n") == 0
  expect Stdout.out == """
    Day         Driving  Length  Visits in order ([Q] is quarantined)
    Week 2 Tue   4h 11m  5h 11m  Alder > Birch
    Week 4 Tue   1h 52m  2h 22m  Dahl

    Old driving  9h 42m  on 3 days
    New driving  6h 03m  on 2 days
    Saved        3h 39m  (37%)
    The old calendar isn't valid: Week 1 Mon is a day off.

    Moved Alder from Week 1 Mon to Week 2 Tue (36-day wait, overdue)

    """
}

test "a site with a bad gap across the month's end moves without counting" {
  farms: List<Text> = [farm("Alder", 0.0, 1.0, "weekly"), farm("Birch", 0.1, 1.1, "weekly")]
  typed = """
    Week 1 Mon Alder
    Week 1 Tue Birch
    Week 2 Tue Alder > Birch
    Week 3 Tue Birch
    Week 3 Wed Alder
    Week 4 Tue Birch
    Week 4 Thu Alder

    """
  expect run_keeping(practice_file(farms, ["mon", "tue", "wed", "thu"]), typed) == 0
  expect Stdout.out == """
    Day         Driving  Length  Visits in order ([Q] is quarantined)
    Week 1 Tue   4h 11m  5h 11m  Alder > Birch
    Week 2 Tue   4h 11m  5h 11m  Alder > Birch
    Week 3 Tue   4h 11m  5h 11m  Alder > Birch
    Week 4 Tue   4h 11m  5h 11m  Alder > Birch

    Old driving  27h 41m  on 7 days
    New driving  16h 44m  on 4 days
    Saved        10h 57m  (39%)
    The old calendar isn't valid: Alder has visits too close or too far apart.

    Moved Alder from Week 1 Mon, Week 2 Tue, Week 3 Wed, Week 4 Thu to Week 1 Tue, Week 2 Tue, Week 3 Tue, Week 4 Tue (5-day wait)

    """
}

test "the list follows the practice's order, has no marks, and can't be given control characters" {
  practice = practice_file([
    farm("Dahl", 0.0, 1.0, "twice_monthly", quarantined: true),
    farm(`Elm\nWeek 1 Mon`, 0.0, 1.0, "twice_monthly", quarantined: true),
    farm("Alder", 0.0, 1.0, "twice_monthly"),
    farm("Fir", 0.0, 1.0, "twice_monthly"),
  ])
  typed = "Week 3 Tue Weir\u{1b}[2J [Q] > Alder\nWeek 1 Tue Alder > Dam > Dahl [Q]\nWeek 4 Mon Dahl"
  expect run_keeping(practice, typed) == 0
  expect Stdout.out.ends_with("""


    Moved Dahl from Week 1 Tue, Week 4 Mon to Week 1 Tue, Week 3 Tue (8-day wait)
    New Elm\u{fffd}Week 1 Mon on Week 1 Tue, Week 3 Tue
    New Fir on Week 1 Tue, Week 3 Tue
    Dropped Weir\u{fffd}[2J
    Dropped Dam

    """)
}

test "a kept calendar may have none of the practice's sites, or the practice none at all" {
  farms: List<Text> = [farm("Alder", 0.0, 1.0)]
  expect run_keeping(practice_file(farms[..each(0, 1)]), "Week 1 Mon Weir") == 0
  expect Stdout.out.contains("Old driving  0h 00m  on 0 days")
    and Stdout.out.ends_with("\nDropped Weir\n")
}

test "a bare CR ends a line of the kept calendar" {
  typed = "Week 1 Mon Alder\rWeek 2 Tue Birch > Tanks >5 m\rWeek 4 Tue Cedar\r"
  expect run_keeping(practice_file(three_neighbors("monthly")), typed) == 0
  expect Stdout.out == """
    Day         Driving  Length  Visits in order ([Q] is quarantined)
    Week 1 Mon   3h 44m  4h 14m  Alder
    Week 2 Tue   4h 06m  4h 36m  Birch
    Week 4 Tue   4h 02m  4h 32m  Cedar

    Old driving  11h 52m  on 3 days
    New driving  11h 52m  on 3 days
    Saved         0h 00m
    No better calendar was found, so this is the old one.

    Dropped Tanks >5 m

    """
}

test "a site's own name may have a > in it, and a name that ends in one is dropped" {
  farms: List<Text> = [
    farm("Alder", 0.0, 1.0),
    farm("Birch", 0.1, 1.1),
    farm("Birch>Alder", 0.25, 1.05),
  ]
  typed = "Week 1 Mon birch>alder\nWeek 3 Mon Alder > Birch > Alder>\n"
  expect run_keeping(practice_file(farms, ["mon"]), typed) == 0
  expect Stdout.out == """
    Day         Driving  Length  Visits in order ([Q] is quarantined)
    Week 1 Mon   4h 02m  4h 32m  Birch>Alder
    Week 3 Mon   4h 11m  5h 11m  Alder > Birch

    Old driving  8h 13m  on 2 days
    New driving  8h 13m  on 2 days
    Saved        0h 00m
    No better calendar was found, so this is the old one.

    Dropped Alder>

    """
}

// This follows README.md's advice for an overdue site.
test "better days that are typed into the new printout stay, with no moves" {
  practice = practice_file(three_neighbors("weekly"), ["mon", "tue", "wed"])
  var typed = "Week 2 Mon Alder\nWeek 4 Mon Alder\n"
  for week in 1..=4 { typed.add("Week {week} Wed Birch > Cedar\n") }
  expect run_keeping(practice, typed, moves: 1) == 0
  expect Stdout.out.ends_with("Week 4 Wed (9-day wait, overdue)\n")

  var edited = Stdout.out.utf8_lossy().replace("Alder > ", "")
  for week in 1..=4 { edited.add("Week {week} Tue Alder\n") }
  Stdout.out.clear()
  expect run_keeping(practice, edited) == 0
  expect Stdout.out.utf8_lossy().count("Tue   3h 44m  4h 14m  Alder\n") == 4
  expect Stdout.out.ends_with("\nNo site's days change.\n")
}

// ---- With moves

test "one site moves to join two, however many may move" {
  typed = "Week 1 Mon Cedar\nWeek 1 Tue Alder > Birch\nWeek 3 Mon Cedar\nWeek 3 Tue Alder > Birch\n"
  expect run_keeping(practice_file(three_neighbors("twice_monthly")), typed, moves: each(1, 1000))
    == 0
  expect Stdout.out == """
    Day         Driving  Length  Visits in order ([Q] is quarantined)
    Week 1 Tue   4h 27m  5h 57m  Alder > Birch > Cedar
    Week 3 Tue   4h 27m  5h 57m  Alder > Birch > Cedar

    Old driving  16h 26m  on 4 days
    New driving   8h 54m  on 2 days
    Saved         7h 32m  (45%)

    Moved Cedar from Week 1 Mon, Week 3 Mon to Week 1 Tue, Week 3 Tue (15-day wait)

    """
}

test "two sites move to join one that would be overdue if it joined them" {
  typed = "Week 1 Tue Cedar\nWeek 3 Mon Alder > Birch\n"
  expect run_keeping(practice_file(three_neighbors("monthly")), typed, moves: 2) == 0
  expect Stdout.out == """
    Day         Driving  Length  Visits in order ([Q] is quarantined)
    Week 1 Tue   4h 27m  5h 57m  Alder > Birch > Cedar

    Old driving  8h 13m  on 2 days
    New driving  4h 27m  on 1 day
    Saved        3h 46m  (45%)

    Moved Alder from Week 3 Mon to Week 1 Tue (15-day wait)
    Moved Birch from Week 3 Mon to Week 1 Tue (15-day wait)

    """
}

test "one move mends a kept day that's too long" {
  expect run_with_a_long_day(1) == 0
  expect Stdout.out == """
    Day         Driving  Length  Visits in order ([Q] is quarantined)
    Week 1 Tue   4h 22m  6h 22m  Cedar > Birch
    Week 2 Mon   3h 44m  7h 04m  Alder

    Old driving  8h 13m  on 2 days
    New driving  8h 06m  on 2 days
    Saved        0h 07m  (1%)
    The old calendar isn't valid: Week 2 Mon is 0h 31m too long, with Alder > Birch.

    Moved Birch from Week 2 Mon to Week 1 Tue (22-day wait)

    """
}

// ---- No calendar fits within the limit

test "a kept day that's too long can't be mended without a move" {
  expect run_with_a_long_day(none) == 1 and Stdout.out == ""
  expect only_message()
    .starts_with("fish-vet: found no calendar that fits the working day. In the best one,")
  expect only_message()
    .ends_with("too long, with Alder > Birch. That's with --moves 0, and more may help")
}

test "more moves won't help if no site is settled" {
  expect run_keeping(one_long_visit(), "Week 1 Sun Alder > Birch\n") == 1 and Stdout.out == ""
  expect only_message().ends_with("That's with --moves 0, and more won't help")
}

test "more moves won't help if any other day would make a site overdue" {
  practice = practice_file([
    farm("Alder", 0.0, 1.0, first_stop: true),
    farm("Birch", 0.1, 1.1, first_stop: true),
  ])
  limit = each(2, 1000)
  expect run_keeping(practice, "Week 1 Mon Alder > Birch\n", limit) == 1 and Stdout.out == ""
  expect only_message()
    .ends_with("more than one first stop. That's with --moves {limit}, and {wont_help}")
}

test "more moves are suggested just when the limit holds back a settled site" {
  // Far can't be seen within a day, so there's never a calendar.
  practice = practice_file([farm("Far", 0.0, 9.0), farm("Alder", 0.0, 0.1)])
  (far, alder) = (each(KeptAs.all), each(KeptAs.all))
  typed = rows_for("Far", 1, far) + rows_for("Alder", 2, alder) + "Week 3 Mon Weir\n"
  limit = each(0, 1, 2)
  expect run_keeping(practice, typed, limit) == 1

  settled = [far, alder].count(kept_as => kept_as is :one_visit)
  advice = if limit < settled {
    "more may help"
  } else if settled > 0 {
    wont_help
  } else {
    "more won't help"
  }

  expect only_message().ends_with(". That's with --moves {limit}, and {advice}")
}
