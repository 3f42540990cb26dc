// Tests of the whole command, on whether a day keeps the order of its row in a kept calendar.
import ./main { farm, practice_file, run_keeping }
import ./old_planner { OldPlanner }

with main

// A first stop, a site at the same spot, and one on the other side of home.
fn far_sides() -> List<Text> {
  [farm("Alder", 0.6, 0.5, first_stop: true), farm("Birch", -0.6, -0.3), farm("Cedar", 0.6, 0.5)]
}

// ---- The row's order is kept

test "a day that loses a site just skips it, if that's the shorter drive" {
  printout = """
    Day         Driving  Length  Visits in order ([Q] is quarantined)
    Week 2 Mon   5h 26m  7h 26m  Alder > Cedar > Dahl > Birch

    Old driving  8h 42m  on 4 days
    New driving  5h 26m  on 1 day
    Saved        3h 16m  (37%)

    """
  expect run_keeping(practice_file(far_sides(), ["mon"]), printout) == 0
  expect Stdout.out == """
    Day         Driving  Length  Visits in order ([Q] is quarantined)
    Week 2 Mon   5h 23m  6h 53m  Alder > Cedar > Birch

    Old driving  5h 23m  on 1 day
    New driving  5h 23m  on 1 day
    Saved        0h 00m
    No better calendar was found, so this is the old one.

    Dropped Dahl

    """
}

test "a kept day stays as it was when the practice's sites are listed in another order" {
  farms: List<Text> = [
    farm("Dahl", 0.6, -0.6),
    farm("Cedar", 0.6, -0.5, first_stop: true),
    farm("Birch", -0.3, 0.5),
    farm("Alder", 0.5, 0.3),
  ]
  printout = """
    Day         Driving  Length  Visits in order ([Q] is quarantined)
    Week 2 Mon   5h 57m  7h 57m  Cedar > Dahl > Alder > Birch

    Old driving  10h 24m  on 4 days
    New driving   5h 57m  on 1 day
    Saved         4h 27m  (42%)

    """
  expect run_keeping(practice_file(farms, ["mon"]), printout) == 0
  expect Stdout.out == """
    Day         Driving  Length  Visits in order ([Q] is quarantined)
    Week 2 Mon   5h 57m  7h 57m  Cedar > Dahl > Alder > Birch

    Old driving  5h 57m  on 1 day
    New driving  5h 57m  on 1 day
    Saved        0h 00m
    No better calendar was found, so this is the old one.

    No site's days change.

    """
}

// ---- The planned route is driven

test "a kept printout is ordered by today's quarantines" {
  practice = practice_file([
    farm("Alder", 0.0, 1.0, quarantined: true),
    farm("Birch", 0.1, 1.1),
    farm("Cedar", 0.25, 1.05, "twice_monthly"),
  ])
  printout = """
    Day         Driving  Length  Visits in order ([Q] is quarantined)
    Week 1 Mon   4h 02m  4h 32m  Cedar
    Week 2 Tue   4h 11m  5h 11m  Alder > Birch [Q]
    Week 3 Mon   4h 02m  4h 32m  Cedar

    Old driving  15h 54m  on 4 days
    New driving  12h 15m  on 3 days
    Saved         3h 39m  (22%)

    """
  expect run_keeping(practice, printout) == 0
  expect Stdout.out == """
    Day         Driving  Length  Visits in order ([Q] is quarantined)
    Week 1 Mon   4h 02m  4h 32m  Cedar
    Week 2 Tue   4h 11m  5h 11m  Birch > Alder [Q]
    Week 3 Mon   4h 02m  4h 32m  Cedar

    Old driving  12h 15m  on 3 days
    New driving  12h 15m  on 3 days
    Saved         0h 00m
    No better calendar was found, so this is the old one.

    No site's days change.

    """
  expect OldPlanner.choose_days never called
}

test "a row whose first stop isn't in front gives way to the planned route" {
  practice = practice_file([
    farm("Alder", 0.0, 0.3),
    farm("Birch", 0.4, 0.4, "twice_monthly", first_stop: true),
    farm("Cedar", 0.35, 0.0),
    farm("Dahl", 0.1, -0.1, quarantined: true),
    farm("Elm", 0.2, 0.1, "twice_monthly"),
  ])
  typed = "Week 1 Mon Alder > Birch > Cedar > Dahl > Elm\nWeek 3 Tue Elm > Birch\n"
  expect run_keeping(practice, typed) == 0
  expect Stdout.out == """
    Day         Driving  Length  Visits in order ([Q] is quarantined)
    Week 1 Mon   3h 43m  6h 13m  Birch > Alder > Cedar > Elm > Dahl [Q]
    Week 3 Tue   2h 09m  3h 09m  Birch > Elm

    Old driving  5h 52m  on 2 days
    New driving  5h 52m  on 2 days
    Saved        0h 00m
    No better calendar was found, so this is the old one.

    No site's days change.

    """
}

test "a row's order isn't kept if it has a clean site after a quarantined one, or only ties" {
  practice = practice_file([
    farm("Alder", 0.0, 0.3),
    farm("Birch", 0.4, 0.4, quarantined: true),
    farm("Cedar", 0.35, 0.0),
    farm("Dahl", 0.0, -0.3),
    farm("Elm", -0.2, -0.5),
  ])
  expect run_keeping(practice, "Week 1 Mon Alder > Birch > Cedar\nWeek 2 Tue Elm > Dahl\n") == 0
  expect Stdout.out == """
    Day         Driving  Length  Visits in order ([Q] is quarantined)
    Week 1 Mon   3h 14m  4h 44m  Alder > Cedar > Birch [Q]
    Week 2 Tue   2h 06m  3h 06m  Dahl > Elm

    Old driving  5h 20m  on 2 days
    New driving  5h 20m  on 2 days
    Saved        0h 00m
    No better calendar was found, so this is the old one.

    No site's days change.

    """
}

test "a kept day that gains a site gets its planned route, and is compared with its row's order" {
  practice = practice_file(far_sides() + [farm("Dahl", 0.1, 0.0)], ["mon"])
  expect run_keeping(practice, "Week 2 Mon Alder > Cedar > Birch\nWeek 3 Mon Dahl\n", moves: 1) == 0
  expect Stdout.out == """
    Day         Driving  Length  Visits in order ([Q] is quarantined)
    Week 2 Mon   5h 26m  7h 26m  Alder > Cedar > Dahl > Birch

    Old driving  5h 47m  on 2 days
    New driving  5h 26m  on 1 day
    Saved        0h 21m  (6%)

    Moved Dahl from Week 3 Mon to Week 2 Mon (21-day wait)

    """
}
