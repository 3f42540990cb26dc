// Tests of the whole command, on sites that have to be the first stop of the day.
import ./main { farm, only_message, practice_file, run_keeping, run_on }

with main

fn run_with_two_first_stops(moves: Int?) -> u8 {
  practice = practice_file([
    farm("Alder", 0.0, 0.5, first_stop: true),
    farm("Birch", 0.3, 0.4, first_stop: true),
    farm("Cedar", 0.35, 0.1),
  ])
  run_keeping(practice, "Week 1 Tue Cedar\nWeek 2 Mon Alder > Birch\n", moves)
}

fn sick_first_stop(visits: Str) -> List<Text> {
  [
    farm("Alder", 0.0, 1.0, visits, quarantined: true, first_stop: true),
    farm("Birch", 0.1, 1.1),
    farm("Cedar", 0.25, 1.05, quarantined: true),
  ]
}

// ---- A first stop goes in front

test "a first stop goes to the front, and both calendars' times go by that order" {
  farms: List<Text> = [
    farm("Alder", 0.0, 0.3, "weekly"),
    farm("Birch", 0.4, 0.4, "weekly", first_stop: true),
    farm("Cedar", 0.35, 0.0, "weekly"),
  ]
  expect run_on(practice_file(farms, ["mon"])) == 0
  expect Stdout.out == """
    Day         Driving  Length  Visits in order ([Q] is quarantined)
    Week 1 Mon   3h 20m  4h 50m  Birch > Alder > Cedar
    Week 2 Mon   3h 20m  4h 50m  Birch > Alder > Cedar
    Week 3 Mon   3h 20m  4h 50m  Birch > Alder > Cedar
    Week 4 Mon   3h 20m  4h 50m  Birch > Alder > Cedar

    Old driving  13h 20m  on 4 days
    New driving  13h 20m  on 4 days
    Saved         0h 00m
    No better calendar was found, so this is the old one.

    """
}

test "one move mends a kept day that its first stop makes too long" {
  farms: List<Text> = [
    farm("Alder", 0.0, 0.3),
    farm("Birch", 0.4, 0.4, first_stop: true),
    farm("Cedar", 0.35, 0.0),
    farm("Dahl", 0.5, -0.1),
  ]
  typed = "Week 1 Mon Dahl\nWeek 2 Tue Alder > Birch > Cedar\n"
  expect run_keeping(practice_file(farms, day_minutes: 270), typed, moves: 1) == 0
  expect Stdout.out == """
    Day         Driving  Length  Visits in order ([Q] is quarantined)
    Week 1 Mon   1h 57m  2h 57m  Cedar > Dahl
    Week 2 Tue   2h 23m  3h 23m  Birch > Alder

    Old driving  5h 14m  on 2 days
    New driving  4h 20m  on 2 days
    Saved        0h 54m  (17%)
    The old calendar isn't valid: Week 2 Tue is 0h 20m too long, with Birch > Alder > Cedar.

    Moved Cedar from Week 2 Tue to Week 1 Mon (20-day wait)

    """
}

// ---- Two first stops never share a day

test "two weekly first stops can't be seen on one day a week" {
  farms: List<Text> = [
    farm("Alder", 0.0, 0.3, "weekly", first_stop: true),
    farm("Birch", 0.4, 0.4, "weekly", first_stop: true),
  ]
  expect run_on(practice_file(farms, ["mon"])) == 1 and Stdout.out == ""
  expect only_message().starts_with("fish-vet: found no calendar that suits the first stops.")
  expect only_message().ends_with(" In the best one, Week 1 Mon has more than one first stop")
}

test "two settled first stops can't be parted without a move" {
  expect run_with_two_first_stops(none) == 1 and Stdout.out == ""
  expect only_message()
    .ends_with("Week 2 Mon has more than one first stop. That's with --moves 0, and more may help")
}

test "one move parts two settled first stops, though it adds driving" {
  expect run_with_two_first_stops(1) == 0
  expect Stdout.out == """
    Day         Driving  Length  Visits in order ([Q] is quarantined)
    Week 1 Tue   2h 11m  3h 11m  Birch > Cedar
    Week 2 Mon   1h 52m  2h 22m  Alder

    Old driving  3h 50m  on 2 days
    New driving  4h 03m  on 2 days
    Added        0h 13m
    The old calendar isn't valid: Week 2 Mon has more than one first stop.

    Moved Birch from Week 2 Mon to Week 1 Tue (22-day wait)

    """
}

test "a new first stop doesn't join its neighbor, if that's a first stop too" {
  practice = practice_file([
    farm("Alder", 0.0, 0.5, first_stop: true),
    farm("Birch", 0.3, 0.2),
    farm("Cedar", 0.05, 0.55, first_stop: true),
  ])
  expect run_keeping(practice, "Week 1 Mon Alder\nWeek 3 Tue Birch\n") == 0
  expect Stdout.out == """
    Day         Driving  Length  Visits in order ([Q] is quarantined)
    Week 1 Mon   1h 52m  2h 22m  Alder
    Week 3 Tue   2h 31m  3h 31m  Cedar > Birch

    Old driving  3h 14m  on 2 days
    New driving  4h 23m  on 2 days
    Added        1h 09m
    The old calendar isn't valid: Cedar has the wrong number of visits.

    New Cedar on Week 3 Tue

    """
}

// ---- A quarantined first stop shares no day with a clean site

test "there's no calendar if a quarantined first stop leaves no day for a clean site" {
  expect run_on(practice_file(sick_first_stop("weekly"), ["mon"])) == 1 and Stdout.out == ""
  expect only_message().starts_with("fish-vet: found no calendar that suits the first stops.")
  expect only_message().ends_with("Mon has a clean site after a quarantined one")
}

test "it takes a move to part a quarantined first stop from a settled clean site" {
  typed = "Week 2 Mon Birch > Alder [Q] > Cedar [Q]\n"
  expect run_keeping(practice_file(sick_first_stop("monthly")), typed) == 1 and Stdout.out == ""
  expect only_message().ends_with(
    "Week 2 Mon has a clean site after a quarantined one. That's with --moves 0, and more may help"
  )
}

test "a quarantined first stop is still first, so it's parted from a clean site" {
  typed = "Week 2 Mon Birch > Alder [Q] > Cedar [Q]\n"
  expect run_keeping(practice_file(sick_first_stop("monthly"), ["mon"]), typed, moves: 1) == 0
  expect Stdout.out == """
    Day         Driving  Length  Visits in order ([Q] is quarantined)
    Week 1 Mon   3h 44m  4h 14m  Alder [Q]
    Week 2 Mon   4h 22m  5h 22m  Birch > Cedar [Q]

    Old driving  4h 27m  on 1 day
    New driving  8h 06m  on 2 days
    Added        3h 39m
    The old calendar isn't valid: Week 2 Mon has a clean site after a quarantined one.

    Moved Alder from Week 2 Mon to Week 1 Mon (21-day wait)

    """
}

test "a clean site leaves a quarantined first stop's day, to join a neighbor" {
  practice = practice_file(sick_first_stop("monthly") + [farm("Dahl", 0.3, 0.9)], ["sat", "sun"])
  typed = "Week 1 Sun Dahl\nWeek 4 Sun Birch > Alder > Cedar\n"
  expect run_keeping(practice, typed, moves: 1) == 0
  expect Stdout.out == """
    Day         Driving  Length  Visits in order ([Q] is quarantined)
    Week 1 Sun   4h 21m  5h 21m  Dahl > Birch
    Week 4 Sun   4h 22m  5h 22m  Alder [Q] > Cedar [Q]

    Old driving  7h 59m  on 2 days
    New driving  8h 43m  on 2 days
    Added        0h 44m
    The old calendar isn't valid: Week 4 Sun has a clean site after a quarantined one.

    Moved Birch from Week 4 Sun to Week 1 Sun (7-day wait)

    """
}
