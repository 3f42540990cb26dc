import json
import random
import ./helpers { Pond, calendar_of, first_stop, keeping, practice_of, site }
import ./kept { Keep, KeptCalendar }
import ./month { Weekday }
import ./patterns
import ./practice { Description }

expect [hours(0), hours(65), hours(6000)] == ["0h 00m", "1h 05m", "100h 00m"]

test "each day with visits has a line" {
  practice = practice_of([site(:monthly, 300), site(:twice_monthly, 10, quarantined: true)])
  expect calendar_table(practice, calendar_of([[7], [7, 21]])) == """
    Day         Driving   Length  Visits in order ([Q] is quarantined)
    Week 2 Mon  10h 00m  11h 00m  Pond 0 > Pond 1 [Q]
    Week 4 Mon   0h 20m   0h 50m  Pond 1 [Q]

    """
}

test "every day of the month is printed under its own name, to the last Sunday" {
  practice = practice_of(List.filled(28, site(:monthly, 10)))
  lines = calendar_table(practice, calendar_of(List.filled_by(28, day => [Day(day)]))).lines()
  expect lines.size == 1 + 28

  var day = 0
  for week in 1..=4 {
    for weekday in ["Mon", "Tue", "Wed", "Thu", "Fri", "Sat", "Sun"] {
      expect lines[1 + day] == "Week {week} {weekday}   0h 20m  0h 50m  Pond {day}"
      day += 1
    }
  }
}

expect difference_row(300, 100) == ["Saved", "3h 20m", "(66%)"]
expect difference_row(0, 0) == ["Saved", "0h 00m"]
expect difference_row(100, 130) == ["Added", "0h 30m"]

test "each breach is told with its day or its site" {
  practice = practice_of([site(:monthly, 300), site(:monthly, 10, quarantined: true)])
  days = calendar_of([[27], [27]])
  told: List<(Breach, Text)> = [
    (:bad_order(0, :unknown_site), "Week 1 Mon has a site that doesn't exist"),
    (:bad_order(1, :several_first_stops), "Week 1 Tue has more than one first stop"),
    (:bad_order(2, :late_first_stop), "Week 1 Wed has a first stop after another site"),
    (
      :bad_order(8, :clean_after_quarantined),
      "Week 2 Tue has a clean site after a quarantined one",
    ),
    (:day_off(19), "Week 3 Sat is a day off"),
    (:long_day(27), "Week 4 Sun is 3h 00m too long, with Pond 0 > Pond 1 [Q]"),
    (:wrong_visit_count(0), "Pond 0 has the wrong number of visits"),
    (:bad_gap(1), "Pond 1 has visits too close or too far apart"),
  ]
  for (breach, text) in told { expect breach_text(practice, days, breach) == text }
}

test "more moves won't help at the highest limit, even if more sites than that are settled" {
  practice = practice_of(List.filled(1001, site(:monthly, 10)))
  days = calendar_of(List.filled(1001, [0]))
  expect advice_on_moves(practice, keeping(days, 999)) == "more may help"
  expect advice_on_moves(practice, keeping(days, 1000))
    == "more won't help. No settled site may be made overdue, so try taking one out of the kept calendar"
}

type FewPonds = List<Pond> where it.size <= 8
type Week = List<Weekday> where 1 <= it.size <= 7

// Reads a line such as "Week 2 Mon  0h 20m  0h 50m  Pond 0 > Pond 1 [Q]" as its day and its stops.
fn read_line(line: Str) -> (Int, List<Text>) {
  words = line.words().list()
  week = words[1].to_int() else panic("expected a week's number")
  weekday = ["Mon", "Tue", "Wed", "Thu", "Fri", "Sat", "Sun"].find(words[2])
    else panic("expected a weekday")
  (7 * (week - 1) + weekday, words[7..].join(" ").split_text(" > ").map(stop => "{stop}"))
}

// This reads the text as the vet would, and doesn't look at the calendar behind it.
test "on any working week, the printed days keep the rules" (ponds: FewPonds, week: Week) {
  // These are close enough to be seen in one day, so there's always a calendar.
  sites = ponds.map(pond => site(pond.visits, pond.east / 3, pond.north / 3, pond.quarantined))
  practice = practice_of(sites, day_minutes: 1440, workdays: week)
  (table, _) = plan_text(Plan(practice, effort: 3000)).cut_text("\n\n")
  var days_by_stop = Map<Text, List<Int>>()
  for line in table.lines()[1..] {
    (day, stops) = read_line(line)
    expect week.has(Weekday.all[day % 7])
    expect stops.map(stop => stop.ends_with("[Q]")).is_sorted()
    for stop in stops { days_by_stop.get_or_insert(stop, []).push(day) }
  }

  expect days_by_stop.size == ponds.size
  for place, pond in ponds {
    (visits, usual_gap, leeway) = match pond.visits {
      :weekly => (4, 7, 1)
      :twice_monthly => (2, 14, 2)
      :monthly => (1, 28, 0)
    }

    days = days_by_stop[if pond.quarantined { "Pond {place} [Q]" } else { "Pond {place}" }]
    expect days.size == visits
    for at, next in days[1..] + [days[0] + 28] {
      expect (next - days[at] - usual_gap).abs() <= leeway
    }
  }
}

// Each can have a weekday of its own, with one to spare, so there's always a calendar.
type FirstPonds = List<Pond> where it.size <= 4

test "a first stop is printed first, and never before a clean site if it's quarantined" (
  firsts: FirstPonds,
  others: FewPonds,
) {
  plain = (firsts + others).map(
    pond => site(pond.visits, pond.east / 3, pond.north / 3, pond.quarantined)
  )
  sites = plain[..firsts.size].map(pond => first_stop(pond)) + plain[firsts.size..]
  practice = practice_of(sites, day_minutes: 1440)
  (table, _) = plan_text(Plan(practice, effort: 30_000)).cut_text("\n\n")
  rows = table.lines()[1..].map(line => read_line(line).1)
  for stops in rows { expect stops.map(stop => stop.ends_with("[Q]")).is_sorted() }
  for place, pond in firsts {
    name = if pond.quarantined { "Pond {place} [Q]" } else { "Pond {place}" }
    expect rows.filter_map(stops => stops.find(name)) == List.filled(pond.visits.visits, 0)
  }

  expect_round_trip(practice, effort: 30_000)
}

// What names are drawn from: the calendar's own marks, whole and in parts, and unseen characters.
table Piece | text: Str {
  word      | "Mill"
  space     | " "
  no_break  | "\u{a0}"
  tab       | "\t"
  escape    | "\u{1b}"
  arrow     | ">"
  separator | " > "
  mark      | "[Q]"
  mark_head | "[Q"
  mark_tail | "]"
  direction | "\u{200e}"
  no_width  | "\u{200b}"
}

type OddName = List<Piece> where it.size <= 4
type OddSites = List<(OddName, Bool)> where it.size <= 12

// Adds each site to a practice file, unless the file would then be refused.
fn accepted_practice(odd_sites: OddSites) -> Practice {
  var accepted = practice_of([]), entries = List<Text>()
  for (pieces, quarantined) in odd_sites {
    name = json.encode(pieces.map(piece => piece.text).join(""))
    entry = """
      \{"name": {name}, "quarantined": {quarantined},
        "at": \{"lat": 0, "lon": 0}, "visits": "monthly", "minutes": 1}
      """
    source = """
      \{"home": \{"lat": 0, "lon": 0}, "speed_kmh": 60, "day_minutes": 480,
        "sites": [{(entries + [entry]).join(",")}]}
      """
    accepted = Practice.parse(source) catch _ { continue }
    entries.push(entry)
  }

  accepted
}

// Prints a day that has every site, and returns the words that the vet sees at each stop.
fn stops_as_seen(practice: Practice) -> List<List<Text>> {
  one_day = calendar_of(List.filled(practice.sites.size, [Day(0)]))
  line = calendar_table(practice, one_day).lines().get(1) else return []
  seen = line.replace("\u{200b}", "").replace("\u{a0}", " ")
  words = seen.words().map(word => "{word}")
  words[7..].split_where(word => word == ">").map(stop => copy stop)
}

fn expect_readable_stops(sites: OddSites) {
  practice = accepted_practice(sites)
  stops = stops_as_seen(practice)

  // Each site is one stop, with [Q] only if it's quarantined.
  expect stops.map(words => words.join(" ").count("[Q]"))
    == practice.sites.map(site => if site.quarantined { 1 } else { 0 })

  // Each stop can be seen, and told from the others.
  names = stops.map(words => words.filter(word => word != "[Q]"))
  expect names.all(name => not name.is_empty())
  expect Set.of(names).size == names.size
}

test "whatever their names, the printed stops can't be misread" (sites: OddSites) {
  expect_readable_stops(sites)
}

// Drawn names seldom hide a character inside a mark, or nearly repeat each other.
test "no name of three pieces can be misread, beside a plain one" {
  name: OddName = [each(Piece.all), each(Piece.all), each(Piece.all)]
  expect_readable_stops([([:word], false), (name, each(false, true))])
}

fn expect_round_trip(practice: Practice, effort: Int = 3000) {
  plan = Plan(practice, effort)
  if practice.sites.is_empty() { return }

  keep = Keep { calendar: KeptCalendar.parse(practice, plan_text(plan)), move_limit: 0 }
  again = Plan(practice, effort: 3000, keep: keep)
  expect again.days == plan.days
  expect plan_text(again).ends_with("this is the old one.\n\nNo site's days change.\n")
}

test "on any working week, a printout given back gives the same calendar" (
  ponds: FewPonds,
  week: Week,
) {
  sites = ponds.map(pond => site(pond.visits, pond.east / 3, pond.north / 3, pond.quarantined))
  expect_round_trip(practice_of(sites, day_minutes: 1440, workdays: week))
}

test "whatever the names, a printout given back gives the same calendar" (sites: OddSites) {
  expect_round_trip(accepted_practice(sites))
}

test "any name of three pieces is read back from a printed row, wherever it is in the row" {
  name: OddName = [each(Piece.all), each(Piece.all), each(Piece.all)]
  practice = accepted_practice([([:word], false), (name, each(false, true))])
  var days = calendar.empty()
  days[0] = List.filled_by(practice.sites.size, at => Place(at))
  days[1] = days[0].reversed()
  expect KeptCalendar.parse(practice, calendar_table(practice, days))
    == KeptCalendar { days, dropped: [] }
}

// Each site has a rank in the edited practice file, or none if it's dropped.
type EditedPonds = List<(Pond, u8?)> where it.size <= 10

test "dropping or reordering sites never makes a day of a kept printout longer" (
  ponds: EditedPonds,
  has_first_stop: Bool,
) {
  var sites =
    ponds.map(((pond, _)) => site(pond.visits, pond.east / 3, pond.north / 3, pond.quarantined))
  if has_first_stop and not sites.is_empty() { sites[0] = first_stop(sites[0]) }
  ranks = ponds.map(((_, rank)) => rank)
  expect_no_longer_day(practice_of(sites, day_minutes: 1440), ranks)
}

// Drawn practices are seldom busy enough for the old planner's order to change much. These sites
// are on a coarse grid, since it's in a tie that the planner goes by the order of the file.
test "no day of a busy printout gets longer when sites are dropped or reordered" {
  var rng = random.new(each(0..40))
  var sites = List.filled_by(16, _ => {
    site(:twice_monthly, 10 * rng.between(-4, 4), 10 * rng.between(-4, 4), rng.chance(0.2))
  })

  if rng.chance(0.5) { sites[0] = first_stop(sites[0]) }
  drop_chance = each(0.0, 0.2)
  ranks = sites.map(_ => if rng.chance(drop_chance) { none } else { u8.of(rng.below(256)) })
  expect_no_longer_day(practice_of(sites, day_minutes: 720), ranks)
}

fn expect_no_longer_day(practice: Practice, ranks: [u8?]) {
  if practice.sites.is_empty() { return }
  printed = Plan(practice, effort: 30_000)

  staying = List.filled_by(ranks.size, at => at).filter(at => ranks[at] is not none)
  edited = Practice(Description {
    home: practice.home_at,
    speed_kmh: practice.speed_kmh,
    day_minutes: practice.day_minutes,
    sites: staying.sorted_by(at => ranks[at] else 0).map(at => practice.sites[at]),
  })

  keep = Keep { calendar: KeptCalendar.parse(edited, plan_text(printed)), move_limit: 0 }
  for day, route in Plan(edited, effort: 3000, keep: keep).days {
    expect route_driving(edited, route) <= route_driving(practice, printed.days[day])
    expect day_length(edited, route) <= day_length(practice, printed.days[day])
  }
}

// Each site has a pattern that suits it, or else any days at all.
type KeptPonds = List<(Pond, u8, Set<Day>?)> where it.size <= 6

fn spelled_days(days: [Int]) -> Text { days.map(day => day_name(Day(day))).join(", ") }

// This compares the two calendars as the vet would, from their text.
test "the list has just the changes, and few settled sites move, none overdue" (
  ponds: KeptPonds,
  allowed: u8,
) {
  sites =
    ponds.map(((pond, _, _)) => site(pond.visits, pond.east / 3, pond.north / 3, pond.quarantined))
  practice = practice_of(sites, day_minutes: 1440)
  suitable = sites.map(site => patterns.acceptable(practice, site.visits))
  old_visits = List.filled_by(ponds.size, place => {
    (_, choice, any_days) = ponds[place]
    any_days.map(days => days.keys().sorted()) else suitable[place][choice % suitable[place].size]
  })

  limit = allowed % 4
  keep = keeping(calendar_of(old_visits), limit)
  parts =
    plan_text(Plan(practice, effort: 9000, keep: keep)).split_text("\n\n").map(part => "{part}")
  rows = parts[0].lines()[1..].map(line => read_line(line))

  var expected = List<Text>(), settled_moves = 0
  for place, visits in old_visits {
    name = "Pond {place}"
    from = visits.map(day => Int(day))
    to = rows.filter(((_, stops)) => stops.has(name) or stops.has("{name} [Q]")).map(row => row.0)
    if to == from { continue }
    last = from.last() else {
      expected.push("New {name} on {spelled_days(to)}")
      continue
    }

    wait = 28 - last + to[0]
    is_overdue = wait > [8, 16, 28][Int(sites[place].visits)]
    note = if is_overdue { "{wait}-day wait, overdue" } else { "{wait}-day wait" }
    expected.push("Moved {name} from {spelled_days(from)} to {spelled_days(to)} ({note})")
    if suitable[place].has(visits) {
      settled_moves += 1
      expect not is_overdue
    }
  }

  expect settled_moves <= limit
  expect parts[2]
    == if expected.is_empty() { "No site's days change.\n" } else { expected.join("\n") + "\n" }
}
