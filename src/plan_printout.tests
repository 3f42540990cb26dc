// Tests of the whole plan on generated practices. They read its printout as the vet would, or give
// it back as a kept calendar.
import random
import ./calendar { day_length, route_driving }
import ./helpers {
  FewPonds, Pond, calendar_of, first_stop, keeping, nearby_sites_of, practice_of, site,
}
import ./kept { Keep, KeptCalendar }
import ./month { Day, Weekday }
import ./odd_names { OddSites, accepted_practice }
import ./patterns
import ./plan { Plan }
import ./practice { Description, Practice }
import ./report { plan_text }

type Week = List<Weekday> where 1 <= it.size <= 7

// Each can have a weekday of its own, with one to spare, so there's always a calendar.
type FirstPonds = List<Pond> where it.size <= 4

// Each site has a rank in the edited practice file, or none if it's dropped.
type EditedPonds = List<(Pond, u8?)> where it.size <= 10

// Each site has a pattern that suits it, or else any days at all.
type KeptPonds = List<(Pond, u8, Set<Day>?)> where it.size <= 6

const weekday_names: List<Text> = ["Mon", "Tue", "Wed", "Thu", "Fri", "Sat", "Sun"]

// Reads a line such as "Week 2 Mon  0h 20m  0h 50m  Pond 0 > Pond 1 [Q]" as its day and its stops.
fn read_line(line: Str) -> (Int, List<Text>) {
  words = line.words().list()
  week = words[1].to_int() else panic("expected a week's number")
  weekday = weekday_names.find(words[2]) else panic("expected a weekday")
  (7 * (week - 1) + weekday, words[7..].join(" ").split_text(" > ").map(stop => "{stop}"))
}

fn spelled_days(days: [Int]) -> Text {
  days.map(day => "Week {day / 7 + 1} {weekday_names[day % 7]}").join(", ")
}

fn expect_round_trip(practice: Practice, effort: Int = 3000) {
  plan = Plan(practice, effort)
  if practice.sites.is_empty() { return }

  keep = Keep { calendar: KeptCalendar.parse(practice, plan_text(plan)), move_limit: 0 }
  again = Plan(practice, effort: 3000, keep: keep)
  expect again.days == plan.days
  expect plan_text(again).ends_with("this is the old one.\n\nNo site's days change.\n")
}

fn expect_no_longer_day(practice: Practice, ranks: [u8?]) {
  if practice.sites.is_empty() { return }
  printed = Plan(practice, effort: 30_000)

  staying = List.filled_by(ranks.size, at => at).filter(at => ranks[at] is not none)
  edited = Practice(Description {
    home: practice.home_at,
    speed_kmh: practice.speed_kmh,
    day_minutes: practice.day_minutes,
    sites: staying.sorted_by(at => ranks[at] else 0).map(at => practice.sites[at]),
  })

  keep = Keep { calendar: KeptCalendar.parse(edited, plan_text(printed)), move_limit: 0 }
  for day, route in Plan(edited, effort: 3000, keep: keep).days {
    expect route_driving(edited, route) <= route_driving(practice, printed.days[day])
    expect day_length(edited, route) <= day_length(practice, printed.days[day])
  }
}

// ---- Reading a printout

// This reads the text as the vet would, and doesn't look at the calendar behind it.
test "on any working week, the printed days keep the rules" (ponds: FewPonds, week: Week) {
  practice = practice_of(nearby_sites_of(ponds), day_minutes: 1440, workdays: week)
  (table, _) = plan_text(Plan(practice, effort: 3000)).cut_text("\n\n")
  var days_by_stop = Map<Text, List<Int>>()
  for line in table.lines()[1..] {
    (day, stops) = read_line(line)
    expect week.has(Weekday.all[day % 7])
    expect stops.map(stop => stop.ends_with("[Q]")).is_sorted()
    for stop in stops { days_by_stop.get_or_insert(stop, []).push(day) }
  }

  expect days_by_stop.size == ponds.size
  for place, pond in ponds {
    (visits, usual_gap, leeway) = match pond.visits {
      :weekly => (4, 7, 1)
      :twice_monthly => (2, 14, 2)
      :monthly => (1, 28, 0)
    }

    days = days_by_stop[if pond.quarantined { "Pond {place} [Q]" } else { "Pond {place}" }]
    expect days.size == visits
    for at, next in days[1..] + [days[0] + 28] {
      expect (next - days[at] - usual_gap).abs() <= leeway
    }
  }
}

test "a first stop is printed first, and never before a clean site if it's quarantined" (
  firsts: FirstPonds,
  others: FewPonds,
) {
  plain = nearby_sites_of(firsts + others)
  sites = plain[..firsts.size].map(pond => first_stop(pond)) + plain[firsts.size..]
  practice = practice_of(sites, day_minutes: 1440)
  (table, _) = plan_text(Plan(practice, effort: 30_000)).cut_text("\n\n")
  rows = table.lines()[1..].map(line => read_line(line).1)
  for stops in rows { expect stops.map(stop => stop.ends_with("[Q]")).is_sorted() }
  for place, pond in firsts {
    name = if pond.quarantined { "Pond {place} [Q]" } else { "Pond {place}" }
    expect rows.filter_map(stops => stops.find(name)) == List.filled(pond.visits.visits, 0)
  }

  expect_round_trip(practice, effort: 30_000)
}

// This compares the two calendars as the vet would, from their text.
test "the list has just the changes, and few settled sites move, none overdue" (
  ponds: KeptPonds,
  allowed: u8,
) {
  sites = nearby_sites_of(ponds.map(((pond, _, _)) => pond))
  practice = practice_of(sites, day_minutes: 1440)
  suitable = sites.map(site => patterns.acceptable(practice, site.visits))
  old_visits = List.filled_by(ponds.size, place => {
    (_, choice, any_days) = ponds[place]
    any_days.map(days => days.keys().sorted()) else suitable[place][choice % suitable[place].size]
  })

  limit = allowed % 4
  keep = keeping(calendar_of(old_visits), limit)
  parts =
    plan_text(Plan(practice, effort: 9000, keep: keep)).split_text("\n\n").map(part => "{part}")
  rows = parts[0].lines()[1..].map(line => read_line(line))

  var expected = List<Text>(), settled_moves = 0
  for place, visits in old_visits {
    name = "Pond {place}"
    from = visits.map(day => Int(day))
    to = rows.filter(((_, stops)) => stops.has(name) or stops.has("{name} [Q]")).map(row => row.0)
    if to == from { continue }
    last = from.last() else {
      expected.push("New {name} on {spelled_days(to)}")
      continue
    }

    wait = 28 - last + to[0]
    is_overdue = wait > [8, 16, 28][Int(sites[place].visits)]
    note = if is_overdue { "{wait}-day wait, overdue" } else { "{wait}-day wait" }
    expected.push("Moved {name} from {spelled_days(from)} to {spelled_days(to)} ({note})")
    if suitable[place].has(visits) {
      settled_moves += 1
      expect not is_overdue
    }
  }

  expect settled_moves <= limit
  expect parts[2]
    == if expected.is_empty() { "No site's days change.\n" } else { expected.join("\n") + "\n" }
}

// ---- Giving a printout back

test "on any working week, a printout given back gives the same calendar" (
  ponds: FewPonds,
  week: Week,
) {
  expect_round_trip(practice_of(nearby_sites_of(ponds), day_minutes: 1440, workdays: week))
}

test "whatever the names, a printout given back gives the same calendar" (sites: OddSites) {
  expect_round_trip(accepted_practice(sites))
}

test "dropping or reordering sites never makes a day of a kept printout longer" (
  ponds: EditedPonds,
  has_first_stop: Bool,
) {
  var sites = nearby_sites_of(ponds.map(((pond, _)) => pond))
  if has_first_stop and not sites.is_empty() { sites[0] = first_stop(sites[0]) }
  ranks = ponds.map(((_, rank)) => rank)
  expect_no_longer_day(practice_of(sites, day_minutes: 1440), ranks)
}

// Drawn practices are seldom busy enough for the old planner's order to change much. These sites
// are on a coarse grid, since it's in a tie that the planner goes by the order of the file.
test "no day of a busy printout gets longer when sites are dropped or reordered" {
  var rng = random.new(each(0..40))
  var sites = List.filled_by(16, _ => {
    site(:twice_monthly, 10 * rng.between(-4, 4), 10 * rng.between(-4, 4), rng.chance(0.2))
  })

  if rng.chance(0.5) { sites[0] = first_stop(sites[0]) }
  drop_chance = each(0.0, 0.2)
  ranks = sites.map(_ => if rng.chance(drop_chance) { none } else { u8.of(rng.below(256)) })
  expect_no_longer_day(practice_of(sites, day_minutes: 720), ranks)
}
