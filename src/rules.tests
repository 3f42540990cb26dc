import ./helpers { calendar_of, first_stop, practice_of, site }
import ./month { Weekday }

const every_day: List<Weekday> = [:mon, :tue, :wed, :thu, :fri, :sat, :sun]

// Checks a calendar that has one site, for a vet who takes no days off.
fn breach_of(visits: Frequency, days: List<Day>) -> Breach? {
  find_breach(practice_of([site(visits, 10)], workdays: every_day), calendar_of([days]))
}

test "a site needs exactly its number of visits" {
  expect breach_of(:weekly, [0, 7, 14, 21]) is none
  expect breach_of(:weekly, [0, 7, 14]) == :wrong_visit_count(0)
  expect breach_of(:monthly, [27]) is none
  expect breach_of(:monthly, []) == :wrong_visit_count(0)
  expect breach_of(:monthly, [3, 3]) == :wrong_visit_count(0)
}

test "gaps may be at their limits, but not past them" {
  expect breach_of(:weekly, [0, 6, 14, 20]) is none
  expect breach_of(:weekly, [0, 5, 13, 21]) == :bad_gap(0)
  expect breach_of(:weekly, [0, 9, 15, 21]) == :bad_gap(0)
  expect breach_of(:twice_monthly, [0, 12]) is none
  expect breach_of(:twice_monthly, [0, 11]) == :bad_gap(0)
  expect breach_of(:twice_monthly, [0, 17]) == :bad_gap(0)
}

test "the gap across the month's end counts too" {
  expect breach_of(:weekly, [0, 6, 12, 18]) == :bad_gap(0)
  expect breach_of(:weekly, [0, 8, 16, 24]) == :bad_gap(0)
  expect breach_of(:weekly, [5, 12, 19, 27]) is none
}

test "two visits on one day don't make up a site's number" {
  expect breach_of(:twice_monthly, [3, 3]) == :bad_gap(0)
  expect breach_of(:weekly, [0, 0, 8, 16]) == :bad_gap(0)
}

test "no clean site follows a quarantined one on the same day" {
  practice =
    practice_of([site(:monthly, 1), site(:monthly, 2, quarantined: true), site(:monthly, 3)])
  expect find_breach(practice, calendar_of([[1], [1], [1]]))
    == :bad_order(1, :clean_after_quarantined)
  expect find_breach(practice, calendar_of([[1], [1], [2]])) is none
}

test "a first stop has to be first" {
  practice = practice_of([site(:monthly, 1), first_stop(site(:monthly, 2)), site(:monthly, 3)])
  expect find_breach(practice, calendar_of([[1], [1], [1]])) == :bad_order(1, :late_first_stop)
  expect find_breach(practice, calendar_of([[0], [1], [1]])) is none
}

test "two first stops can't share a day, and the earliest such day is named" {
  practice = practice_of(List.filled(5, first_stop(site(:monthly, 1))))
  expect find_breach(practice, calendar_of([[9], [9], [9], [2], [2]]))
    == :bad_order(2, :several_first_stops)
  expect find_breach(practice, calendar_of([[0], [1], [2], [3], [4]])) is none
}

test "a quarantined first stop can only be followed by quarantined sites" {
  sick = site(:monthly, 1, quarantined: true)
  practice = practice_of([first_stop(sick), sick, site(:monthly, 2)])
  expect find_breach(practice, calendar_of([[1], [1], [2]])) is none
  expect find_breach(practice, calendar_of([[1], [2], [1]]))
    == :bad_order(1, :clean_after_quarantined)
}

test "a day may be full, but not too long" {
  days = calendar_of([[2]])
  expect find_breach(practice_of([site(:monthly, 50)], day_minutes: 130), days) is none
  expect find_breach(practice_of([site(:monthly, 50)], day_minutes: 129), days) == :long_day(2)
}

test "the longest day is the one that's named, and the first of them in a tie" {
  practice = practice_of([site(:monthly, 50), site(:monthly, 60), site(:monthly, -60)], 100)
  expect find_breach(practice, calendar_of([[0], [9], [25]])) == :long_day(9)
}

test "days off stay free" {
  expect find_breach(practice_of([site(:monthly, 5)]), calendar_of([[12]])) == :day_off(12)
}

test "only the practice's sites are visited" {
  expect find_breach(practice_of([site(:monthly, 5)]), calendar_of([[0], [1]]))
    == :bad_order(1, :unknown_site)
}
