import ./helpers { calendar_of, practice_of, site }
import ./month { Frequency }

// Checks the move of a practice's only site.
fn allows(visits: Frequency, from: List<Day>, to: List<Day>, limit: Int) -> Bool {
  is_within_limit(practice_of([site(visits, 10)]), calendar_of([from]), calendar_of([to]), limit)
}

test "each settled site with different days counts once toward the limit" {
  practice = practice_of(List.filled(3, site(:twice_monthly, 10)))
  old_days = calendar_of([[1, 15], [1, 15], [1, 15]])
  days = calendar_of([[0, 14], [1, 15], [1, 16]])
  expect is_within_limit(practice, old_days, old_days, 0)
  expect not is_within_limit(practice, old_days, days, 1)
  expect is_within_limit(practice, old_days, days, 2)
}

test "a settled site may wait for its longest gap, but no longer" {
  expect allows(:weekly, [0, 7, 14, 21], [1, 8, 15, 22], 1)
  expect not allows(:weekly, [0, 7, 14, 21], [2, 9, 16, 23], 1)
  expect allows(:twice_monthly, [0, 14], [2, 16], 1)
  expect not allows(:twice_monthly, [0, 14], [3, 17], 1)
  expect not allows(:monthly, [8], [9], 1)
}

test "a short wait is fine" { expect allows(:monthly, [25], [0], 1) }

test "a site with no days, the wrong count, a bad gap or a day off moves freely" {
  old_days: List<List<Day>> = [[], [0], [0, 7, 14], [0, 7], [0, 12]]
  expect allows(:twice_monthly, old_days[each(0..5)], [11, 25], 0)
}

test "a site on a day that's too long is still settled" {
  practice = practice_of([site(:monthly, 50)], day_minutes: 60)
  expect not is_within_limit(practice, calendar_of([[1]]), calendar_of([[0]]), 0)
}

expect wait([0, 14], [1, 15]) == 15
expect wait([0], [8]) == 36
expect wait([], [8]) is none
