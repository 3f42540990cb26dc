import ./helpers { calendar_of, practice_of, site }

fn along_one_road() -> Practice {
  practice_of([site(:weekly, 10), site(:monthly, 50), site(:monthly, -20)])
}

test "a day's drive starts and ends at home" {
  practice = along_one_road()
  expect route_driving(practice, []) == 0
  expect route_driving(practice, [1]) == 100
  expect route_driving(practice, [0, 1, 2]) == 10 + 40 + 70 + 20
  expect route_driving(practice, [0, 2, 1]) == 10 + 30 + 70 + 50
}

test "a day's length includes its visits" {
  expect day_length(along_one_road(), []) == 0
  expect day_length(along_one_road(), [0, 1]) == 100 + 2 * 30
}

test "a month's driving is that of all its days" {
  expect driving(along_one_road(), calendar_of([[0, 7, 14, 21], [7], [27]])) == 3 * 20 + 100 + 40
}
