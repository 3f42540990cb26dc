import ./helpers { calendar_of, first_stop, practice_of, site }

// Adds the practice's last site to a calendar that has the others.
fn with_last_site(practice: Practice, days_by_site: [List<Day>]) -> Draft {
  var draft = Draft(calendar_of(days_by_site)), rng = random.new(each(0..5))
  place = practice.sites.size - 1
  draft.add(practice, place, patterns.acceptable(practice, practice.sites[place].visits), edit rng)
  draft
}

test "a site joins its neighbor's trips" {
  practice =
    practice_of([site(:twice_monthly, 90), site(:twice_monthly, -90), site(:twice_monthly, 95)])
  draft = with_last_site(practice, [[3, 16], [1, 15]])
  expect draft.pattern_of(2) == [3, 16]
  expect draft.cost(practice) == Cost { driving: 2 * 190 + 2 * 180 }
}

test "a site stays on one weekday when changing it would save nothing" {
  practice = practice_of([site(:monthly, 90), site(:weekly, 95)])
  expect with_last_site(practice, [[9]]).pattern_of(1) == [2, 9, 16, 23]
}

test "a site makes its own trip if its neighbor's day is full" {
  practice = practice_of([site(:monthly, 90), site(:monthly, 95)], day_minutes: 249)
  expect with_last_site(practice, [[3]]).cost(practice) == Cost { driving: 180 + 190 }
}

test "a site goes between the clean and the quarantined ones, wherever it is" {
  practice = practice_of([
    site(:monthly, 20),
    site(:monthly, 30, quarantined: true),
    site(:monthly, 25, quarantined: each(false, true)),
  ])
  expect with_last_site(practice, [[3], [3]]).days[3] == [0, 2, 1]
}

test "a clean site goes before a quarantined one, even if that's a longer drive" {
  practice = practice_of([site(:monthly, 40), site(:monthly, 0, 40, true), site(:monthly, 0, 20)])
  route = with_last_site(practice, [[3], [3]]).days[3]
  expect route.size == 3 and route.last() == 1
}

test "a first stop goes in front, and stays there, even if that's a longer drive" {
  (east, corner, north) = (site(:monthly, 40), site(:monthly, 40, 40), site(:monthly, 0, 40))
  expect with_last_site(practice_of([east, north, first_stop(corner)]), [[3], [3]]).days[3]
    == [2, 0, 1]

  on_the_way = site(:monthly, 20, quarantined: each(false, true))
  route = with_last_site(practice_of([first_stop(east), north, on_the_way]), [[3], [3]]).days[3]
  expect route.size == 3 and route[0] == 0
}

test "removing a site takes all its visits, and no others" {
  var draft = Draft(calendar_of([[0, 14], [0, 7, 7, 21]]))
  expect draft.pattern_of(1) == [0, 7, 7, 21]
  draft.remove(1)
  expect draft.days == calendar_of([[0, 14]])
}

test "overtime is worse than any driving" {
  practice = practice_of([site(:twice_monthly, 50)], day_minutes: 125)
  expect Draft(calendar_of([[0, 14]])).cost(practice) == Cost { overtime: 10, driving: 200 }
  expect Cost { driving: 1_000_000 } < Cost { overtime: 1 }
}

test "a first stop makes its own trip, sooner than join another" {
  practice = practice_of([first_stop(site(:monthly, 90)), first_stop(site(:monthly, 95))])
  expect with_last_site(practice, [[3]]).cost(practice) == Cost { driving: 180 + 190 }
}

test "each pair of first stops on a day is a clash, which is worse than any overtime" {
  practice = practice_of(List.filled(3, first_stop(site(:twice_monthly, 0))))
  expect Draft(calendar_of([[0, 14], [0, 14], [0, 15]])).cost(practice) == Cost { clashes: 3 + 1 }
  expect Cost { overtime: 1_000_000 } < Cost { clashes: 1 }
}

test "a quarantined first stop clashes with each clean site, and with no quarantined one" {
  sick = site(:monthly, 0, quarantined: true)
  practice = practice_of([first_stop(sick), site(:monthly, 0), site(:monthly, 0), sick])
  expect Draft(calendar_of([[0], [0], [0], [0]])).cost(practice) == Cost { clashes: 2 }
}

test "a site gets its favorite days in a tie, but not if they take more driving" {
  practice = practice_of([site(:twice_monthly, 90), site(:twice_monthly, 95)])
  choices = patterns.acceptable(practice, :twice_monthly)
  var alone = Draft(calendar.empty()), paired = Draft(calendar_of([[0, 14]])), rng = random.new(1)
  alone.add(practice, 1, choices, edit rng, favorite: [3, 16])
  paired.add(practice, 1, choices, edit rng, favorite: [3, 16])
  expect alone.pattern_of(1) == [3, 16] and paired.pattern_of(1) == [0, 14]
}

test "a site can be moved to given days" {
  practice = practice_of(List.filled(2, site(:twice_monthly, 90)))
  var draft = Draft(calendar_of([[0, 14], [0, 14]]))
  draft.move(practice, 1, [0, 15])
  expect draft.days == calendar_of([[0, 14], [0, 15]])
}
