import ./helpers { calendar_of, practice_of, site }
import ./month { Weekday }
import ./rules

test "a vet who works one day a week has few choices" {
  practice = practice_of([], workdays: [:wed])
  expect acceptable(practice, :weekly) == [[2, 9, 16, 23]]
  expect acceptable(practice, :twice_monthly) == [[2, 16], [9, 23]]
  expect acceptable(practice, :monthly) == [[2], [9], [16], [23]]
}

// Every way to pick this many of the month's days.
fn choices(count: Int) -> List<Pattern> {
  if count == 0 { return [[]] }
  var longer = List<Pattern>()
  for shorter in choices(count - 1) {
    for day in (shorter.last() else -1) + 1..month_days { longer.push(shorter + [Day(day)]) }
  }

  longer
}

test "the patterns are exactly the choices of days that the rules allow" {
  weeks: List<List<Weekday>> = [[:mon, :tue, :wed, :thu, :fri], [:sun, :mon], Weekday.all]
  frequency = each(Frequency.all)
  practice = practice_of([site(frequency, 1)], workdays: weeks[each(0..3)])
  allowed = choices(frequency.visits)
    .filter(days => { rules.find_breach(practice, calendar_of([days])) is none })
  expect acceptable(practice, frequency) == allowed
}
