// The ways that one site's visits can be spread over the month.
import ./month { Day, Frequency, month_days }
import ./practice { Practice }

// All of a site's visit days, from first to last.
pub type Pattern = List<Day>

// Lists every pattern of working days that has the right number of visits and acceptable gaps.
// There's always one, since a site can be seen on the same weekday each time.
pub fn acceptable(practice: Practice, frequency: Frequency) -> List<Pattern> {
  workdays = List.filled_by(month_days, day => Day(day)).filter(day => practice.works_on(day))
  var patterns = workdays.map(day => Pattern.filled(1, day))
  for _ in 1..frequency.visits {
    patterns = patterns.flat_map(pattern => {
      last = pattern[pattern.size - 1]
      workdays.filter(day => is_acceptable_gap(frequency, day - last)).map(day => pattern + [day])
    })
  }

  patterns.filter(pattern => {
    is_acceptable_gap(frequency, pattern[0] + month_days - pattern[pattern.size - 1])
  })
}

fn is_acceptable_gap(frequency: Frequency, gap: Int) -> Bool {
  frequency.shortest_gap <= gap <= frequency.longest_gap
}
