// The month that repeats: four weeks, starting on a Monday. Its days are numbered from 0.
import json { Json }

pub const month_days = 28

pub type Day = Int where 0 <= it < month_days

pub table Weekday | title: Str {
  mon             | "Mon"
  tue             | "Tue"
  wed             | "Wed"
  thu             | "Thu"
  fri             | "Fri"
  sat             | "Sat"
  sun             | "Sun"
}

pub Weekday is Json

pub fn weekday(day: Day) -> Weekday {
  claim Int(result) == day % 7

  Weekday.all[day % 7]
}

// How often a site is seen. A gap is the number of days from one visit to the next.
pub table Frequency | visits: Int | shortest_gap: Int | longest_gap: Int {
  weekly            | 4           | 6                 | 8
  twice_monthly     | 2           | 12                | 16
  monthly           | 1           | 28                | 28
}

pub Frequency is Json

expect [weekday(0), weekday(6), weekday(7), weekday(27)] == [:mon, :sun, :mon, :sun]
