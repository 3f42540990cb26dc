// The calendar that the farmers already have, which is read from a saved printout or one typed by
// hand.
import unicode
import ./calendar { Calendar }
import ./month { Day, Weekday }
import ./moves { MoveLimit }
import ./names { as_read }
import ./practice { Place, Practice }

// A calendar to start from, in place of the old planner's. Few of its settled sites may move, and a
// day may keep its row's order. Planning, searching and ordering all take a `Keep?`, which is none
// without --keep.
pub data Keep { calendar: KeptCalendar, move_limit: MoveLimit }

pub data KeptCalendar {
  days: Calendar,       // each day's sites, in its row's order
  dropped: List<Text>,  // the names that aren't in the practice, as they first appear
}

pub table RowMistake | message: Str {
  bad_week           | "expected Week and a number from 1 to 4"
  bad_weekday        | "expected Mon, Tue, Wed, Thu, Fri, Sat or Sun after the week"
  missing_name       | "a site's name is missing"
  joined_names       | "a > between two sites needs a space on each side"
  wrapped_row        | "a line can't begin with >, so put each day on one line"
  repeated_day       | "this day already has a row"
  repeated_name      | "a name is in this row twice"
}

pub data BadRow { line_number: Int, mistake: RowMistake }
pub data NoRows {}

data Row { day: Day, names: List<Text> }

pub fn KeptCalendar.parse(practice: Practice, text: Str) -> KeptCalendar {
  var places = Map<Text, Place>()
  for place, site in practice.sites { places[as_read(site.name)] = place }

  var days = calendar.empty(), dropped = Map<Text, Text>()
  for row in parse_rows(text, places) {
    for name in row.names {
      key = as_read(name)
      if places.get(key) is some(place) {
        days[row.day].push(place)
      } else if not dropped.has(key) {
        dropped[key] = name
      }
    }
  }

  KeptCalendar { days, dropped: dropped.values() }
}

fn parse_rows(text: Str, places: Map<Text, Place>) -> List<Row> {
  var rows = List<Row>()
  lf_text = text.replace("\r\n", "\n").replace("\r", "\n")
  for index, line in lf_text.lines() {
    line_number = index + 1
    seen = as_read(line)
    if seen.starts_with(">") { fail BadRow { line_number, mistake: :wrapped_row } }
    if not seen.starts_with("week") { continue }

    row = parse_row(line, places) catch mistake { fail BadRow { line_number, mistake } }
    if rows.any(earlier => earlier.day == row.day) {
      fail BadRow { line_number, mistake: :repeated_day }
    }

    rows.push(row)
  }

  if rows.is_empty() { fail NoRows {} }
  rows
}

// No site's name has [Q] in it or > as a word, so those are always the calendar's own marks.
fn parse_row(line: Str, places: Map<Text, Place>) -> Row {
  unmarked = line.replace("[Q]", " ").replace("[q]", " ")
  words = unicode.words(unmarked)
  day = parse_day(words.first_items(3).map(word => as_read(word)))
  stops = without_times(words[3..]).split_where(word => as_read(word) == ">")
  names = stops.map(stop => stop.join(" "))

  keys = names.map(name => as_read(name))
  if keys.is_empty() or keys.any(key => key.is_empty()) { fail RowMistake.missing_name }
  if names.any(name => is_joined(name, places)) { fail RowMistake.joined_names }
  if Set.of(keys).size < keys.size { fail RowMistake.repeated_name }
  Row { day, names }
}

// Whether a name isn't a site's own, but is several of them, as in "Birch>Alder".
fn is_joined(name: Str, places: Map<Text, Place>) -> Bool {
  not places.has(as_read(name)) and name.split('>').all(piece => places.has(as_read(piece)))
}

fn parse_day(words: [Text]) -> Day {
  ["week", number, ..] = words else fail RowMistake.bad_week
  week = ["1", "2", "3", "4"].find(number) else fail RowMistake.bad_week
  weekday = Weekday.from_name(words.get(2) else "") else fail RowMistake.bad_weekday
  7 * week + Int(weekday)
}

// Skips a day's driving and its length, as in "4h 02m  4h 32m", if both are there.
fn without_times(words: [Str]) -> [Str] {
  has_times = words.size >= 4 and is_time(words[0], words[1]) and is_time(words[2], words[3])
  if has_times { words[4..] } else { words }
}

fn is_time(hours: Str, minutes: Str) -> Bool { is_amount(hours, "h") and is_amount(minutes, "m") }

fn is_amount(word: Str, unit: Str) -> Bool {
  as_read(word).strip_suffix(unit) is some(digits) and digits.parse_digits(10) is not none
}
