// Generates practices whose sites' names could be mistaken for a calendar's own marks.
import json
import ./helpers { practice_of }
import ./practice { Practice }

// What names are drawn from: the calendar's own marks, whole and in parts, and unseen characters.
pub table Piece | text: Str {
  word          | "Mill"
  space         | " "
  no_break      | "\u{a0}"
  tab           | "\t"
  escape        | "\u{1b}"
  arrow         | ">"
  separator     | " > "
  mark          | "[Q]"
  mark_head     | "[Q"
  mark_tail     | "]"
  direction     | "\u{200e}"
  no_width      | "\u{200b}"
}

pub type OddName = List<Piece> where it.size <= 4
pub type OddSites = List<(OddName, Bool)> where it.size <= 12

// Adds each site to a practice file, unless the file would then be refused.
pub fn accepted_practice(odd_sites: OddSites) -> Practice {
  var accepted = practice_of([]), entries = List<Text>()
  for (pieces, quarantined) in odd_sites {
    name = json.encode(pieces.map(piece => piece.text).join(""))
    entry = """
      \{"name": {name}, "quarantined": {quarantined},
        "at": \{"lat": 0, "lon": 0}, "visits": "monthly", "minutes": 1}
      """
    source = """
      \{"home": \{"lat": 0, "lon": 0}, "speed_kmh": 60, "day_minutes": 480,
        "sites": [{(entries + [entry]).join(",")}]}
      """
    accepted = Practice.parse(source) catch _ { continue }
    entries.push(entry)
  }

  accepted
}
