// A site's name, which has to be read correctly among the other stops of a printed day.
import unicode

pub type Name = Text
  where not as_read(it).is_empty(), "can't be blank",
    not as_read(it).contains("[q]"), "can't have [Q] in it, which marks a quarantined site",
    not as_read(it).split(' ').has(">"), "can't have > as a word, which separates two stops"

// What a reader makes of a name in the calendar: its visible words, in lower case, one space apart.
pub fn as_read(name: Str) -> Text {
  // The table leaves out some characters, and prints U+FFFD for those that aren't safe.
  printed = unicode.format_table([[name]], []).replace("\u{fffd}", " ")
  var visible = ""
  for char in printed.chars {
    if not unicode.is_default_ignorable(char) { visible.push_char(char) }
  }

  unicode.name_key(unicode.words(visible).join(" "))
}
