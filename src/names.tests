test "a name may come close to the calendar's marks, or be in any script" {
  name = each("Tanks >5 m", "Weir->Dam", "Pond [B]", "Q", "[Quarry]", "養魚場", "ماهی\u{200c}سرا")
  expect Name.of(name) == name
}

test "a mark is refused at either end of a name, in either case, and with something hidden in it" {
  name = each("> Dam", "Dam >", "Weir\u{a0}>\u{a0}Dam", "[Q]Dam", "Dam [q]", "Dam [\u{200e}Q]")
  expect Name.of(name) is none
}

test "names are the same if they differ only in case, spacing or what can't be seen" {
  name =
    each(" mill pond\n", "Mill  Pond", "Mill\u{a0}Pond", "Mill\tPond", "\u{202a}Mill Pond\u{202c}")
  expect as_read(name) == as_read("Mill Pond")
}

expect as_read("Pond 1 1") != as_read("Pond 11")
expect as_read("Müller") != as_read("Muller")
