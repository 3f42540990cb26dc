test "a name may come close to the calendar's marks, or be in any script" {
  name = each("Tanks >5 m", "Weir->Dam", "Pond [B]", "Q", "[Quarry]", "養魚場", "ماهی\u{200c}سرا")
  expect Name.of(name) == name
}

test "a mark is refused at either end of a name, in either case, and with something hidden in it" {
  name = each("> Dam", "Dam >", "Weir\u{a0}>\u{a0}Dam", "[Q]Dam", "Dam [q]", "Dam [\u{200e}Q]")
  expect Name.of(name) is none
}
