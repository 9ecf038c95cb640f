// Each row has the ways that one thing may be typed or pasted, with its stored spelling first.
const variants: List<List<Text>> = [
  ["a", "A", "\u{ff21}", "\u{1d44e}"],
  ["i", "I", "\u{130}", "\u{131}", "I\u{307}"],
  ["\u{e9}", "\u{c9}", "e\u{301}", "E\u{301}"],
  ["ss", "SS", "\u{df}"],
  ["fi", "\u{fb01}"],
  ["\u{6771}"],
  ["x y", "x  y", "x\u{a0}y", "x\u{3000}y", "x \u{200b} y", "x\ty"],
  ["'", "\u{2018}", "\u{2019}", "\u{2bb}", "\u{2bc}", "\u{b4}", "`"],
  ["'", "\u{2b9}", "\u{2bd}", "\u{2be}", "\u{2bf}", "‚", "‛", "‹", "›"],
  ["\"", "\u{201c}", "\u{201d}", "\u{201e}", "\u{2ba}", "«", "»", "\u{201f}"],
  ["-", "\u{2010}", "\u{2011}", "\u{2013}", "\u{2014}", "\u{2212}"],
  [
    "",
    "\u{ad}",
    "\u{200b}",
    "\u{200e}",
    "\u{2060}",
    "\u{feff}",
    "\u{0}",
    "\u{1a}",
    "\u{7f}",
    "\u{9f}",
  ],
]

test "a name has one stored spelling, however its parts are typed" (parts: List<(u8, u8)>) {
  var typed = "", stored = ""
  for (row, pick) in parts {
    ways = variants[row % variants.size]
    typed.add(ways[pick % ways.size])
    stored.add(ways[0])
  }

  expect key(typed) == stored
}

test "no character's case or width matters, and no invisible one does" {
  for code in 0..0x20000 {
    char = Char.of(u32(code)) else continue
    name = "x{char}y"
    stored = key(name)
    for other in [unicode.upper(name), unicode.lower(name), stored] { expect key(other) == stored }
    if unicode.is_default_ignorable(char) { expect stored == "xy" }
    if 0xff01 <= code <= 0xff5e { expect stored == key("x{Char(u8(code - 0xfee0))}y") }
  }
}

test "a control character is a space or nothing, and a quotation mark is a plain one" {
  // From U+2E00 on, Unicode's initial and final punctuation are editors' brackets.
  for code in 0..0x2e00 {
    char = Char.of(u32(code)) else continue
    (category, stored) = (unicode.category(char).label, key("x{char}y"))
    if category == "Cc" {
      expect stored == if char.is_space() { "x y" } else { "xy" }
    }

    if category is "Pi" | "Pf" or 0x2b9 <= code <= 0x2bf { expect stored is "x'y" | `x"y` }
  }
}

expect match_key(key("Łódź, Đà Nẵng & Tromsø")) == "lodzdanangtromso"

test "a workplace that's all punctuation is matched by its spelling" {
  spelling = each("?", "-", "--", "- -", "≠")
  expect match_key(spelling) == spelling
}

test "no punctuation matters in a workplace, and every letter and digit does" {
  for code in 0..0x20000 {
    char = Char.of(u32(code)) else continue
    spelling = "x{char}y"
    if key(spelling) != spelling { continue }
    if unicode.category(char).label.starts_with("P") { expect match_key(spelling) == "xy" }
    if unicode.is_letter(char) or unicode.is_digit(char) { expect match_key(spelling) != "xy" }
  }
}
