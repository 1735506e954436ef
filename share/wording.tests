expect is_readable(each("Ñandú 3", "7", "牛", "소", "بقرة", "٣", "O'Brien 🐄", "\u{3164}a"), :line)

expect not is_readable(
  each("", "...", "🐄", "\u{2800}", "\u{301}", "\u{115f}\u{1160}"),
  each(:line, :prose),
)

// This goes by Unicode's own categories and properties, and not by the lists in wording.stet.
test "every character is judged as Unicode describes it" {
  set_time_limit(2m)
  for code in 0..=0x10ffff {
    c = Char.of(u32(code)) else continue
    category = unicode.category(c).label
    is_seen =
      (category.starts_with("L") or category == "Nd") and not unicode.is_default_ignorable(c)
    expect is_readable("{c}", :line) == is_seen

    is_allowed = category != "Cc" and not 0x202a <= code <= 0x202e and not 0x2066 <= code <= 0x2069
    expect is_readable("a{c}", :line) == is_allowed
    expect is_readable("{c}a", :prose) == (is_allowed or code is 9 | 10 | 13)
  }
}
