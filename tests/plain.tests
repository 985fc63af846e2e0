// Slow, obvious versions of splitting and joining, which share nothing with the package.

pub fn char(code: Int) -> Char { Char.of(u32(code)) else panic("{code} isn't a character") }

pub fn split(text: Str) -> Text {
  var out = ""
  for c in text.chars {
    if c is not '가'..='힣' {
      out.push_char(c)
      continue
    }

    number = Int(c) - 0xac00
    out.push_char(char(0x1100 + number / 588))
    out.push_char(char(0x1161 + number % 588 / 28))
    if number % 28 != 0 { out.push_char(char(0x11a7 + number % 28)) }
  }

  out
}
