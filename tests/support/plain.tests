// Slow, obvious versions of splitting and joining, which share nothing with the package.

pub fn char(code: Int) -> Char { Char.of(u32(code)) else panic("{code} isn't a character") }

pub fn split(text: Str) -> Text {
  var out = ""
  for c in text.chars {
    if c is not '가'..='힣' {
      out.push_char(c)
      continue
    }

    number = Int(c) - 0xac00
    out.push_char(char(0x1100 + number / 588))
    out.push_char(char(0x1161 + number % 588 / 28))
    if number % 28 != 0 { out.push_char(char(0x11a7 + number % 28)) }
  }

  out
}

pub fn join(text: Str) -> Text {
  var codes = List<Int>()
  for c in text.chars {
    code = Int(c)
    previous = codes.last() else 0
    is_open = 0xac00 <= previous <= 0xd7a3 and (previous - 0xac00) % 28 == 0
    if 0x1100 <= previous <= 0x1112 and 0x1161 <= code <= 0x1175 {
      codes[codes.size - 1] = 0xac00 + (previous - 0x1100) * 588 + (code - 0x1161) * 28
    } else if is_open and 0x11a8 <= code <= 0x11c2 {
      codes[codes.size - 1] += code - 0x11a7
    } else {
      codes.push(code)
    }
  }

  Text.from_chars(codes.map(code => char(code)))
}
