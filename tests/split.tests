import hangul { split }
import unicode
import ./support/plain { char }
import ./support/samples

test split {
  ""          => ""
  "가"        => "\u{1100}\u{1161}"
  "한"        => "\u{1112}\u{1161}\u{11ab}"
  "닭"        => "\u{1103}\u{1161}\u{11b0}"
  "é 탑 2😀"  => "é \u{1110}\u{1161}\u{11b8} 2😀"
  "ㅋㅋ 漢\0" => "ㅋㅋ 漢\0"
}

test "every syllable splits as in Unicode's NFD" {
  syllables = samples.every_char(0xac00, 0xd7a3)
  expect split(syllables) == unicode.nfd(syllables)
}

test "splitting leaves every other character alone" {
  others = samples.every_char(0, 0xabff) + samples.every_char(0xd7a4, 0x10_ffff)
  expect split(others) == others
}

test "a character splits the same way wherever it is in a block" {
  for code in samples.edge_codes {
    for offset in 0..130 {
      text = "{"x".repeat(offset)}{char(code)}"
      expect split(text) == plain.split(text)
      expect split("{text}힣{text}") == plain.split("{text}힣{text}")
    }
  }
}

test "splitting mixed text agrees with the plain version" (seed: u32, size: u8) {
  text = samples.mixed_text(seed, size)
  expect split(text) == plain.split(text)
}

test "every syllable and every ASCII character splits the same way in a short text" {
  for c in (samples.every_char(0, 0x7f) + samples.every_char(0xac00, 0xd7a3)).chars {
    text = "{c} 가{c}  {c}"
    expect split(text) == plain.split(text)
  }
}

test "a short title splits as in the plain version" (picks: List<u8>) {
  title = Text.from_chars(picks.map(pick => [' ', '가', '힣', 'a', '\0', '닭'][pick % 6]))
  for size in 0..=66 {
    expect split(title.first_bytes(size)) == plain.split(title.first_bytes(size))
  }
}
