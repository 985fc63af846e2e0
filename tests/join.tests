import hangul { join, split }
import unicode
import ./support/plain { char }
import ./support/samples

test join {
  ""                                 => ""
  "\u{1112}\u{1161}\u{11ab}"         => "한"
  "\u{1112}\u{1161}\u{1102}\u{1161}" => "하나"
  "하\u{11ab}"                       => "한"
  "한\u{11ab}"                       => "한\u{11ab}"
  "\u{1112} \u{1161}\u{11ab}"        => "\u{1112} \u{1161}\u{11ab}"
  "\u{1112}\u{119e}\u{11ab}"         => "\u{1112}\u{119e}\u{11ab}"
  "ㅎㅏㄴ e\u{301}\0"                => "ㅎㅏㄴ e\u{301}\0"
}

test "every character comes back from being split and joined" {
  // A space after each keeps the letters among them from making syllables of their own.
  var text = ""
  for c in samples.every_char(0, 0x10_ffff).chars { text.add("{c} ") }
  expect join(split(text)) == text

  syllables = samples.every_char(0xac00, 0xd7a3)
  expect join(split(syllables)) == syllables
}

test "any three edge cases in a row join as in Unicode's NFC" {
  for a in samples.edge_codes {
    var text = ""
    for b in samples.edge_codes {
      for c in samples.edge_codes { text.add("{char(a)}{char(b)}{char(c)} ") }
    }

    expect join(text) == unicode.nfc(text)
  }
}

test "letters join the same way wherever they are in a block" {
  for letters in [split("가"), split("힣"), "가\u{11a8}", "\u{1100}", "\u{1161}\u{11a8}"] {
    for offset in 0..130 {
      text = "{"x".repeat(offset)}{letters}"
      expect join(text) == plain.join(text)
      expect join(text + "y".repeat(40)) == plain.join(text + "y".repeat(40))
      expect join(text + letters) == plain.join(text + letters)
    }
  }
}

test "joining mixed text agrees with the plain version" (seed: u32, size: u8) {
  text = samples.mixed_text(seed, size)
  expect join(text) == plain.join(text)
}

test "composed text comes back exactly" (seed: u32, size: u8, other: Text) {
  composed = unicode.nfc(samples.mixed_text(seed, size) + other)
  expect join(split(composed)) == composed
}

test "splitting any text doesn't change what it joins into" (text: Text, seed: u32, size: u8) {
  mixed = text + samples.mixed_text(seed, size)
  expect join(split(mixed)) == join(mixed)
}
