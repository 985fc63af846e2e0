// Words and lemmas for reading UTF-8 at a position.

import ../blocks { Row, lane_count }
import ../syllable { code_of, is_continuation }

// Whether the bytes are valid UTF-8, and have just these code points.
pub spec fn spells(bytes: [u8], codes: [Int]) -> Bool {
  is_utf8(bytes) and utf8_chars(bytes) == codes
}

pub spec fn chars_from(text: [u8], at: Int) -> [Int] {
  if 0 <= at <= text.size { utf8_chars(text[at..]) } else { [] }
}

// The code of the three-byte character that starts at `at`, or -1 if none does. All the characters
// that splitting and joining change are of that size.
pub spec fn code_at(text: [u8], at: Int) -> Int {
  if at < 0 or at + 3 > text.size or not 0xe0 <= text[at] <= 0xef { return -1 }
  if not is_continuation(text[at + 1]) or not is_continuation(text[at + 2]) { return -1 }
  code_of(text[at], text[at + 1], text[at + 2])
}

// The bytes of a three-byte character.
pub spec fn bytes_of(code: Int) -> [u8] {
  claim result.size == 3

  [
    u8(0xe0 + code.floor_div(4096).floor_mod(16)),
    u8(0x80 + code.floor_div(64).floor_mod(64)),
    u8(0x80 + code.floor_mod(64)),
  ]
}

pub proof fn code_has_bytes(lead: u8, middle: u8, last: u8, code: Int) {
  require is_continuation(middle),
    is_continuation(last),
    code == code_of(lead, middle, last),
    0 <= code <= 0xffff

  claim bytes_of(code) == [lead, middle, last]
}

pub proof fn spell_one(code: Int) {
  require 0x800 <= code < 0xd800

  claim spells(bytes_of(code), [code])
}

pub proof fn spell_both(first: [u8], first_codes: [Int], second: [u8], second_codes: [Int]) {
  require spells(first, first_codes), spells(second, second_codes)

  claim spells(first + second, first_codes + second_codes)
}

// In valid UTF-8, every byte that isn't a continuation starts a whole character.
pub proof fn starts_are_whole(text: [u8]) {
  require is_utf8(text)

  claim every at in 0..text.size { is_continuation(text[at]) or utf8_whole(text, at) }
  claim text.is_boundary(0)
}

// The code of the character that starts at `at`.
pub spec fn char_at(text: [u8], at: Int) -> Int {
  if 0 <= at < text.size and utf8_whole(text, at) { utf8_point(text, at) } else { -1 }
}

pub proof fn read_char(text: [u8], at: Int) {
  require is_utf8(text), 0 <= at < text.size, text.is_boundary(at)

  spec end = at + utf8_width(text[at])
  spec code = char_at(text, at)
  claim end <= text.size and text.is_boundary(end) and utf8_whole(text, at)
  claim every i in at + 1..end { is_continuation(text[i]) }
  claim chars_from(text, at) == [code] + chars_from(text, end)
  claim spells(text[at..end], [code])
  claim if end == at + 3 {
    code_at(text, at) == code
  } else {
    code_at(text, at) == -1 and not 0x800 <= code <= 0xffff
  }
}

// Whether each three-byte character that starts in the row is all there, unless the row ends first.
pub spec fn is_whole(row: Row) -> Bool {
  every k in 0..lane_count - 2 {
    if 0xe0 <= row[k] <= 0xef { is_continuation(row[k + 1]) and is_continuation(row[k + 2]) }
  }
}

pub proof fn row_is_whole(text: [u8], at: Int, row: Row) {
  require is_utf8(text), 0 <= at, blocks.is_row_at(row, text, at)

  claim is_whole(row)
}
