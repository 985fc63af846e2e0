// The punctuation that a reader may leave out of a title.

import masks
import ./blocks { lane_count }
import ./keystrokes

// Vector code applies this to every lane, so it has no branches.
pub inline fn is_ascii_mark(byte: u8) -> Bool {
  (byte -% '!' <= '"' - '!')
    | (byte -% '\'' <= ')' - '\'')
    | (byte -% ',' <= '.' - ',')
    | (byte -% ':' <= ';' - ':')
    | (byte == '?')
    | (byte == '[')
    | (byte == ']')
    | (byte == '~')
}

// Most characters are syllables, so those are ruled out first. Past ASCII, the marks are the middle
// dot, the curly quotes, the ellipsis and the brackets from 〈 to 』.
pub inline fn is_mark(code: Int) -> Bool {
  claim result == keystrokes.is_mark(code)

  if code > 0x300f { return false }
  if u8.of(code) is some(byte) { return is_ascii_mark(byte) or byte == 0xb7 }
  code is 0x2018 | 0x2019 | 0x201c | 0x201d | 0x2026 | 0x3008..=0x300f
}

// A bit for each mark that a text has, to rule titles out quickly. Some marks share a bit.
pub type Kinds = u32

// Whether the bits include one for each of a query's marks.
pub spec fn are_for(kinds: Kinds, typed: [Int]) -> Bool {
  every code in typed { not keystrokes.is_mark(code) or has_bit(kinds, code % 32) }
}

pub inline fn kind_of(code: Size) -> Kinds {
  claim every k in 0..32 {
    has_bit(result, k) == (keystrokes.is_mark(code) and code % 32 == k)
  }

  if is_mark(code) { u32(1) << (code % 32) } else { 0 }
}

// Every title is asked, so this only decodes the characters whose first byte a mark may have.
pub inline fn kinds_in(text: [u8]) -> Kinds {
  var kinds: Kinds = 0
  for start in 0..text.size by lane_count {
    row = blocks.load(text[start..].first_items(lane_count))
    var lanes =
      masks.bitmask_x64(k => is_ascii_mark(row[k]) | (row[k] == 0xc2) | (row[k] -% 0xe2 <= 1))
    while lanes != 0 {
      if text.decode_char(start + masks.first_set_bit(lanes)) is some((c, _)) {
        kinds |= kind_of(Int(c))
      }

      lanes = masks.clear_first_set_bit(lanes)
    }
  }

  kinds
}
