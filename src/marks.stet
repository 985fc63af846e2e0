// The punctuation that a reader may leave out of a title.

import masks
import ./blocks { lane_count }
import ./keystrokes

// A title or a query is read with one form of each mark. This returns that form, or the character
// itself if it isn't another form of a mark. An ellipsis is read as three of its dot.
pub table plain_form(c: Char) -> Char {
  '．' or '…'                            => '.'
  '，'                                   => ','
  '：'                                   => ':'
  '；'                                   => ';'
  '！'                                   => '!'
  '？'                                   => '?'
  '＇' or '‘' or '’'                     => '\''
  '\u{ff02}' or '“' or '”'               => '"'
  '－' or '\u{2013}' or '\u{2014}'       => '-'
  '\u{ff5e}' or '\u{223c}' or '\u{301c}' => '~'
  '（'                                   => '('
  '）'                                   => ')'
  '［' or '【'                           => '['
  '］' or '】'                           => ']'
  '\u{3008}'                             => '<'
  '\u{3009}'                             => '>'
  '\u{30fb}' or '\u{318d}'               => '\u{b7}'
  else                                   => c
}

// Vector code applies this to every lane, so it has no branches.
pub inline fn is_ascii_mark(byte: u8) -> Bool {
  (byte -% '!' <= '"' - '!')
    | (byte -% '\'' <= ')' - '\'')
    | (byte -% ',' <= '.' - ',')
    | (byte -% ':' <= '<' - ':')
    | (byte -% '>' <= '?' - '>')
    | (byte == '[')
    | (byte == ']')
    | (byte == '~')
}

// Whether a character that has been read is a mark. Most are syllables, so those are ruled out
// first. Past ASCII, the plain forms are the middle dot and the brackets from 《 to 』.
pub inline fn is_mark(code: Int) -> Bool {
  claim result == keystrokes.is_mark(code)

  if code > 0x300f { return false }
  if u8.of(code) is some(byte) { return is_ascii_mark(byte) or byte == 0xb7 }
  code >= 0x300a
}

// A bit for each mark that a text has, to rule titles out quickly. Some marks share a bit.
pub type Kinds = u32

// Whether the bits include one for each of a query's marks.
pub spec fn are_for(kinds: Kinds, typed: [Int]) -> Bool {
  every code in typed { not keystrokes.is_mark(code) or has_bit(kinds, code % 32) }
}

pub inline fn kind_of(code: Size) -> Kinds {
  claim every k in 0..32 {
    has_bit(result, k) == (keystrokes.is_mark(code) and code % 32 == k)
  }

  if is_mark(code) { u32(1) << (code % 32) } else { 0 }
}

// Every title is asked, so this only decodes the characters whose first byte a mark may have.
pub inline fn kinds_in(text: [u8]) -> Kinds {
  var kinds: Kinds = 0
  for start in 0..text.size by lane_count {
    row = blocks.load(text[start..].first_items(lane_count))
    var lanes = masks.bitmask_x64(
      k => is_ascii_mark(row[k]) | (row[k] == 0xc2) | (row[k] -% 0xe2 <= 1) | (row[k] == 0xef)
    )
    while lanes != 0 {
      if text.decode_char(start + masks.first_set_bit(lanes)) is some((c, _)) {
        kinds |= kind_of(Int(plain_form(c)))
      }

      lanes = masks.clear_first_set_bit(lanes)
    }
  }

  kinds
}
