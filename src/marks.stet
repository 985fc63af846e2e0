// The punctuation that a reader may leave out of a title.

// Vector code applies this to every lane, so it has no branches.
pub inline fn is_ascii_mark(byte: u8) -> Bool {
  (byte -% '!' <= '"' - '!')
    | (byte -% '\'' <= ')' - '\'')
    | (byte -% ',' <= '.' - ',')
    | (byte -% ':' <= ';' - ':')
    | (byte == '?')
    | (byte == '[')
    | (byte == ']')
    | (byte == '~')
}

// Most characters are syllables, so those are ruled out first. Past ASCII, the marks are the middle
// dot, the curly quotes, the ellipsis and the brackets from 〈 to 』.
pub inline fn is_mark(code: Int) -> Bool {
  if code > 0x300f { return false }
  if u8.of(code) is some(byte) { return is_ascii_mark(byte) or byte == 0xb7 }
  code is 0x2018 | 0x2019 | 0x201c | 0x201d | 0x2026 | 0x3008..=0x300f
}
