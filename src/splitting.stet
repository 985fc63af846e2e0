// Splits the syllables of a text into their letters, 64 bytes at a time.

import masks
import ./blocks { Row, lane_count }
import ./pieces
import ./short
import ./syllable

pub simd fn split(text: Str) -> Text { short.split(text) else split_long(text) }

fn split_long(text: Str) -> Text {
  if text.size < pieces.min_size { return split_piece(text) }
  pieces.rewrite(text, pieces.piece_size, 3, piece => split_piece(piece))
}

fn split_piece(text: Str) -> Text {
  blocks.collect(3 * text.size + blocks.interleave_room, (edit out) => write_split(text, edit out))
}

// A syllable takes three bytes.
const lookahead = 2

// The lane of a syllable's first byte writes its opening, the second's its vowel, and the third's
// its ending.
simd fn write_split(text: [u8], edit out: [u8]) -> Size {
  // `carried` has the lanes of a syllable that the block before has written.
  var written: Size = 0, carried: u64 = 0
  blocks.each(text, lookahead, (_at, row, size) => {
    owned = blocks.first_lanes(size)
    edit room = out[written..][..blocks.interleave_room]
    if carried == 0 and masks.bitmask_x64(k => may_lead_syllable(row[k])) == 0 {
      written += blocks.keep(row, owned, edit room)
      return
    }

    letters = letters_for(row)
    var first = [u8(0); lane_count], second = [u8(0); lane_count], third = [u8(0); lane_count]
    for k in 0..lane_count {
      first[k] = if letters[k] != 0 { 0xe1 } else { row[k] }
      second[k] = 0x84 | ((letters[k] -% 1) >> 6)
      third[k] = 0x80 | ((letters[k] -% 1) & 0x3f)
    }

    wide = masks.bitmask_x64(k => letters[k] != 0)
    absent = masks.bitmask_x64(k => letters[k] == stored(syllable.ending_base + syllable.no_ending))
    kept = (owned | wide) & ~absent & ~carried
    blocks.interleave(first, second, third, kept, wide, edit room)
    written += kept.count_ones() + 2 * (kept & wide).count_ones()
    carried = wide >> (lane_count - lookahead)
  })

  written
}

// Gives each of a syllable's lanes its letter, and all other lanes 0. A syllable that runs past the
// end of the row is left for the next block.
inline fn letters_for(row: Row) -> Row {
  (middle, last) = (blocks.ahead(row, 1), blocks.ahead(row, 2))
  var opening = [u8(0); lane_count], vowel = [u8(0); lane_count], ending = [u8(0); lane_count]
  for k in 0..lane_count {
    is_start = syllable.is_syllable_utf8(row[k], middle[k], last[k])
    parts = syllable.parts_of_utf8(row[k], middle[k], last[k])
    opening[k] = if is_start { parts.0 +% stored(syllable.opening_base) } else { 0 }
    vowel[k] = if is_start { parts.1 +% stored(syllable.vowel_base) } else { 0 }
    ending[k] = if is_start { parts.2 +% stored(syllable.ending_base) } else { 0 }
  }

  blocks.lay_out(opening, vowel, ending)
}

// Every letter is in U+1100 to U+11C2, so its low byte is enough. Adding 1 keeps that from being 0.
inline fn stored(letter: u16) -> u8 { u8.wrap(letter) +% 1 }

inline fn may_lead_syllable(byte: u8) -> Bool { byte -% 0xea <= 0xed - 0xea }
