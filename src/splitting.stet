// Splits the syllables of a text into their letters, 64 bytes at a time.

import masks
import ./blocks { Row, lane_count }
import ./forms
import ./pieces
import ./proofs/split_bytes { letter_at, split_at, split_from, starts_syllable }
import ./proofs/utf8
import ./short
import ./syllable

part proofs/splitting

pub simd fn split(text: Str) -> Text {
  claim utf8_chars(result) == forms.split(utf8_chars(text))

  proof split_bytes.spells_split(text, 0)
  short.split(text) else split_long(text)
}

fn split_long(text: Str) -> Text {
  claim utf8_chars(result) == forms.split(utf8_chars(text))

  if text.size < pieces.min_size { return split_piece(text) }
  split_in_pieces(text, pieces.piece_size)
}

fn split_in_pieces(text: Str, size: Size) -> Text {
  require size > 0

  claim utf8_chars(result) == forms.split(utf8_chars(text))

  all = pieces.cut(text, size)
  spec expected = all.map(piece => forms.split(utf8_chars(piece)))
  proof splits_pieces(all, expected, all.size)
  pieces.rewrite(
    all,
    3 * text.size,
    proof_only(pieces.Expected { parts: expected }),
    piece => split_piece(piece),
  )
}

fn split_piece(text: Str) -> Text {
  claim utf8_chars(result) == forms.split(utf8_chars(text))

  proof split_bytes.spells_split(text, 0)
  blocks.collect(3 * text.size + blocks.interleave_room, (edit out) => write_split(text, edit out))
}

// A syllable takes three bytes.
const lookahead = 2

// The lane of a syllable's first byte writes its opening, the second's its vowel, and the third's
// its ending.
simd fn write_split(text: Str, edit out: [u8]) -> Size {
  require out.size >= 3 * text.size + blocks.interleave_room

  claim result <= out.size
  claim out[..result] == split_from(text, 0)

  // `carried` has the lanes of a syllable that the block before has written.
  var written: Size = 0, carried: u64 = 0
  blocks.each(text, lookahead, (_at, row, size) => {
    invariant out[..written] + split_from(text, _at + overhang(text, _at)) == split_from(text, 0)
    invariant _at >= text.size or carried == (1 << overhang(text, _at)) - 1

    prove blocks.is_block(text, _at, row, size, lookahead)
    owned = blocks.first_lanes(size)
    edit room = out[written..][..blocks.interleave_room]
    if carried == 0 and masks.bitmask_x64(k => may_lead_syllable(row[k])) == 0 {
      proof keeps_block(text, _at, row, size)
      written += blocks.keep(row, owned, edit room)
      return
    }

    proof utf8.row_is_whole(text, _at, row)
    letters = letters_for(row)
    (first, second, third) = encode(row, letters)
    wide = masks.bitmask_x64(k => letters[k] != 0)
    absent = masks.bitmask_x64(k => letters[k] == stored(syllable.ending_base + syllable.no_ending))
    kept = (owned | wide) & ~absent & ~carried
    prove every k in 0..lane_count { has_bit(carried, k) == (k < overhang(text, _at)) }
    proof splits_block(text, _at, row, size, letters, first, second, third, kept, wide)
    blocks.interleave(first, second, third, kept, wide, edit room)
    written += kept.count_ones() + 2 * (kept & wide).count_ones()
    carried = wide >> (lane_count - lookahead)
  })

  written
}

// Gives each of a syllable's lanes its letter, and all other lanes 0. A syllable that runs past the
// end of the row is left for the next block.
inline fn letters_for(row: Row) -> Row {
  proved require utf8.is_whole(row)

  claim has_letters(row, result)

  (middle, last) = (blocks.ahead(row, 1), blocks.ahead(row, 2))
  var opening = [u8(0); lane_count], vowel = [u8(0); lane_count], ending = [u8(0); lane_count]
  for k in 0..lane_count {
    is_start = syllable.is_syllable_utf8(row[k], middle[k], last[k])
    parts = syllable.parts_of_utf8(row[k], middle[k], last[k])
    opening[k] = if is_start { parts.0 +% stored(syllable.opening_base) } else { 0 }
    vowel[k] = if is_start { parts.1 +% stored(syllable.vowel_base) } else { 0 }
    ending[k] = if is_start { parts.2 +% stored(syllable.ending_base) } else { 0 }
  }

  proof lays_out_letters(row, opening, vowel, ending)
  blocks.lay_out(opening, vowel, ending)
}

// Gives each lane the three bytes of its letter. A lane that has none keeps its own, as its first.
inline fn encode(row: Row, letters: Row) -> (Row, Row, Row) {
  claim is_encoded(row, letters, result.0, result.1, result.2)

  var first = [u8(0); lane_count], second = [u8(0); lane_count], third = [u8(0); lane_count]
  for k in 0..lane_count {
    first[k] = if letters[k] != 0 { 0xe1 } else { row[k] }
    second[k] = 0x84 | ((letters[k] -% 1) >> 6)
    third[k] = 0x80 | ((letters[k] -% 1) & 0x3f)
  }

  (first, second, third)
}

// Every letter is in U+1100 to U+11C2, so its low byte is enough. Adding 1 keeps that from being 0.
inline fn stored(letter: u16) -> u8 { u8.wrap(letter) +% 1 }

inline fn may_lead_syllable(byte: u8) -> Bool { byte -% 0xea <= 0xed - 0xea }
