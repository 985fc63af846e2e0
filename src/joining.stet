// Joins letters into syllables, 64 bytes at a time.

import masks
import ./blocks { Row, lane_count }
import ./forms
import ./pieces
import ./proofs/join_bytes {
  has_leftover_from, join_from, letters_size, starts_ending, starts_pair,
}
import ./proofs/utf8
import ./splitting
import ./syllable

part proofs/joining

pub fn join(text: Str) -> Text {
  claim utf8_chars(result) == forms.join(utf8_chars(text))

  if text.size < pieces.min_size { return join_piece(text) }
  join_in_pieces(text, pieces.piece_size)
}

fn join_in_pieces(text: Str, size: Size) -> Text {
  require size > 0

  claim utf8_chars(result) == forms.join(utf8_chars(text))

  all = pieces.cut(text, size)
  spec expected = all.map(piece => forms.join(utf8_chars(piece)))
  proof joins_pieces(all, expected, all.size)
  pieces.rewrite(
    all,
    text.size,
    proof_only(pieces.Expected { parts: expected }),
    piece => join_piece(piece),
  )
}

fn join_piece(text: Str) -> Text {
  claim utf8_chars(result) == forms.join(utf8_chars(text))

  (joined, has_leftover_ending) = join_letters(text)
  proof if not has_leftover_ending { join_bytes.once_is_enough(utf8_chars(text)) }
  if not has_leftover_ending { return joined }

  // That ending may belong to a syllable that was already composed, as in 가 and U+11A8. Such text
  // is rare, so the blocks don't look for it, and it takes two more passes.
  proof {
    forms.joining_undoes_splitting(utf8_chars(text))
    join_bytes.splitting_leaves_no_syllable(utf8_chars(text))
    join_bytes.once_is_enough(forms.split(utf8_chars(text)))
  }

  join_letters(splitting.split(text)).0
}

// Joins each opening that's followed by a vowel, and says whether any ending was left over.
fn join_letters(text: Str) -> (Text, Bool) {
  claim utf8_chars(result.0) == join_bytes.join_once(utf8_chars(text))
  claim result.1 or join_bytes.has_no_ending(utf8_chars(result.0))

  proof join_bytes.spells_join(text, 0)
  var has_leftover_ending = false
  joined = blocks.collect(text.size + blocks.compact_room, (edit out) => {
    (written, has_leftover) = write_joined(text, edit out)
    has_leftover_ending = has_leftover
    written
  })

  (joined, has_leftover_ending)
}

// A syllable's letters take up to nine bytes.
const lookahead = 8

simd fn write_joined(text: Str, edit out: [u8]) -> (Size, Bool) {
  require out.size >= text.size + blocks.compact_room

  claim result.0 <= out.size
  claim out[..result.0] == join_from(text, 0)
  claim result.1 or not has_leftover_from(text, 0)

  spec var skipped = 0

  // `carried` has the lanes of a syllable that the block before has written.
  var written: Size = 0, carried: u64 = 0, leftover_endings: u64 = 0
  blocks.each(text, lookahead, (_at, row, size) => {
    invariant can_skip(text, _at, skipped)
    invariant _at >= text.size or every k in 0..lane_count { has_bit(carried, k) == (k < skipped) }
    invariant out[..written] + join_from(text, _at + skipped) == join_from(text, 0)
    invariant leftover_endings != 0
      or has_leftover_from(text, _at + skipped)
      or not has_leftover_from(text, 0)

    prove blocks.is_block(text, _at, row, size, lookahead)
    owned = blocks.first_lanes(size)
    edit room = out[written..][..blocks.compact_room]
    if carried == 0 and masks.bitmask_x64(k => row[k] == 0xe1) == 0 {
      prove skipped == 0 by { prove not has_bit(carried, 0) }
      proof keeps_block(text, _at, row, size)
      written += blocks.keep(row, owned, edit room)
      return
    }

    proof utf8.row_is_whole(text, _at, row)
    block = join_block(row)
    starts = block.starts & owned
    proof starts_are_apart(text, _at, row, size, block, starts)
    (letters, syllables) = lanes_of(starts, block.with_ending)
    covered = letters | carried
    kept = (owned & ~covered) | syllables

    proof joins_block(text, _at, row, size, skipped, block, starts, covered, kept)
    blocks.compact(block.bytes, kept, edit room)
    written += kept.count_ones()
    carried = covered >> (lane_count - lookahead)
    leftover_endings |= block.endings & kept
    spec skipped = stop(text, _at, size, skipped) - size
  })

  (written, leftover_endings != 0)
}

// Returns the lanes of the letters that are joined, and the lanes of their syllables.
inline fn lanes_of(starts: u64, with_ending: u64) -> (u64, u64) {
  proved require are_apart(starts)

  claim every k in 0..64 {
    has_bit(result.0, k) == is_in_letters(starts, with_ending, k)
  }

  claim every k in 0..64 { has_bit(result.1, k) == blocks.is_in_three(starts, k) }

  proof {
    spreads_over_six(starts)
    blocks.spreads_over_three(starts)
    spreads_past_six(starts & with_ending)
  }

  // Syllables don't overlap, so these products carry no bits, and each is several shifts at once.
  ((starts *% 0b11_1111) | ((starts & with_ending) *% 0b1_1100_0000), starts *% 0b111)
}

type Block {
  // The text, with each syllable in the place of its opening.
  bytes: Row,
  // The first lane of each opening that's followed by a vowel.
  starts: u64,
  // The lanes that are two letters before an ending.
  with_ending: u64,
  // The first lane of each ending.
  endings: u64,
}

inline fn join_block(row: Row) -> Block {
  proved require utf8.is_whole(row)

  claim is_block_of(result, row)

  own = letters_in(row)
  (second, third) = (blocks.ahead(own, 3), blocks.ahead(own, 6))

  var lead = [u8(0); lane_count], middle = [u8(0); lane_count], last = [u8(0); lane_count]
  for k in 0..lane_count {
    invariant every i in 0..k { has_bytes(row, i, lead[i], middle[i], last[i]) }

    prove own[k] == letter_in(row, k)
      and second[k] == letter_in(row, k + 3)
      and third[k] == letter_in(row, k + 6)
    vowel = second[k] -% u8.wrap(syllable.vowel_base)
    ending = if is_ending(third[k]) { third[k] -% u8.wrap(syllable.ending_base) } else { 0 }
    composed = syllable.compose_utf8(own[k], vowel, ending)
    lead[k] = if is_pair(own[k], second[k]) { composed.0 } else { 0 }
    middle[k] = if is_pair(own[k], second[k]) { composed.1 } else { 0 }
    last[k] = if is_pair(own[k], second[k]) { composed.2 } else { 0 }
    proof if has_pair(row, k) {
      utf8.code_has_bytes(composed.0, composed.1, composed.2, syllable_in(row, k))
    }

    prove has_bytes(row, k, lead[k], middle[k], last[k])
  }

  var bytes = blocks.lay_out(lead, middle, last)
  prove every k in 0..lane_count {
    byte_for(row, k) == if bytes[k] == 0 { row[k] } else { bytes[k] }
  } by {
    lays_out_syllable(row, k, lead, middle, last)
  }

  for k in 0..lane_count {
    bytes[k] = if bytes[k] == 0 { row[k] } else { bytes[k] }
  }

  Block {
    bytes,
    starts: masks.bitmask_x64(k => is_pair(own[k], second[k])),
    with_ending: masks.bitmask_x64(k => is_ending(third[k])),
    endings: masks.bitmask_x64(k => is_ending(own[k])),
  }
}

// Gives each lane the low byte of the character that starts there, if it's in U+1100 to U+11FF.
// The others get 0xff, which is an archaic letter that joins nothing.
inline fn letters_in(row: Row) -> Row {
  claim every k in 0..lane_count { result[k] == letter_in(row, k) }

  (middle, last) = (blocks.ahead(row, 1), blocks.ahead(row, 2))
  var letters = [u8(0); lane_count]
  for k in 0..lane_count {
    is_letter = (row[k] == 0xe1) & ((middle[k] & 0xfc) == 0x84)
    letters[k] = if is_letter { (middle[k] <<% 6) | (last[k] & 0x3f) } else { 0xff }
  }

  letters
}

inline fn is_pair(first: u8, second: u8) -> Bool {
  claim result == (first <= 0x12 and 0x61 <= second <= 0x75)

  (first < syllable.opening_count) & (second -% u8.wrap(syllable.vowel_base) < syllable.vowel_count)
}

inline fn is_ending(letter: u8) -> Bool {
  claim result == (0xa8 <= letter <= 0xc2)

  letter -% u8.wrap(syllable.ending_base + 1) < syllable.ending_count - 1
}
