// Joins letters into syllables, 64 bytes at a time.

import masks
import ./blocks { Row, lane_count }
import ./pieces
import ./splitting
import ./syllable

pub fn join(text: Str) -> Text {
  if text.size < pieces.min_size { return join_piece(text) }
  pieces.rewrite(text, pieces.piece_size, 1, piece => join_piece(piece))
}

fn join_piece(text: Str) -> Text {
  (joined, has_loose_ending) = join_letters(text)
  if not has_loose_ending { return joined }

  // That ending may belong to a syllable that was already composed, as in 가 and U+11A8. Such text
  // is rare, so the blocks don't look for it, and it takes two more passes.
  join_letters(splitting.split(text)).0
}

// Joins each opening that's followed by a vowel, and says whether any ending was left over.
fn join_letters(text: Str) -> (Text, Bool) {
  var has_loose_ending = false
  joined = blocks.collect(text.size + blocks.compact_room, (edit out) => {
    (written, is_loose) = write_joined(text, edit out)
    has_loose_ending = is_loose
    written
  })

  (joined, has_loose_ending)
}

// A syllable's letters take up to nine bytes.
const lookahead = 8

simd fn write_joined(text: [u8], edit out: [u8]) -> (Size, Bool) {
  // `carried` has the lanes of a syllable that the block before has written.
  var written: Size = 0, carried: u64 = 0, loose_endings: u64 = 0
  blocks.each(text, lookahead, (_at, row, size) => {
    owned = blocks.first_lanes(size)
    edit room = out[written..][..blocks.compact_room]
    if carried == 0 and masks.bitmask_x64(k => row[k] == 0xe1) == 0 {
      written += blocks.keep(row, owned, edit room)
      return
    }

    block = join_block(row)

    // Syllables don't overlap, so these products carry no bits, and each is several shifts at once.
    starts = block.starts & owned
    covered = (starts *% 0b11_1111) | ((starts & block.with_ending) *% 0b1_1100_0000) | carried
    kept = (owned & ~covered) | (starts *% 0b111)

    blocks.compact(block.bytes, kept, edit room)
    written += kept.count_ones()
    carried = covered >> (lane_count - lookahead)
    loose_endings |= block.endings & kept
  })

  (written, loose_endings != 0)
}

type Block {
  // The text, with each syllable in the place of its opening.
  bytes: Row,
  // The first lane of each opening that's followed by a vowel.
  starts: u64,
  // The lanes that are two letters before an ending.
  with_ending: u64,
  // The first lane of each ending.
  endings: u64,
}

inline fn join_block(row: Row) -> Block {
  own = letters_in(row)
  (second, third) = (blocks.ahead(own, 3), blocks.ahead(own, 6))

  var lead = [u8(0); lane_count], middle = [u8(0); lane_count], last = [u8(0); lane_count]
  for k in 0..lane_count {
    vowel = second[k] -% u8.wrap(syllable.vowel_base)
    ending = if is_ending(third[k]) { third[k] -% u8.wrap(syllable.ending_base) } else { 0 }
    utf8 = syllable.compose_utf8(own[k], vowel, ending)
    lead[k] = if is_pair(own[k], second[k]) { utf8.0 } else { 0 }
    middle[k] = if is_pair(own[k], second[k]) { utf8.1 } else { 0 }
    last[k] = if is_pair(own[k], second[k]) { utf8.2 } else { 0 }
  }

  var bytes = blocks.lay_out(lead, middle, last)
  for k in 0..lane_count {
    bytes[k] = if bytes[k] == 0 { row[k] } else { bytes[k] }
  }

  Block {
    bytes,
    starts: masks.bitmask_x64(k => is_pair(own[k], second[k])),
    with_ending: masks.bitmask_x64(k => is_ending(third[k])),
    endings: masks.bitmask_x64(k => is_ending(own[k])),
  }
}

// Gives each lane the low byte of the character that starts there, if it's in U+1100 to U+11FF.
// The others get 0xff, which is an archaic letter that joins nothing.
inline fn letters_in(row: Row) -> Row {
  (middle, last) = (blocks.ahead(row, 1), blocks.ahead(row, 2))
  var letters = [u8(0); lane_count]
  for k in 0..lane_count {
    is_letter = (row[k] == 0xe1) & ((middle[k] & 0xfc) == 0x84)
    letters[k] = if is_letter { (middle[k] <<% 6) | (last[k] & 0x3f) } else { 0xff }
  }

  letters
}

inline fn is_pair(first: u8, second: u8) -> Bool {
  (first < syllable.opening_count) & (second -% u8.wrap(syllable.vowel_base) < syllable.vowel_count)
}

inline fn is_ending(letter: u8) -> Bool {
  letter -% u8.wrap(syllable.ending_base + 1) < syllable.ending_count - 1
}
