// Why each block writes what `join_bytes` says that its bytes become.

part of joining

// First, what the vector code sees in a row.

spec fn letter_in(row: Row, k: Int) -> Int {
  if not 0 <= k < lane_count { return 0 }

  middle = blocks.byte_at(row, k + 1)
  if row[k] != 0xe1 or not 0x84 <= middle <= 0x87 { return 0xff }
  (Int(middle) - 0x84) * 64 + blocks.byte_at(row, k + 2) % 64
}

spec fn has_pair(row: Row, k: Int) -> Bool {
  0 <= k and letter_in(row, k) <= 0x12 and 0x61 <= letter_in(row, k + 3) <= 0x75
}

spec fn has_ending(row: Row, k: Int) -> Bool { 0xa8 <= letter_in(row, k) <= 0xc2 }

spec fn syllable_in(row: Row, k: Int) -> Int {
  ending = if has_ending(row, k + 6) { letter_in(row, k + 6) - 0xa7 } else { 0 }
  0xac00 + 588 * letter_in(row, k) + 28 * (letter_in(row, k + 3) - 0x61) + ending
}

spec fn has_bytes(row: Row, k: Int, lead: u8, middle: u8, last: u8) -> Bool {
  lead == byte_of(row, k, 0) and middle == byte_of(row, k, 1) and last == byte_of(row, k, 2)
}

// A byte of the syllable that's joined at lane `k`, or 0 if none is.
spec fn byte_of(row: Row, k: Int, number: Int) -> u8 {
  opaque

  require 0 <= number < 3

  claim (result != 0) == has_pair(row, k)

  if has_pair(row, k) { utf8.bytes_of(syllable_in(row, k))[number] } else { 0 }
}

spec fn byte_for(row: Row, k: Int) -> u8 {
  if has_pair(row, k) { return byte_of(row, k, 0) }
  if has_pair(row, k - 1) { return byte_of(row, k - 1, 1) }
  if has_pair(row, k - 2) { byte_of(row, k - 2, 2) } else { blocks.byte_at(row, k) }
}

spec fn is_block_of(block: Block, row: Row) -> Bool {
  every k in 0..lane_count {
    block.bytes[k] == byte_for(row, k)
      and has_bit(block.starts, k) == has_pair(row, k)
      and has_bit(block.with_ending, k) == has_ending(row, k + 6)
      and has_bit(block.endings, k) == has_ending(row, k)
  }
}

proof fn lays_out_syllable(row: Row, k: Int, lead: Row, middle: Row, last: Row) {
  require utf8.is_whole(row), 0 <= k < lane_count
  require every i in 0..lane_count { has_bytes(row, i, lead[i], middle[i], last[i]) }

  spec laid = lead[k] | blocks.byte_at(middle, k - 1) | blocks.byte_at(last, k - 2)
  claim byte_for(row, k) == if laid == 0 { row[k] } else { laid }
}

// Then that it's what the text has there, for the block's own lanes.

proof fn row_agrees(text: [u8], at: Int, row: Row, size: Int, k: Int) {
  require is_utf8(text), blocks.is_block(text, at, row, size, lookahead), 0 <= k < size

  claim has_pair(row, k) == starts_pair(text, at + k)
  claim has_ending(row, k) == starts_ending(text, at + k)
  claim has_ending(row, k + 6) == starts_ending(text, at + k + 6)
  claim if has_pair(row, k) { syllable_in(row, k) == join_bytes.syllable_at(text, at + k) }
}

// Whether the block before may have written the first `count` bytes from `at`.
spec fn can_skip(text: [u8], at: Int, count: Int) -> Bool {
  0 <= count <= lookahead
    and at + count <= text.size
    and every i in at..at + count { not starts_pair(text, i) }
}

proof fn keeps_block(text: [u8], at: Int, row: Row, size: Int) {
  require blocks.is_block(text, at, row, size, lookahead),
    every k in 0..lane_count { row[k] != 0xe1 }

  claim join_from(text, at) == row[..size] + join_from(text, at + size)
  claim has_leftover_from(text, at) == has_leftover_from(text, at + size)

  join_bytes.keeps_others(text, at, at + size)
}

// Last, which lanes the masks keep.

spec fn are_apart(starts: u64) -> Bool {
  every k in 0..64 {
    not has_bit(starts, k)
      or not (blocks.is_in_three(starts, k - 1) or blocks.is_in_three(starts, k - 3))
  }
}

spec fn is_in_letters(starts: u64, with_ending: u64, k: Int) -> Bool {
  blocks.is_in_three(starts, k)
    or blocks.is_in_three(starts, k - 3)
    or blocks.is_in_three(starts & with_ending, k - 6)
}

proof fn spreads_over_six(starts: u64) {
  require are_apart(starts)

  claim every k in 0..64 {
    has_bit(starts *% 0b11_1111, k)
      == (blocks.is_in_three(starts, k) or blocks.is_in_three(starts, k - 3))
  } by bits
}

proof fn spreads_past_six(starts: u64) {
  require are_apart(starts)

  claim every k in 0..64 {
    has_bit(starts *% 0b1_1100_0000, k) == blocks.is_in_three(starts, k - 6)
  } by bits
}

// The number of lanes whose letters are joined at lane `k`, if it's one of the block's own.
spec fn reach(text: [u8], at: Int, size: Int, k: Int) -> Int {
  opaque

  claim result == 0
    or (result == 6 or result == 9) and 0 <= k < size and at + k + result <= text.size

  if 0 <= k < size { letters_size(text, at + k) } else { 0 }
}

proof fn nothing_reaches_inside(text: [u8], at: Int, size: Int, k: Int) {
  claim every i in k + 1..k + reach(text, at, size, k) {
    reach(text, at, size, i) == 0 and not starts_pair(text, at + i)
  }
}

spec fn has_starts(text: [u8], at: Int, size: Int, starts: u64, with_ending: u64) -> Bool {
  every k in -8..lane_count {
    has_bit(starts, k) == (reach(text, at, size, k) > 0)
      and has_bit(starts & with_ending, k) == (reach(text, at, size, k) == 9)
  }
}

proof fn starts_are_apart(text: [u8], at: Int, row: Row, size: Int, block: Block, starts: u64) {
  require is_utf8(text), blocks.is_block(text, at, row, size, lookahead), is_block_of(block, row)
  require every k in 0..lane_count {
    has_bit(starts, k) == (has_bit(block.starts, k) and k < size)
  }

  claim has_starts(text, at, size, starts, block.with_ending)
  claim are_apart(starts)

  prove every k in -8..lane_count {
    has_bit(starts, k) == (reach(text, at, size, k) > 0)
      and has_bit(starts & block.with_ending, k) == (reach(text, at, size, k) == 9)
  } by {
    if 0 <= k < size { row_agrees(text, at, row, size, k) }
  }

  prove every k in 0..lane_count {
    every i in k - 5..k { not has_bit(starts, k) or not has_bit(starts, i) }
  } by {
    nothing_reaches_inside(text, at, size, i)
  }
}

// Whether the letters that are joined at an earlier lane take in lane `k`.
spec fn is_reached(text: [u8], at: Int, size: Int, k: Int) -> Bool {
  any i in k - 8..k { i + reach(text, at, size, i) > k }
}

// Which lanes are covered and kept, if the first `skipped` were carried from the block before.
spec fn has_masks(text: [u8], at: Int, size: Int, skipped: Int, covered: u64, kept: u64) -> Bool {
  every k in 0..lane_count {
    has_bit(covered, k)
        == (k < skipped or reach(text, at, size, k) > 0 or is_reached(text, at, size, k))
      and has_bit(kept, k)
        == (k < size and not has_bit(covered, k)
          or reach(text, at, size, k) > 0
          or reach(text, at, size, k - 1) > 0
          or reach(text, at, size, k - 2) > 0)
  }
}

// Where the next block takes over, for a walk that has got to lane `k`.
spec fn stop(text: [u8], at: Int, size: Int, k: Int) -> Int {
  decreases size - k

  claim result >= max(k, size)

  if k >= size { k } else { stop(text, at, size, k + max(reach(text, at, size, k), 1)) }
}

proof fn drops_lanes(bytes: Row, kept: u64, start: Int, end: Int) {
  require 0 <= start <= end <= lane_count, every k in start..end { not has_bit(kept, k) }
  decreases end - start

  claim blocks.compacted(bytes, kept, end) == blocks.compacted(bytes, kept, start)

  if start < end { drops_lanes(bytes, kept, start, end - 1) }
}

// Whether no letters from before lane `k` reach it or any lane after it.
spec fn is_clear(text: [u8], at: Int, size: Int, k: Int) -> Bool {
  every i in 0..k { i + reach(text, at, size, i) <= k }
}

// Takes one step of the walk: the syllable that's joined at lane `k`, or else that lane's byte.
proof fn joins_lane(
  text: [u8],
  at: Int,
  row: Row,
  size: Int,
  skipped: Int,
  block: Block,
  covered: u64,
  kept: u64,
  k: Int,
) {
  require is_utf8(text),
    utf8.is_whole(row),
    blocks.is_block(text, at, row, size, lookahead),
    is_block_of(block, row)
  require has_masks(text, at, size, skipped, covered, kept)
  require 0 <= skipped <= k < size, is_clear(text, at, size, k)

  spec next = k + max(reach(text, at, size, k), 1)
  claim next <= lane_count and is_clear(text, at, size, next)
  claim every i in k + 1..next { has_bit(covered, i) and not starts_pair(text, at + i) }
  claim every i in k + 3..next { not has_bit(kept, i) }
  claim blocks.compacted(block.bytes, kept, k) + join_from(text, at + k)
    == blocks.compacted(block.bytes, kept, next) + join_from(text, at + next)
  claim if has_leftover_from(text, at + k) {
    block.endings & kept != 0 or has_leftover_from(text, at + next)
  }

  row_agrees(text, at, row, size, k)
  nothing_reaches_inside(text, at, size, k)
  prove reach(text, at, size, k) == letters_size(text, at + k) by {
    unfold reach(text, at, size, k)
  }

  prove not is_reached(text, at, size, k) and has_bit(kept, k)
  prove if starts_ending(text, at + k) { has_bit(block.endings & kept, k) }
  if starts_pair(text, at + k) {
    prove every i in k + 1..next { is_reached(text, at, size, i) }
    prove has_bit(kept, k + 1) and has_bit(kept, k + 2)
    prove every i in k + 3..next { not has_bit(kept, i) }
    drops_lanes(block.bytes, kept, k + 3, next)
    prove [block.bytes[k], block.bytes[k + 1], block.bytes[k + 2]]
        == utf8.bytes_of(syllable_in(row, k)) by {
      unfold byte_of(row, k, 0)
      unfold byte_of(row, k, 1)
      unfold byte_of(row, k, 2)
    }

    prove blocks.compacted(block.bytes, kept, k + 3)
      == blocks.compacted(block.bytes, kept, k) + utf8.bytes_of(syllable_in(row, k))
  } else {
    prove every i in max(k - 2, 0)..k { not has_pair(row, i) } by {
      row_agrees(text, at, row, size, i)
      unfold reach(text, at, size, i)
    }

    prove block.bytes[k] == text[at + k]
  }
}

// Whether the block's lanes from `k` on are joined as the text is.
spec fn is_joined_from(
  text: [u8],
  at: Int,
  size: Int,
  block: Block,
  covered: u64,
  kept: u64,
  k: Int,
) -> Bool {
  require 0 <= at, 0 <= k <= lane_count

  end = stop(text, at, size, k)
  end <= lane_count
    and at + end <= text.size
    and (every i in k..lane_count { i < size or has_bit(covered, i) == (i < end) })
    and (every i in max(k, size)..end { not starts_pair(text, at + i) })
    and blocks.compacted(block.bytes, kept, k) + join_from(text, at + k)
      == blocks.compacted(block.bytes, kept, lane_count) + join_from(text, at + end)
    and (block.endings & kept != 0
      or has_leftover_from(text, at + end)
      or not has_leftover_from(text, at + k))
}

proof fn joins_lanes(
  text: [u8],
  at: Int,
  row: Row,
  size: Int,
  skipped: Int,
  block: Block,
  covered: u64,
  kept: u64,
  k: Int,
) {
  require is_utf8(text),
    utf8.is_whole(row),
    blocks.is_block(text, at, row, size, lookahead),
    is_block_of(block, row)
  require has_masks(text, at, size, skipped, covered, kept)
  require 0 <= skipped <= k <= lane_count, at + k <= text.size, is_clear(text, at, size, k)
  decreases lane_count - k

  claim is_joined_from(text, at, size, block, covered, kept, k)

  if k < size {
    joins_lane(text, at, row, size, skipped, block, covered, kept, k)
    joins_lanes(
      text,
      at,
      row,
      size,
      skipped,
      block,
      covered,
      kept,
      k + max(reach(text, at, size, k), 1),
    )
  } else {
    drops_lanes(block.bytes, kept, k, lane_count)
  }
}

proof fn joins_block(
  text: [u8],
  at: Int,
  row: Row,
  size: Int,
  skipped: Int,
  block: Block,
  starts: u64,
  covered: u64,
  kept: u64,
) {
  require is_utf8(text),
    utf8.is_whole(row),
    blocks.is_block(text, at, row, size, lookahead),
    is_block_of(block, row)
  require can_skip(text, at, skipped), has_starts(text, at, size, starts, block.with_ending)
  require every k in 0..lane_count {
    has_bit(covered, k) == (is_in_letters(starts, block.with_ending, k) or k < skipped)
  }

  require every k in 0..lane_count {
    has_bit(kept, k) == (k < size and not has_bit(covered, k) or blocks.is_in_three(starts, k))
  }

  spec end = stop(text, at, size, skipped)
  claim can_skip(text, at + size, end - size)
  claim every k in size..lane_count { has_bit(covered, k) == (k < end) }
  claim join_from(text, at + skipped)
    == blocks.compacted(block.bytes, kept, lane_count) + join_from(text, at + end)
  claim if has_leftover_from(text, at + skipped) {
    block.endings & kept != 0 or has_leftover_from(text, at + end)
  }

  prove every k in 0..lane_count {
    is_in_letters(starts, block.with_ending, k)
      == (reach(text, at, size, k) > 0 or is_reached(text, at, size, k))
  }

  prove every k in 0..skipped { reach(text, at, size, k) == 0 }

  drops_lanes(block.bytes, kept, 0, skipped)
  joins_lanes(text, at, row, size, skipped, block, covered, kept, skipped)
}

proof fn joins_pieces(all: [Str], expected: [List<Int>], count: Int) {
  require 0 <= count <= all.size, expected == all.map(piece => forms.join(utf8_chars(piece)))
  require every i in 1..all.size { pieces.starts_afresh(all[i]) }
  decreases count

  claim pieces.concatenated(expected, count)
    == forms.join(pieces.concatenated(pieces.chars_of(all), count))

  if count > 0 {
    joins_pieces(all, expected, count - 1)
    forms.joins_in_pieces(
      pieces.concatenated(pieces.chars_of(all), count - 1),
      utf8_chars(all[count - 1]),
    )
  }
}
