// Rewrites UTF-8 text 64 bytes at a time, with one vector lane for each byte.
//
// Splitting and joining both put a syllable's new bytes in the lanes of its first three, and then
// compact away the lanes that aren't wanted. So neither has to decode the text or branch on a
// character, and spaces and other scripts don't slow a block down.

part proofs/blocks

pub const lane_count = 64
pub type Row = [u8; lane_count]

// The room that a block needs to write in. Each group of lanes stores 16 bytes, and keeps fewer.
pub const compact_room = 7 * 8 + 16
pub const interleave_room = 15 * 12 + 16

// A byte, or 0 if it's out of range.
pub spec fn byte_at(bytes: [u8], at: Int) -> u8 {
  if 0 <= at < bytes.size { bytes[at] } else { 0 }
}

// Whether the row has the text's bytes from `at` on, and zeros past its end.
pub spec fn is_row_at(row: Row, text: [u8], at: Int) -> Bool {
  every k in 0..lane_count { row[k] == byte_at(text, at + k) }
}

// Returns a row that starts with `bytes`, and has zeros after them.
pub inline fn load(bytes: [u8]) -> Row {
  require bytes.size <= lane_count

  claim every k in 0..lane_count { result[k] == byte_at(bytes, k) }

  var row = [u8(0); lane_count]
  row[..bytes.size].copy_from(bytes)
  row
}

// Returns a bit for each of the first `count` lanes.
pub inline fn first_lanes(count: Int) -> u64 {
  require 1 <= count <= lane_count

  claim every k in 0..lane_count { has_bit(result, k) == (k < count) }
  claim result.count_ones() == count

  u64.max_value() >> (lane_count - count)
}

// Gives each lane the byte that's `distance` lanes after it, or 0 if there's none.
pub inline fn ahead(row: Row, distance: u8) -> Row {
  claim every k in 0..lane_count { result[k] == byte_at(row, k + distance) }

  var moved = [u8(0); lane_count]
  for k in 0..lane_count {
    moved[k] = if k + distance < lane_count { row[k + distance] } else { 0 }
  }

  moved
}

inline fn behind(row: Row, distance: u8) -> Row {
  claim every k in 0..lane_count { result[k] == byte_at(row, k - distance) }

  var moved = [u8(0); lane_count]
  for k in 0..lane_count {
    moved[k] = if k >= distance { row[k - distance] } else { 0 }
  }

  moved
}

// A syllable's first lane works out three bytes. This lays them out in that lane and the next two.
// All other lanes have to hold 0.
pub inline fn lay_out(first: Row, second: Row, third: Row) -> Row {
  claim every k in 0..lane_count {
    result[k] == (first[k] | byte_at(second, k - 1) | byte_at(third, k - 2))
  }

  (one_on, two_on) = (behind(second, 1), behind(third, 2))
  var row = [u8(0); lane_count]
  for k in 0..lane_count { row[k] = first[k] | one_on[k] | two_on[k] }
  row
}

// Whether `each` may visit this block, with `size` lanes of its own.
pub spec fn is_block(text: [u8], at: Int, row: Row, size: Int, lookahead: Int) -> Bool {
  0 <= at < text.size
    and is_row_at(row, text, at)
    and size == if text.size - at <= lane_count { text.size - at } else { lane_count - lookahead }
}

// Visits each block of the text, with where it starts and how many of its lanes are its own. Blocks
// overlap by `lookahead` bytes, so that a block can read all of a syllable that starts in one of
// those lanes.
pub inline fn each(text: [u8], lookahead: Int, visit: fn(Int, Row, Int)) {
  require 0 <= lookahead < lane_count

  var at: Size = 0
  while at < text.size {
    left = text.size - at
    owned = if left <= lane_count { left } else { lane_count - lookahead }
    visit(at, load(text[at..at + min(left, lane_count)]), owned)
    at += owned
  }
}

// Calls `write` with room for `size` bytes, and returns those that it says it wrote.
pub inline fn collect(size: Size, write: fn(edit [u8]) -> Size) -> Text {
  // A short text goes through the stack, so that the result holds no spare room.
  var small = [u8(0); 256]
  if size <= small.size {
    written = write(edit small)
    return small[..written].utf8() else panic("whole characters were replaced by whole characters")
  }

  var large = List.filled(size, u8(0))
  large.truncate(write(edit large))
  large.into_text() else panic("whole characters were replaced by whole characters")
}

// Writes a block's own lanes as they are, and returns how many they are.
pub inline fn keep(row: Row, owned: u64, edit out: [u8]) -> Size {
  require out.size >= lane_count

  claim out[..lane_count] == row and result == owned.count_ones()

  for k in 0..lane_count { out[k] = row[k] }
  owned.count_ones()
}

// Those of the first `count` lanes whose bits are set in `kept`.
pub spec fn compacted(row: Row, kept: u64, count: Int) -> [u8] {
  require 0 <= count <= lane_count

  if count == 0 { return [] }
  compacted(row, kept, count - 1) + if has_bit(kept, count - 1) { [row[count - 1]] } else { [] }
}

// Writes the lanes whose bits are set in `kept`.
pub inline fn compact(row: Row, kept: u64, edit out: [u8]) {
  require out.size == compact_room

  claim out[..kept.count_ones()] == compacted(row, kept, lane_count)

  var written: Size = 0
  for group in 0..8 {
    invariant written == rank(kept, 8 * group) and out[..written] == compacted(row, kept, 8 * group)

    selector = u8.wrap(kept >> (8 * group))
    shuffle(row[group / 2 * 16..][..16], compacting[group % 2][selector], edit out[written..][..16])
    proof compacting_is_right(group % 2, selector)
    proof compacts_group(row, kept, group, compacting[group % 2][selector], out[written..][..16])
    written += selector.count_ones()
  }

  proof rank_counts_ones(kept)
}

// What `interleave` writes for one lane, and for the first `count`.
pub spec fn cell(first: Row, second: Row, third: Row, kept: u64, wide: u64, k: Int) -> [u8] {
  require 0 <= k < lane_count

  if not has_bit(kept, k) { return [] }
  if has_bit(wide, k) { [first[k], second[k], third[k]] } else { [first[k]] }
}

pub spec fn interleaved(
  first: Row,
  second: Row,
  third: Row,
  kept: u64,
  wide: u64,
  count: Int,
) -> [u8] {
  require 0 <= count <= lane_count

  if count == 0 { return [] }
  interleaved(first, second, third, kept, wide, count - 1)
    + cell(first, second, third, kept, wide, count - 1)
}

// Interleaves three rows, and compacts away the bytes that aren't wanted. A lane whose bit is set
// in `kept` writes its byte of all three rows if it's also set in `wide`, and otherwise of `first`.
pub inline fn interleave(
  first: Row,
  second: Row,
  third: Row,
  kept: u64,
  wide: u64,
  edit out: [u8],
) {
  require out.size == interleave_room

  spec size = kept.count_ones() + 2 * (kept & wide).count_ones()
  claim out[..size] == interleaved(first, second, third, kept, wide, lane_count)

  var cells = [u8(0); 4 * lane_count]
  for k in 0..lane_count {
    cells[4 * k] = first[k]
    cells[4 * k + 1] = second[k]
    cells[4 * k + 2] = third[k]
    cells[4 * k + 3] = 0
  }

  // Each byte of these is one group's selector.
  low_halves: u64 = 0x0f0f_0f0f_0f0f_0f0f
  even_selectors = (wide & low_halves) | ((kept & low_halves) << 4)
  odd_selectors = ((wide >> 4) & low_halves) | (kept & ~low_halves)

  var written: Size = 0
  for group in 0..16 {
    invariant written == cells_size(kept, wide, 4 * group)
    invariant out[..written] == interleaved(first, second, third, kept, wide, 4 * group)

    selectors = if group % 2 == 0 { even_selectors } else { odd_selectors }
    selector = u8.wrap(selectors >> (8 * (group / 2)))
    shuffle(cells[16 * group..][..16], interleaving[selector], edit out[written..][..16])
    prove every k in 0..4 {
      has_bit(u64(selector) >> 4, k) == has_bit(kept, 4 * group + k)
        and has_bit(selector, k) == has_bit(wide, 4 * group + k)
    }

    proof {
      interleaving_is_right(selector)
      interleaves_group(
        first,
        second,
        third,
        cells,
        kept,
        wide,
        group,
        selector,
        interleaving[selector],
        out[written..][..16],
      )
    }

    written += interleaved_sizes[selector]
  }

  proof cells_size_counts_ones(kept, wide)
}

// Which of 16 bytes to put in each place.
type Order = [Place; 16]
type Place = u8 where it < 16

inline fn shuffle(bytes: [u8], order: Order, edit out: [u8]) {
  require bytes.size == 16, out.size == 16

  claim every k in 0..16 { out[k] == bytes[order[k]] }

  var source = [u8(0); 16], places: Order = [0; 16], shuffled = [u8(0); 16]
  for k in 0..16 { source[k] = bytes[k] }
  for k in 0..16 { places[k] = order[k] }
  for k in 0..16 { shuffled[k] = source[places[k]] }
  for k in 0..16 { out[k] = shuffled[k] }
}

// For each half of 16 lanes, and each set of that half's lanes, the order that keeps just those.
const compacting = compacting_orders()

fn compacting_orders() -> [[Order; 256]; 2] {
  claim every selector in 0..256 {
    is_compacting(result[0][selector], u64(selector), 0, 8)
      and is_compacting(result[1][selector], u64(selector), 8, 8)
  }

  var low: [Order; 256] = [[0; 16]; 256], high: [Order; 256] = [[0; 16]; 256]
  for selector in 0..256 { low[selector] = compacting_order(u8(selector), 0) }
  for selector in 0..256 { high[selector] = compacting_order(u8(selector), 8) }
  [low, high]
}

fn compacting_order(kept: u8, first_lane: Int) -> Order {
  require 0 <= first_lane <= 8

  claim is_compacting(result, kept, first_lane, 8)

  var order: Order = [0; 16], size: Size = 0
  for lane in 0..8 {
    invariant size == rank(kept, lane) and is_compacting(order, kept, first_lane, lane)

    if ((kept >> lane) & 1) == 1 {
      order[size] = Place(first_lane + lane)
      size += 1
    }
  }

  order
}

// For each selector, the bytes to keep from a group's four cells, and how many they are. A selector
// has the group's `wide` bits in its low half, and its `kept` bits in its high half.
const interleaving = interleaving_tables().0
const interleaved_sizes = interleaving_tables().1

type GroupSize = u8 where it <= 12

fn interleaving_tables() -> ([Order; 256], [GroupSize; 256]) {
  claim every selector in 0..256 {
    is_interleaving(result.0[selector], u64(selector) >> 4, u64(selector), 4)
      and result.1[selector] == cells_size(u64(selector) >> 4, u64(selector), 4)
  }

  var orders: [Order; 256] = [[0; 16]; 256], sizes: [GroupSize; 256] = [0; 256]
  for selector in 0..256 {
    (orders[selector], sizes[selector]) = interleaving_order(u64(selector) >> 4, u64(selector))
  }

  (orders, sizes)
}

fn interleaving_order(kept: u64, wide: u64) -> (Order, GroupSize) {
  claim is_interleaving(result.0, kept, wide, 4) and result.1 == cells_size(kept, wide, 4)

  var order: Order = [0; 16], size: Size = 0
  for lane in 0..4 {
    invariant size == cells_size(kept, wide, lane) and is_interleaving(order, kept, wide, lane)

    for byte in 0..3 { order[size + byte] = Place(4 * lane + byte) }
    if ((kept >> lane) & 1) == 1 {
      size += if ((wide >> lane) & 1) == 1 { 3 } else { 1 }
    }
  }

  (order, GroupSize(size))
}
