// Rewrites UTF-8 text 64 bytes at a time, with one vector lane for each byte.
//
// Splitting and joining both put a syllable's new bytes in the lanes of its first three, and then
// compact away the lanes that aren't wanted. So neither has to decode the text or branch on a
// character, and spaces and other scripts don't slow a block down.

pub const lane_count = 64
pub type Row = [u8; lane_count]

// The room that a block needs to write in. Each group of lanes stores 16 bytes, and keeps fewer.
pub const compact_room = 7 * 8 + 16
pub const interleave_room = 15 * 12 + 16

// Returns a row that starts with `bytes`, and has zeros after them.
pub inline fn load(bytes: [u8]) -> Row {
  require bytes.size <= lane_count

  var row = [u8(0); lane_count]
  row[..bytes.size].copy_from(bytes)
  row
}

// Returns a bit for each of the first `count` lanes.
pub inline fn first_lanes(count: Int) -> u64 {
  require 1 <= count <= lane_count

  u64.max_value() >> (lane_count - count)
}

// Gives each lane the byte that's `distance` lanes after it, or 0 if there's none.
pub inline fn ahead(row: Row, distance: Int) -> Row {
  var moved = [u8(0); lane_count]
  for k in 0..lane_count {
    moved[k] = if k + distance < lane_count { row[k + distance] } else { 0 }
  }

  moved
}

inline fn behind(row: Row, distance: Int) -> Row {
  var moved = [u8(0); lane_count]
  for k in 0..lane_count {
    moved[k] = if k >= distance { row[k - distance] } else { 0 }
  }

  moved
}

// A syllable's first lane works out three bytes. This lays them out in that lane and the next two.
// All other lanes have to hold 0.
pub inline fn lay_out(first: Row, second: Row, third: Row) -> Row {
  (one_on, two_on) = (behind(second, 1), behind(third, 2))
  var row = [u8(0); lane_count]
  for k in 0..lane_count { row[k] = first[k] | one_on[k] | two_on[k] }
  row
}

// Visits each block of the text, with a bit for each lane that's its own. Blocks overlap by
// `lookahead` bytes, so that a block can read all of a syllable that starts in one of those lanes.
pub inline fn each(text: [u8], lookahead: Int, visit: fn(Row, u64)) {
  var at: Size = 0
  while at < text.size {
    left = text.size - at
    owned = if left <= lane_count { left } else { lane_count - lookahead }
    visit(load(text[at..at + min(left, lane_count)]), first_lanes(owned))
    at += owned
  }
}

// Calls `write` with room for `size` bytes, and returns those that it says it wrote.
pub inline fn collect(size: Size, write: fn(edit [u8]) -> Size) -> Text {
  // A short text goes through the stack, so that the result holds no spare room.
  var small = [u8(0); 256]
  if size <= small.size {
    written = write(edit small)
    return small[..written].utf8() else panic("whole characters were replaced by whole characters")
  }

  var large = List.filled(size, u8(0))
  large.truncate(write(edit large))
  large.into_text() else panic("whole characters were replaced by whole characters")
}

// Writes a block's own lanes as they are, and returns how many they are.
pub inline fn keep(row: Row, owned: u64, edit out: [u8]) -> Size {
  require out.size >= lane_count

  for k in 0..lane_count { out[k] = row[k] }
  owned.count_ones()
}

// Writes the lanes whose bits are set in `kept`.
pub inline fn compact(row: Row, kept: u64, edit out: [u8]) {
  require out.size == compact_room

  var written: Size = 0
  for group in 0..8 {
    key = u8.wrap(kept >> (8 * group))
    shuffle(row[group / 2 * 16..][..16], compacting[group % 2][key], edit out[written..][..16])
    written += key.count_ones()
  }
}

// Interleaves three rows, and compacts away the bytes that aren't wanted. A lane whose bit is set
// in `kept` writes its byte of all three rows if it's also set in `wide`, and otherwise of `first`.
pub inline fn interleave(
  first: Row,
  second: Row,
  third: Row,
  kept: u64,
  wide: u64,
  edit out: [u8],
) {
  require out.size == interleave_room

  var cells = [u8(0); 4 * lane_count]
  for k in 0..lane_count {
    cells[4 * k] = first[k]
    cells[4 * k + 1] = second[k]
    cells[4 * k + 2] = third[k]
    cells[4 * k + 3] = 0
  }

  // Each byte of these is one group's key.
  low_halves: u64 = 0x0f0f_0f0f_0f0f_0f0f
  even_keys = (wide & low_halves) | ((kept & low_halves) << 4)
  odd_keys = ((wide >> 4) & low_halves) | (kept & ~low_halves)

  var written: Size = 0
  for group in 0..16 {
    keys = if group % 2 == 0 { even_keys } else { odd_keys }
    key = u8.wrap(keys >> (8 * (group / 2)))
    shuffle(cells[16 * group..][..16], interleaving[key], edit out[written..][..16])
    written += interleaved_sizes[key]
  }
}

// Which of 16 bytes to put in each place.
type Order = [Place; 16]
type Place = u8 where it < 16

inline fn shuffle(bytes: [u8], order: Order, edit out: [u8]) {
  require bytes.size == 16, out.size == 16

  var source = [u8(0); 16], places: Order = [0; 16], shuffled = [u8(0); 16]
  for k in 0..16 { source[k] = bytes[k] }
  for k in 0..16 { places[k] = order[k] }
  for k in 0..16 { shuffled[k] = source[places[k]] }
  for k in 0..16 { out[k] = shuffled[k] }
}

// For each half of 16 lanes, and each set of that half's lanes, the order that keeps just those.
const compacting: [[Order; 256]; 2] = [
  orders_by(key => set_bits(key)),
  orders_by(key => set_bits(key).map(lane => 8 + lane)),
]

// For each key, the bytes to keep from a group's four cells, and how many they are. A key has the
// group's `wide` bits in its low half, and its `kept` bits in its high half.
const interleaving = orders_by(key => cell_bytes(key))
const interleaved_sizes = count_cell_bytes()

type GroupSize = u8 where it <= 12

fn count_cell_bytes() -> [GroupSize; 256] {
  var sizes: [GroupSize; 256] = [0; 256]
  for key in 0..256 { sizes[key] = GroupSize(cell_bytes(key).size) }
  sizes
}

fn cell_bytes(key: Int) -> List<Int> {
  set_bits(key >> 4).flat_map(lane => {
    List.filled_by(if set_bits(key).has(lane) { 3 } else { 1 }, byte => 4 * lane + byte)
  })
}

fn set_bits(key: Int) -> List<Int> {
  List.filled_by(8, bit => bit).filter(bit => ((key >> bit) & 1) == 1)
}

fn orders_by(places_for: fn(Int) -> List<Int>) -> [Order; 256] {
  var orders: [Order; 256] = [[0; 16]; 256]
  for key in 0..256 {
    for k, place in places_for(key) { orders[key][k] = Place(place) }
  }

  orders
}
