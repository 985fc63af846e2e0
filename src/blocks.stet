// Rewrites UTF-8 text 32 bytes at a time, with one vector lane for each byte.
//
// A lane writes its own byte, a character of three bytes, or nothing. That covers splitting, where
// a syllable's three bytes become its three letters, and joining, where a syllable takes the place
// of its first letter's first byte. So neither has to decode the text or branch on a character, and
// spaces and other scripts don't slow a block down.

pub const lane_count = 32

// A window is a block with the bytes around it, so that a lane can read its whole character and the
// two that follow it. Lane k's byte is at `before + k`.
pub const before = 2
const after = 8
pub const window_size = before + lane_count + after

// `pack` stores 16 bytes for each group of four lanes, of which it keeps at most 12.
pub const output_room = 7 * 12 + 16

// The most blocks that room is made for at a time. That room is zeroed, so it should be little
// enough to stay in the cache until it's written.
const max_run = 64

// Calls `write_block` with each window of the text, and collects what it writes. It has to return
// how many bytes it wrote, and to keep zero bytes, which stand for what's outside the text.
// `growth` is the most that it multiplies a text's size by.
pub inline fn rewrite(text: [u8], growth: Int, write_block: fn([u8], edit [u8]) -> Size) -> Text {
  var out = List<u8>(), written: Size = 0, at: Size = 0, edge = [u8(0); window_size]
  out.reserve(growth * (text.size + lane_count) + output_room)

  while at < text.size {
    // A run is some blocks whose windows are inside the text, or one block that has to be padded.
    inside = if at == 0 { 0 } else { min((text.size - at - after) / lane_count, max_run) }
    if inside <= 0 { edge = padded_window(text, at) }
    run = if inside > 0 { text[at - before..] } else { edge[..] }
    block_count = max(inside, 1)

    // A block may write a character that ends in the next block, so the output can run ahead of the
    // input by a little. Counting the last block twice allows for that.
    out.grow_to(written + growth * lane_count * block_count + output_room, 0)
    for block in 0..block_count {
      start = block * lane_count
      written += write_block(run[start..start + window_size], edit out[written..][..output_room])
    }

    at += block_count * lane_count
  }

  padding = at - text.size
  out.truncate(written - padding)
  out.into_text() else panic("whole characters were replaced by whole characters")
}

fn padded_window(text: [u8], at: Size) -> [u8; window_size] {
  require at < text.size

  start = max(at - before, 0)
  end = min(at + lane_count + after, text.size)
  var window = [u8(0); window_size]
  window[start + before - at..end + before - at].copy_from(text[start..end])
  window
}

// Writes a block as it is.
pub inline fn keep(window: [u8], edit out: [u8]) -> Size {
  require window.size == window_size, out.size == output_room

  for k in 0..lane_count { out[k] = window[before + k] }
  lane_count
}

pub type Row = [u8; lane_count]

// Interleaves three rows, compacts away the bytes that aren't wanted, and returns how many are
// left. A lane writes nothing if its bit is set in `dropped`, its byte of all three rows if it's
// set in `wide`, and otherwise its byte of `first`.
pub inline fn pack(
  first: Row,
  second: Row,
  third: Row,
  wide: u32,
  dropped: u32,
  edit out: [u8],
) -> Size {
  require out.size == output_room

  var cells = [u8(0); 4 * lane_count]
  for k in 0..lane_count {
    cells[4 * k] = first[k]
    cells[4 * k + 1] = second[k]
    cells[4 * k + 2] = third[k]
    cells[4 * k + 3] = 0
  }

  // Each byte of these is one group's key.
  even_keys = (wide & 0x0f0f_0f0f) | ((dropped & 0x0f0f_0f0f) << 4)
  odd_keys = ((wide & 0xf0f0_f0f0) >> 4) | (dropped & 0xf0f0_f0f0)

  var written: Size = 0
  for group in 0..8 {
    keys = if group % 2 == 0 { even_keys } else { odd_keys }
    key = u8.wrap(keys >> (8 * (group / 2)))
    var source = [u8(0); 16], order = [u8(0); 16], packed = [u8(0); 16]
    for k in 0..16 { source[k] = cells[16 * group + k] }
    for k in 0..16 { order[k] = shuffles.orders[key][k] }
    for k in 0..16 { packed[k] = source[Int(order[k] & 15)] }
    for k in 0..16 { out[written + k] = packed[k] }
    written += shuffles.sizes[key]
  }

  written
}

type GroupSize = u8 where it <= 12

// For each key, the bytes to keep from a group's four cells, and how many they are. A key has the
// group's `wide` bits in its low half, and its `dropped` bits in its high half.
type Shuffles { orders: [[u8; 16]; 256], sizes: [GroupSize; 256] }

const shuffles = make_shuffles()

fn make_shuffles() -> Shuffles {
  var made = Shuffles { orders: [[0; 16]; 256], sizes: [0; 256] }
  for key in 0..256 {
    var kept = List<u8>()
    for lane in 0..4 {
      if (key & (16 << lane)) != 0 { continue }
      width = if (key & (1 << lane)) != 0 { 3 } else { 1 }
      for byte in 0..width { kept.push(u8(4 * lane + byte)) }
    }

    made.orders[key][..kept.size].copy_from(kept)
    made.sizes[key] = GroupSize(kept.size)
  }

  made
}
