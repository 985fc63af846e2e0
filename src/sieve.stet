// Rules out a short title for a query that has marks, by following every start of a match at once,
// with a lane for each unit.

import masks
import ./blocks
import ./keystrokes
import ./marked_results { size_by_slots }
import ./pattern { Query, Slot }
import ./titles { block_size }

part proofs/sieve

// Most titles fit in half a block, which takes half as long to compare.
const half_size = block_size / 2

// Whether one of a query's patterns may match from one of the `starts`, passing over marks as
// `skipping` does. The title is the first `size` units of the block.
pub inline fn may_match(query: Query, block: [u16], size: Size, starts: u64) -> Bool {
  require block.size == block_size, 0 < size <= block_size

  claim result or not has_match(query, block[..size], starts)

  if size <= half_size {
    any_may_fit(query, block, size, starts, true)
  } else {
    any_may_fit(query, block, size, starts, false)
  }
}

inline fn any_may_fit(query: Query, block: [u16], size: Size, starts: u64, is_half: Bool) -> Bool {
  require block.size == block_size, 0 < size <= block_size
  proved require size <= lanes_in_use(is_half)

  claim result or not has_match(query, block[..size], starts)

  passed = lanes_where(block, is_half, unit => may_be_mark(unit))
  query.patterns.any(slots => may_fit(slots, block, size, starts, passed, is_half))
}

inline fn may_fit(
  slots: [Slot],
  block: [u16],
  size: Size,
  starts: u64,
  passed: u64,
  is_half: Bool,
) -> Bool {
  require block.size == block_size, 0 < size <= block_size
  proved require size <= lanes_in_use(is_half) and has_marks(passed, block[..size])

  claim result or not fits_from(slots, block[..size], starts)

  var lanes = starts & blocks.first_lanes(size)
  for _number, slot in slots {
    invariant _number == slots.size
      or fits_from(slots[_number..], block[..size], lanes)
      or not fits_from(slots, block[..size], starts)

    wider = spread(lanes, passed)
    fitting = wider & accepted(slot, block, is_half)
    proof follows_slot(slots[_number..], block[..size], lanes, passed, wider, fitting)
    if fitting == 0 { return false }
    lanes = fitting <<% 1
  }

  true
}

// Adds each lane that one of `lanes` leads to, through lanes that are `passed`.
inline fn spread(lanes: u64, passed: u64) -> u64 {
  claim is_spread(lanes, passed, result)

  // Adding a bit to a run of ones carries into the lane after it.
  lanes | ((passed +% (lanes & passed)) ^ passed)
}

// Most slots have no range, and so take just one comparison.
inline fn accepted(slot: Slot, block: [u16], is_half: Bool) -> u64 {
  require block.size == block_size

  claim every k in 0..lanes_in_use(is_half) { has_bit(result, k) == slot.has(block[k]) }

  if slot.first == slot.typed == slot.last {
    lanes_where(block, is_half, unit => unit == slot.typed)
  } else {
    lanes_where(block, is_half, unit => slot.accepts(unit))
  }
}

inline fn lanes_where(block: [u16], is_half: Bool, is_set: fn(u16) -> Bool) -> u64 {
  require block.size == block_size

  if is_half {
    u64(masks.bitmask_x32(k => is_set(block[k])))
  } else {
    masks.bitmask_x64(k => is_set(block[k]))
  }
}

// This takes fewer steps than `is_mark`, and leaves out most of the other characters in titles.
inline fn may_be_mark(unit: u16) -> Bool {
  claim result or not keystrokes.is_mark(unit)

  (unit -% '!' <= 0x300f - '!') & (unit -% 'a' > 'z' - 'a') & (unit -% '0' > '9' - '0')
}
