// Rules out a short title for a query that has marks, by following every start of a match at once,
// with a lane for each unit.

import masks
import ./blocks
import ./pattern { Query, Slot }
import ./titles { block_size }

// Most titles fit in half a block, which takes half as long to compare.
const half_size = block_size / 2

// Whether one of a query's patterns may match from one of the `starts`, passing over marks as
// `skipping` does. The title is the first `size` units of the block.
pub inline fn may_match(query: Query, block: [u16], size: Size, starts: u64) -> Bool {
  require block.size == block_size, 0 < size <= block_size

  own = starts & blocks.first_lanes(size)
  if size <= half_size {
    any_may_fit(query, block, own, true)
  } else {
    any_may_fit(query, block, own, false)
  }
}

inline fn any_may_fit(query: Query, block: [u16], starts: u64, is_half: Bool) -> Bool {
  require block.size == block_size

  passed = lanes_where(block, is_half, unit => may_be_mark(unit))
  for slots in query.patterns {
    if may_fit(slots, block, starts, passed, is_half) { return true }
  }

  false
}

inline fn may_fit(slots: [Slot], block: [u16], starts: u64, passed: u64, is_half: Bool) -> Bool {
  require block.size == block_size

  var lanes = starts
  for slot in slots {
    fitting = spread(lanes, passed) & accepted(slot, block, is_half)
    if fitting == 0 { return false }
    lanes = fitting <<% 1
  }

  true
}

// Adds each lane that one of `lanes` leads to, through lanes that are `passed`.
inline fn spread(lanes: u64, passed: u64) -> u64 {
  // Adding a bit to a run of ones carries into the lane after it.
  lanes | ((passed +% (lanes & passed)) ^ passed)
}

// Most slots have no range, and so take just one comparison.
inline fn accepted(slot: Slot, block: [u16], is_half: Bool) -> u64 {
  require block.size == block_size

  if slot.first == slot.typed == slot.last {
    lanes_where(block, is_half, unit => unit == slot.typed)
  } else {
    lanes_where(block, is_half, unit => slot.accepts(unit))
  }
}

inline fn lanes_where(block: [u16], is_half: Bool, is_set: fn(u16) -> Bool) -> u64 {
  require block.size == block_size

  if is_half {
    u64(masks.bitmask_x32(k => is_set(block[k])))
  } else {
    masks.bitmask_x64(k => is_set(block[k]))
  }
}

// This takes fewer steps than `is_mark`, and leaves out most of the other characters in titles.
inline fn may_be_mark(unit: u16) -> Bool {
  (unit -% '!' <= 0x300f - '!') & (unit -% 'a' > 'z' - 'a') & (unit -% '0' > '9' - '0')
}
