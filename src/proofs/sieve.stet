// Why the sieve never rules out a title that has a match.

part of sieve

// Whether a pattern matches a title from one of the lanes.
spec fn fits_from(slots: [Slot], units: [u16], lanes: u64) -> Bool {
  any at in 0..min(units.size, block_size) {
    has_bit(lanes, at) and size_by_slots(slots, units[at..]) > 0
  }
}

pub spec fn has_match(query: Query, units: [u16], lanes: u64) -> Bool {
  units.size > block_size or any slots in query.patterns { fits_from(slots, units, lanes) }
}

spec fn lanes_in_use(is_half: Bool) -> Int {
  if is_half { half_size } else { block_size }
}

spec fn has_marks(passed: u64, units: [u16]) -> Bool {
  every k in 0..min(units.size, block_size) {
    not keystrokes.is_mark(units[k]) or has_bit(passed, k)
  }
}

// Whether `wider` has the lanes, and the one after each of its own that's passed.
spec fn is_spread(lanes: u64, passed: u64, wider: u64) -> Bool {
  every k in 0..64 {
    (has_bit(wider, k) or not has_bit(lanes, k))
      and (k == 0 or has_bit(wider, k) or not (has_bit(wider, k - 1) and has_bit(passed, k - 1)))
  }
}

// Whether `fitting` has each of the lanes whose unit the slot accepts.
spec fn has_accepted(fitting: u64, lanes: u64, slot: Slot, units: [u16]) -> Bool {
  every k in 0..min(units.size, block_size) {
    has_bit(fitting, k) or not (has_bit(lanes, k) and slot.has(units[k]))
  }
}

// Where a match from `at` has its first slot.
spec fn first_fit(slot: Slot, units: [u16], at: Int) -> Int {
  decreases units.size - at

  if 0 <= at < units.size and not slot.has(units[at]) { first_fit(slot, units, at + 1) } else { at }
}

proof fn follows_start(slots: [Slot], units: [u16], wider: u64, passed: u64, at: Int) {
  require 0 <= at < units.size <= block_size,
    slots.size > 0,
    has_marks(passed, units),
    is_spread(0, passed, wider)
  require has_bit(wider, at), size_by_slots(slots, units[at..]) > 0
  decreases units.size - at

  spec lane = first_fit(slots[0], units, at)
  claim at <= lane < units.size and has_bit(wider, lane) and slots[0].has(units[lane])
  claim slots.size == 1 or size_by_slots(slots[1..], units[lane + 1..]) > 0

  if not slots[0].has(units[at]) { follows_start(slots, units, wider, passed, at + 1) }
}

// A match that's being followed is still followed after its next slot.
proof fn follows_slot(
  slots: [Slot],
  units: [u16],
  lanes: u64,
  passed: u64,
  wider: u64,
  fitting: u64,
) {
  require units.size <= block_size, slots.size > 0, has_marks(passed, units)
  require is_spread(lanes, passed, wider), has_accepted(fitting, wider, slots[0], units)

  claim if fits_from(slots, units, lanes) {
    fitting != 0 and (slots.size == 1 or fits_from(slots[1..], units, fitting <<% 1))
  }

  prove every at in 0..units.size {
    not (has_bit(lanes, at) and size_by_slots(slots, units[at..]) > 0)
      or fitting != 0 and (slots.size == 1 or fits_from(slots[1..], units, fitting <<% 1))
  } by {
    if has_bit(lanes, at) and size_by_slots(slots, units[at..]) > 0 {
      follows_start(slots, units, wider, passed, at)
    }
  }
}
