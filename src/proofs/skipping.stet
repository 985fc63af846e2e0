// Says how long a match that passes over marks is, and why it's there just when `keystrokes` says.

part of skipping

// The size of a match that has `count` units and then `more`, where 0 is no match.
spec fn after(count: Int, more: Int) -> Int {
  if more == 0 { 0 } else { count + more }
}

spec fn size_by_slots(slots: [Slot], units: [u16]) -> Int {
  decreases units.size

  claim 0 <= result <= units.size

  if slots.size == 0 or units.size == 0 { return 0 }
  if slots[0].has(units[0]) {
    if slots.size == 1 { 1 } else { after(1, size_by_slots(slots[1..], units[1..])) }
  } else {
    if keystrokes.is_mark(units[0]) { after(1, size_by_slots(slots, units[1..])) } else { 0 }
  }
}

// The longest match by the query's keys or by one of its first `count` patterns.
spec fn longest(query: Query, units: [u16], is_loose: Bool, count: Int) -> Int {
  claim 0 <= result <= units.size

  if count > 0 {
    max(longest(query, units, is_loose, count - 1), size_by_slots(query.slots(count - 1), units))
  } else if is_loose {
    size_by_keys_past_marks(query.keys, units)
  } else {
    0
  }
}

pub spec fn reach_of(query: Query, units: [u16], is_loose: Bool) -> Int {
  opaque

  claim 0 <= result <= units.size

  longest(query, units, is_loose, query.patterns.size)
}

// A match doesn't start at a mark if it would end in the same place without that.
pub spec fn size_of(query: Query, units: [u16], is_loose: Bool) -> Int {
  claim 0 <= result <= units.size

  size = reach_of(query, units, is_loose)
  is_padded =
    size > 1 and keystrokes.is_mark(units[0]) and reach_of(query, units[1..], is_loose) == size - 1
  if is_padded { 0 } else { size }
}

proof fn fits_as_typed(slots: [Slot], typed: [Int], units: [u16]) {
  require pattern.is_pattern_for(slots, typed)
  decreases units.size

  claim (size_by_slots(slots, units) > 0) == keystrokes.fits_past_marks(typed, units)

  if slots.size > 0 and units.size > 0 {
    pattern.accepts_what_it_stands_for(slots[0], typed[0], slots.size == 1, units[0])
    fits_as_typed(slots, typed, units[1..])
    fits_as_typed(slots[1..], typed[1..], units[1..])
  }
}

pub proof fn matches_as_typed(query: Query, typed: [Int], units: [u16], is_loose: Bool) {
  require query.is_for(typed)

  claim (reach_of(query, units, is_loose) > 0)
    == keystrokes.matches_past_marks(typed, units, is_loose)

  (once, closed) = (keystrokes.moved_out(typed), keystrokes.moved_in(typed))
  twice = keystrokes.moved_out(once)
  keystrokes.moves_in(typed)
  prove reach_of(query, units, is_loose) == longest(query, units, is_loose, 3) by {
    unfold longest(query, units, is_loose, 3) 4
  }

  // Each pattern is for one reading, and the first for the query as it was typed.
  fits_as_typed(query.slots(0), typed, units)
  fits_as_typed(query.slots(1), if once.size > 0 { once } else { closed }, units)
  if once.size > 0 {
    fits_as_typed(query.slots(2), if twice.size > 0 { twice } else { closed }, units)
  }
}
