// Why a match that passes over marks is there just when `keystrokes` says.

part of skipping

proof fn fits_as_typed(slots: [Slot], typed: [Int], units: [u16]) {
  require pattern.is_pattern_for(slots, typed)
  decreases units.size

  claim (size_by_slots(slots, units) > 0) == keystrokes.fits_past_marks(typed, units)

  if slots.size > 0 and units.size > 0 {
    pattern.accepts_what_it_stands_for(slots[0], typed[0], slots.size == 1, units[0])
    fits_as_typed(slots, typed, units[1..])
    fits_as_typed(slots[1..], typed[1..], units[1..])
  }
}

pub proof fn matches_as_typed(query: Query, typed: [Int], units: [u16], is_loose: Bool) {
  require query.is_for(typed)

  claim (reach_of(query, units, is_loose) > 0)
    == keystrokes.matches_past_marks(typed, units, is_loose)

  (once, closed) = (keystrokes.moved_out(typed), keystrokes.moved_in(typed))
  twice = keystrokes.moved_out(once)
  keystrokes.moves_in(typed)
  prove reach_of(query, units, is_loose) == longest(query, units, is_loose, 3) by {
    unfold longest(query, units, is_loose, 3) 4
  }

  // Each pattern is for one reading, and the first for the query as it was typed.
  fits_as_typed(query.slots(0), typed, units)
  fits_as_typed(query.slots(1), if once.size > 0 { once } else { closed }, units)
  if once.size > 0 {
    fits_as_typed(query.slots(2), if twice.size > 0 { twice } else { closed }, units)
  }
}

pub spec fn is_longer(query: Query, size: Int) -> Bool {
  query.keys.size > 5 * size and every slots in query.patterns { slots.size > size }
}

proof fn needs_units(slots: [Slot], keys: [Int], units: [u16]) {
  decreases units.size

  claim size_by_slots(slots, units) == 0 or slots.size <= units.size
  claim size_by_keys_past_marks(keys, units) == 0 or keys.size <= 5 * units.size

  if units.size > 0 {
    first_key_is_mark(units[0])
    needs_units(slots, keys, units[1..])
    needs_units(
      slots[min(1, slots.size)..],
      keys[min(keystrokes.keys_of(units[0]).size, keys.size)..],
      units[1..],
    )
  }
}

// Says which of a query's readings a match can be by.
pub proof fn is_by_a_reading(query: Query, units: [u16], is_loose: Bool) {
  claim reach_of(query, units, is_loose) == 0
    or is_loose and size_by_keys_past_marks(query.keys, units) > 0
    or any slots in query.patterns { size_by_slots(slots, units) > 0 }

  prove reach_of(query, units, is_loose) == longest(query, units, is_loose, 3)
}

pub proof fn has_no_room(query: Query, units: [u16], is_loose: Bool) {
  require is_longer(query, units.size)

  claim reach_of(query, units, is_loose) == 0

  is_by_a_reading(query, units, is_loose)
  needs_units([], query.keys, units)
  prove every slots in query.patterns { size_by_slots(slots, units) == 0 } by {
    needs_units(slots, [], units)
  }
}
