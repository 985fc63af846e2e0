// Compares a query with the units of one title that has kept its marks. A match passes over any
// mark that the query doesn't have at that point.

import ./keyboard
import ./keystrokes { size_by_keys_past_marks }
import ./marks { is_mark }
import ./pattern { Query, Slot }

part proofs/skipping

pub fn has_match(query: Query, units: [u16], is_loose: Bool) -> Bool {
  for at in 0..units.size {
    if reach(query, units[at..], is_loose) > 0 { return true }
  }

  false
}

// Returns the number of units in the match that `units` begin with, or 0 if there's none. It has no
// mark at either end that it could do without.
pub inline fn size_at(query: Query, units: [u16], is_loose: Bool) -> Size {
  claim result == size_of(query, units, is_loose)

  size = reach(query, units, is_loose)
  if size > 1 and is_mark(units[0]) and reach(query, units[1..], is_loose) == size - 1 {
    0
  } else {
    size
  }
}

// The same, but the match may begin by passing over marks.
fn reach(query: Query, units: [u16], is_loose: Bool) -> Size {
  claim result == reach_of(query, units, is_loose)

  var size: Size = if is_loose { reach_by_keys(query.keys, units) } else { 0 }
  for slots in query.patterns { size = max(size, reach_by_slots(slots, units)) }

  size
}

inline fn reach_by_slots(slots: [Slot], units: [u16]) -> Size {
  require slots.size > 0

  claim result == size_by_slots(slots, units)

  var done: Size = 0
  for at, unit in units {
    invariant done < slots.size
      and size_by_slots(slots, units) == after(at, size_by_slots(slots[done..], units[at..]))

    if slots[done].accepts(unit) {
      done += 1
      if done == slots.size { return at + 1 }
    } else if not is_mark(unit) {
      break
    }
  }

  0
}

fn reach_by_keys(keys: [Int], units: [u16]) -> Size {
  claim result == size_by_keys_past_marks(keys, units)

  var rest = keys
  for at, unit in units {
    invariant size_by_keys_past_marks(keys, units)
      == after(at, size_by_keys_past_marks(rest, units[at..]))

    own = keyboard.keys_of(unit)
    if own.all().starts_with(rest) { return at + 1 }
    if rest.strip_prefix(own.all()) is some(left) {
      rest = left
    } else if not is_mark(unit) {
      break
    }
  }

  0
}
