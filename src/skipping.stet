// Compares a query with the units of one title that has kept its marks. A match passes over any
// mark that the query doesn't have at that point.

import ./keyboard
import ./keystrokes { size_by_keys_past_marks }
import ./marks { is_mark }
import ./pattern { Query, Slot }

part proofs/skipping

// The matches that start from `first` to `last`, which overlap and together end at `end`. None has
// a mark at either end that it could do without.
pub data Stretch { first: Size, last: Size, end: Size }

pub fn has_match(query: Query, units: [u16], is_loose: Bool) -> Bool {
  next_reach(query, units, is_loose, 0) is not none
}

// Whether a query is too long to match in that many units. None of those takes over five keys.
pub inline fn is_too_long(query: Query, size: Size) -> Bool {
  query.keys.size > 5 * size and query.patterns.all(slots => slots.size > size)
}

// Returns the first match from `from` on, with any that start inside it if it has only marks.
// Taking those together keeps a long run of marks from costing the square of its length.
pub fn next_stretch(query: Query, units: [u16], is_loose: Bool, from: Size) -> Stretch? {
  (start, end) = try next_reach(query, units, is_loose, from)
  lead = query.keys[..query.keys.find_where(key => not is_mark(key)) else query.keys.size]
  front_end = end_of_marks(units[..end], start)
  first = last_start(lead, units, start, front_end)
  if front_end < end { return Stretch { first, last: first, end } }

  // The matches that start inside this one are those that end before the one after it does.
  later = reach(query, units[end..], is_loose)
  last = last_start(
    lead,
    units,
    first,
    if later > 0 { end + later - 1 } else { end_of_marks(units, end) },
  )
  Stretch { first, last, end: last + reach(query, units[last..], is_loose) }
}

// Returns the start and the end of the first match from `from` on, which may begin by passing over
// marks.
inline fn next_reach(query: Query, units: [u16], is_loose: Bool, from: Size) -> (Size, Size)? {
  var at = from
  while at < units.size {
    size = reach(query, units[at..], is_loose)
    if size > 0 { return (at, at + size) }

    // A match from later in this run of marks, or from the unit after it, would reach from here
    // too.
    at = end_of_marks(units, at) + 1
  }

  none
}

// Returns the first place from `at` on that has no mark, or the units' size.
pub inline fn end_of_marks(units: [u16], at: Size) -> Size {
  require at <= units.size

  at + (units[at..].find_where(unit => not is_mark(unit)) else (units.size - at))
}

// Returns the last place in `from..=end` that still has the marks after it, in order and before
// `end`. They have to be there after `from`.
fn last_start(wanted: [Int], units: [u16], from: Size, end: Size) -> Size {
  require from <= end <= units.size

  var left = wanted.size, at = end
  while left > 0 and at > from {
    at -= 1
    if units[at] == wanted[left - 1] { left -= 1 }
  }

  at
}

// Returns the number of units in the match that `units` begin with, or 0 if there's none. It may
// begin by passing over marks.
pub fn reach(query: Query, units: [u16], is_loose: Bool) -> Size {
  claim result == reach_of(query, units, is_loose)

  var size: Size = if is_loose { reach_by_keys(query.keys, units) } else { 0 }
  for slots in query.patterns { size = max(size, reach_by_slots(slots, units)) }

  size
}

inline fn reach_by_slots(slots: [Slot], units: [u16]) -> Size {
  require slots.size > 0

  claim result == size_by_slots(slots, units)

  var done: Size = 0
  for at, unit in units {
    invariant done < slots.size
      and size_by_slots(slots, units) == after(at, size_by_slots(slots[done..], units[at..]))

    if slots[done].accepts(unit) {
      done += 1
      if done == slots.size { return at + 1 }
    } else if not is_mark(unit) {
      break
    }
  }

  0
}

fn reach_by_keys(keys: [Int], units: [u16]) -> Size {
  claim result == size_by_keys_past_marks(keys, units)

  var rest = keys
  for at, unit in units {
    invariant size_by_keys_past_marks(keys, units)
      == after(at, size_by_keys_past_marks(rest, units[at..]))

    own = keyboard.keys_of(unit)
    if own.all().starts_with(rest) { return at + 1 }
    if rest.strip_prefix(own.all()) is some(left) {
      rest = left
    } else if not is_mark(unit) {
      break
    }
  }

  0
}
