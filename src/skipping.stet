// Compares a query with the units of one title that has kept its marks. A match passes over any
// mark that the query doesn't have at that point.

import ./keyboard
import ./keystrokes { size_by_keys_past_marks }
import ./marked_results { after, longest, reach_of, size_by_slots, size_of }
import ./marks { is_mark }
import ./pattern { Query, Slot }

part proofs/leads, proofs/skipping, proofs/stretches

// The matches that start from `first` to `last`, which overlap and together end at `end`. None has
// a mark at either end that it could do without.
pub data Stretch { first: Size, last: Size, end: Size }

pub fn has_match(query: Query, units: [u16], is_loose: Bool) -> Bool {
  next_reach(query, units, is_loose, 0) is not none
}

// Whether a query is too long to match in that many units. None of those takes over five keys.
pub inline fn is_too_long(query: Query, size: Size) -> Bool {
  claim result == is_longer(query, size)

  query.keys.size > 5 * size and query.patterns.all(slots => slots.size > size)
}

// Returns the first match from `from` on, with any that start inside it if it has only marks.
// Taking those together keeps a long run of marks from costing the square of its length.
pub fn next_stretch(query: Query, units: [u16], is_loose: Bool, from: Size) -> Stretch? {
  claim result is not some(found) or from <= found.first <= found.last < found.end <= units.size
  claim if result is some(found) {
    starts_nothing(query, units, is_loose, from, found.first)
      and is_stretch(query, units, is_loose, found.first, found.last, found.end)
  } else {
    starts_nothing(query, units, is_loose, from, units.size)
  }

  (start, end) = try next_reach(query, units, is_loose, from)
  lead = query.keys[..query.keys.find_where(key => not is_mark(key)) else query.keys.size]
  front_end = end_of_marks(units[..end], start)
  proof has_lead_in_front(query, lead, units, is_loose, start, front_end, end)
  first = last_start(lead, units, start, front_end)
  proof drops_padding(query, lead, units, is_loose, start, first, front_end, end)
  if front_end < end { return Stretch { first, last: first, end } }

  // The matches that start inside this one are those that end before the one after it does.
  later = reach(query, units[end..], is_loose)
  stop = if later > 0 { end + later - 1 } else { end_of_marks(units, end) }
  proof stops_before_next(query, lead, units, is_loose, first, end, stop)
  last = last_start(lead, units, first, stop)
  proof takes_overlaps(query, lead, units, is_loose, first, last, end, stop)
  Stretch { first, last, end: last + reach(query, units[last..], is_loose) }
}

// Returns the start and the end of the first match from `from` on, which may begin by passing over
// marks.
inline fn next_reach(query: Query, units: [u16], is_loose: Bool, from: Size) -> (Size, Size)? {
  claim if result is some((start, end)) {
    from <= start < end <= units.size
      and end == start + reach_at(query, units, is_loose, start)
      and reaches_nothing(query, units, is_loose, from, start)
  } else {
    reaches_nothing(query, units, is_loose, from, units.size)
  }

  var at = from
  while at < units.size {
    // No match starts at a place that has been skipped.
    invariant from <= at and reaches_nothing(query, units, is_loose, from, at)

    size = reach(query, units[at..], is_loose)
    if size > 0 { return (at, at + size) }

    // A match from later in this run of marks, or from the unit after it, would reach from here
    // too.
    stop = end_of_marks(units, at)
    proof misses_whole_run(query, units, is_loose, at, stop)
    at = stop + 1
  }

  none
}

// Returns the first place from `at` on that has no mark, or the units' size.
pub inline fn end_of_marks(units: [u16], at: Size) -> Size {
  require at <= units.size

  claim at <= result <= units.size
  claim is_run(units, at, result)

  at + (units[at..].find_where(unit => not is_mark(unit)) else (units.size - at))
}

// Returns the last place from `from` on that has the lead's marks after it, in order and before
// `end`. They have to be there after `from`.
fn last_start(lead: [Int], units: [u16], from: Size, end: Size) -> Size {
  require from <= end <= units.size
  proved require are_marks(units, from, end) and 0 <= past_lead(lead, 0, units, from) <= end

  claim from <= result <= end
  claim is_last_start(lead, 0, units, from, result, end)

  spec var found = end
  var left = lead.size, at = end
  while left > 0 and at > from {
    invariant from <= at <= found <= end and 0 <= left <= lead.size and (left > 0 or at == found)

    // The marks from `left` on start no later than `found`, and the one before them is still to
    // come.
    invariant is_last_start(lead, left, units, from, found, end)
    invariant left == 0 or every place in at..found { units[place] != lead[left - 1] }

    at -= 1
    if units[at] == lead[left - 1] {
      left -= 1
      proof takes_one_more(lead, left, units, from, at, found, end)
      spec found = at
    }
  }

  // No mark can be left over.
  proof if left > 0 {
    takes_one_more(lead, left - 1, units, from, from - 1, found, end)
    gets_past_sooner(lead, units, left - 1, from, 0, from)
  }

  at
}

// Returns the number of units in the match that `units` begin with, or 0 if there's none. It may
// begin by passing over marks.
pub fn reach(query: Query, units: [u16], is_loose: Bool) -> Size {
  claim result == reach_of(query, units, is_loose)

  var size: Size = if is_loose { reach_by_keys(query.keys, units) } else { 0 }
  for slots in query.patterns { size = max(size, reach_by_slots(slots, units)) }

  size
}

inline fn reach_by_slots(slots: [Slot], units: [u16]) -> Size {
  require slots.size > 0

  claim result == size_by_slots(slots, units)

  var done: Size = 0
  for at, unit in units {
    invariant done < slots.size
      and size_by_slots(slots, units) == after(at, size_by_slots(slots[done..], units[at..]))

    if slots[done].accepts(unit) {
      done += 1
      if done == slots.size { return at + 1 }
    } else if not is_mark(unit) {
      break
    }
  }

  0
}

fn reach_by_keys(keys: [Int], units: [u16]) -> Size {
  claim result == size_by_keys_past_marks(keys, units)

  var rest = keys
  for at, unit in units {
    invariant size_by_keys_past_marks(keys, units)
      == after(at, size_by_keys_past_marks(rest, units[at..]))

    own = keyboard.keys_of(unit)
    if own.all().starts_with(rest) { return at + 1 }
    if rest.strip_prefix(own.all()) is some(left) {
      rest = left
    } else if not is_mark(unit) {
      break
    }
  }

  0
}
