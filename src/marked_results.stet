// Says which titles a search has to find for a query that has marks, and which of their bytes it
// has to highlight. `results` says the same for a query with no marks.

import ./highlights
import ./keystrokes { size_by_keys_past_marks }
import ./marked { Entry, Marked }
import ./marks
import ./pattern { Query, Slot }
import ./reading { Span }
import ./titles { title_of }

// Whether a title was read as having the query's marks, and matches with them, by the rules in
// `keystrokes`.
pub spec fn has_match(all: Marked, position: Int, typed: [Int]) -> Bool {
  any entry in all.entries {
    entry.position == position
      and marks.are_for(all.kinds[entry.position], typed)
      and any at in entry.first..entry.end {
        keystrokes.matches_past_marks(typed, rest(all, entry, at), entry.is_loose)
      }
  }
}

// Whether the spans are whole syllables, in order and apart, and cover just what the matches before
// `end` do.
pub spec fn are_lit(all: Marked, spans: [Span], entry: Entry, query: Query, end: Int) -> Bool {
  highlights.are_apart(spans)
    and (every span in spans { reading.is_whole(text_of(all, entry), span.start, span.end) })
    and every byte: Int {
      highlights.covers(spans, byte) == is_lit(all, entry, query, byte, end)
    }
}

// Whether a match before `end` covers a byte of an entry's title.
pub spec fn is_lit(all: Marked, entry: Entry, query: Query, byte: Int, end: Int) -> Bool {
  if end <= entry.first { return false }

  (start, stop) = span_at(all, entry, query, end - 1)
  size_at(all, entry, query, end - 1) > 0 and start <= byte < stop
    or is_lit(all, entry, query, byte, end - 1)
}

// The bytes of its title that the match at `at` covers.
pub spec fn span_at(all: Marked, entry: Entry, query: Query, at: Int) -> (Int, Int) {
  (all.titles.origin(at).0, all.titles.origin(at + size_at(all, entry, query, at) - 1).1)
}

// The number of units in the match that starts at `at`, or 0 if none does.
pub spec fn size_at(all: Marked, entry: Entry, query: Query, at: Int) -> Int {
  size_of(query, rest(all, entry, at), entry.is_loose)
}

// The units of an entry's title from `at` on.
pub spec fn rest(all: Marked, entry: Entry, at: Int) -> [u16] {
  if 0 <= at <= entry.end <= all.titles.units.size { all.titles.units[at..entry.end] } else { [] }
}

// An entry's title as it was given.
pub spec fn text_of(all: Marked, entry: Entry) -> [u8] {
  all.titles.texts.get(title_of(all.titles.units, entry.first)) else []
}

// The size of the match that the units begin with, or 0 if there's none. A match doesn't start at a
// mark if it would end in the same place without that.
pub spec fn size_of(query: Query, units: [u16], is_loose: Bool) -> Int {
  claim 0 <= result <= units.size

  size = reach_of(query, units, is_loose)
  is_padded =
    size > 1 and keystrokes.is_mark(units[0]) and reach_of(query, units[1..], is_loose) == size - 1
  if is_padded { 0 } else { size }
}

// The number of units that the query reaches from the first, including any marks that it passes
// over before it begins. It's 0 if the query doesn't match.
pub spec fn reach_of(query: Query, units: [u16], is_loose: Bool) -> Int {
  opaque

  claim 0 <= result <= units.size

  longest(query, units, is_loose, query.patterns.size)
}

// The longest match by the query's keys or by one of its first `count` patterns.
pub spec fn longest(query: Query, units: [u16], is_loose: Bool, count: Int) -> Int {
  claim 0 <= result <= units.size

  if count > 0 {
    max(longest(query, units, is_loose, count - 1), size_by_slots(query.slots(count - 1), units))
  } else if is_loose {
    size_by_keys_past_marks(query.keys, units)
  } else {
    0
  }
}

// The number of units that one pattern reaches, passing over the marks that it doesn't have there.
pub spec fn size_by_slots(slots: [Slot], units: [u16]) -> Int {
  decreases units.size

  claim 0 <= result <= units.size

  if slots.size == 0 or units.size == 0 { return 0 }
  if slots[0].has(units[0]) {
    if slots.size == 1 { 1 } else { after(1, size_by_slots(slots[1..], units[1..])) }
  } else {
    if keystrokes.is_mark(units[0]) { after(1, size_by_slots(slots, units[1..])) } else { 0 }
  }
}

// The size of a match that has `count` units and then `more`, where 0 is no match.
pub spec fn after(count: Int, more: Int) -> Int {
  if more == 0 { 0 } else { count + more }
}
