// Says which of a run of titles a search has to find for a query with no marks, and which of their
// bytes it has to highlight. `marked_results` says the same for a query that has marks.

import ./keystrokes
import ./loose
import ./pattern { Query }
import ./reading
import ./titles { Titles, separator, title_of }

part proofs/results

// Whether a query matches at `at`, by the rules in `keystrokes`.
pub spec fn matches(all: Titles, typed: [Int], at: Int) -> Bool {
  keystrokes.matches(typed, all.units, at)
    or all.is_loose(at) and keystrokes.size_by_keys(keystrokes.keys_in(typed), all.units, at) > 0
}

// The number of units that the query matches at `at`, by a pattern or by its keys, or 0 if it
// doesn't match there.
pub spec fn size_at(all: Titles, query: Query, at: Int) -> Int {
  max(query.size_at(all.units, at), loose.size_at(all, query, at))
}

pub spec fn is_match(all: Titles, query: Query, at: Int) -> Bool { size_at(all, query, at) > 0 }

pub spec fn finds_nothing(all: Titles, query: Query, from: Int, to: Int) -> Bool {
  every at in from..to { size_at(all, query, at) == 0 }
}

// Whether the title that `at` is in has a match before it.
pub spec fn has_matched(all: Titles, query: Query, at: Int) -> Bool {
  at > 0
    and all.units.get(at - 1) != separator
    and (is_match(all, query, at - 1) or has_matched(all, query, at - 1))
}

// The titles that have a match before `end`, in order.
pub spec fn found(all: Titles, query: Query, end: Int) -> [Int] {
  if end <= 0 { return [] }

  is_first = is_match(all, query, end - 1) and not has_matched(all, query, end - 1)
  found(all, query, end - 1) + if is_first { [title_of(all.units, end - 1)] } else { [] }
}

// The bytes of its title that the match at `at` covers.
pub spec fn span_at(all: Titles, query: Query, at: Int) -> (Int, Int) {
  (all.origin(at).0, all.origin(at + size_at(all, query, at) - 1).1)
}

// Whether a match before `end` covers a byte of a title.
pub spec fn is_lit(all: Titles, query: Query, title: Int, byte: Int, end: Int) -> Bool {
  if end <= 0 { return false }

  (start, stop) = span_at(all, query, end - 1)
  is_match(all, query, end - 1) and title_of(all.units, end - 1) == title and start <= byte < stop
    or is_lit(all, query, title, byte, end - 1)
}
