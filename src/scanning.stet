// Finds a query's matches by reading every title, 64 characters at a time.

import masks
import ./blocks
import ./keystrokes
import ./loose
import ./pattern { Pattern, Query, max_patterns }
import ./results { finds_nothing, found, has_matched, is_match }
import ./titles { Titles, block_size }

part proofs/scanning

// Visits each match, just as `Postings.each_match` does.
pub inline fn each_match(all: Titles, query: Query, visit: fn(Int, Size, Size) -> Bool) {
  var by_keys = loose.Finder(all, query), from = 0, at: Size = 0
  while at < all.size() {
    invariant 0 <= from <= min(at, all.size()) and finds_nothing(all, query, from, at)
    invariant by_keys.is_at(all, query, at)

    block = block_starts(all, at, query, edit by_keys)
    var starts = block.lanes
    if starts != 0 { all.prefetch_span(at + prefetch_distance) }
    while starts != 0 {
      invariant 0 <= from <= min(at + block_size, all.size())
        and finds_nothing(all, query, from, at)
      invariant every k in 0..64 {
        has_bit(starts, k) == (at + k >= from and is_match(all, query, at + k))
      }

      lane = masks.first_set_bit(starts)
      proof passes_lanes(all, query, from, at, starts, lane)
      proof results.a_match_is_whole(all, query, at + lane)
      starts = masks.clear_first_set_bit(starts)
      size = block.size_at(all, query, at, lane)
      if not visit(from, at + lane, size) { return }
      from = at + lane + 1
    }

    // No lane is left, so nothing else matches in this block.
    proof passes_lanes(all, query, from, at, starts, block_size)
    at += block_size
  }
}

// Counts the titles that match, with no step for each match.
pub inline fn count_titles(all: Titles, query: Query) -> Size {
  claim result == found(all, query, all.size()).size

  var by_keys = loose.Finder(all, query), count: Size = 0, carry: u64 = 0, at: Size = 0
  while at < all.size() {
    // A title is counted at its separator, and until then it's in the carry.
    invariant carry == Int(has_matched(all, query, at))
    invariant count + carry == found(all, query, at).size

    starts = block_starts(all, at, query, edit by_keys).lanes
    block = all.units[at..at + block_size]
    separators = masks.bitmask_x64(k => block[k] == titles.separator)
    proof counts_block(all, query, at, starts, separators, carry)
    (ends, carried) = ends_of_matches(starts, separators, carry)
    (count, carry, at) = (count + ends.count_ones(), carried, at + block_size)
  }

  proof ends_at_separator(all, query, at)
  count
}

// Whether there's a match in one title, whose units are `first..end`.
pub inline fn has_match(all: Titles, query: Query, first: Size, end: Size, is_loose: Bool) -> Bool {
  require end < all.size()

  claim result == any at in first..end {
    query.size_at(all.units, at) > 0
      or is_loose and keystrokes.size_by_keys(query.keys, all.units, at) > 0
  }

  var at = first
  while at < end {
    invariant first <= at
      and every place in first..min(at, end) { query.size_at(all.units, place) == 0 }

    own = blocks.first_lanes(min(end - at, block_size))
    for _number, slots in query.patterns {
      invariant every i in 0.._number {
        every place in at..min(at + block_size, end) {
          not pattern.fits(query.patterns[i], all.units, place)
        }
      }

      starts = match_starts(all, at, slots) & own
      if starts != 0 {
        spec place = at + masks.first_set_bit(starts)
        prove first <= place < end and pattern.fits(slots, all.units, place)
        prove query.size_at(all.units, place) > 0
        return true
      }
    }

    at += block_size
  }

  if is_loose {
    for start in first..end {
      if loose.reach(all, query, start) > 0 { return true }
    }
  }

  false
}

const sample_blocks = 32

// Guesses how many matches a query's patterns have, from a few blocks that are spread evenly.
pub simd fn estimate_matches(all: Titles, query: Query) -> Int {
  claim 0 <= result <= 2 * all.size() + block_size

  gap = all.size() / (sample_blocks * block_size) + 1
  var count = 0
  for at in 0..all.size() by gap * block_size {
    var starts: u64 = 0
    for slots in query.patterns { starts |= match_starts(all, at, slots) }
    count += starts.count_ones()
  }

  count * gap
}

// Returns the separators that end a title with a match, and 1 if the title that's left has one.
inline fn ends_of_matches(starts: u64, separators: u64, carry: u64) -> (u64, u64) {
  // Adding any start to a title's run of ones carries into the separator that ends it.
  sum = ~separators +% starts +% carry
  (sum & separators, (starts | (~separators & ~sum)) >> 63)
}

// Where matches start in a block: all of them, those of each pattern, and those by keys.
data Starts { lanes: u64, by_pattern: [u64; max_patterns] = [0; max_patterns], by_keys: u64 }

inline fn block_starts(all: Titles, at: Size, query: Query, edit finder: loose.Finder) -> Starts {
  require at < all.size()
  proved require finder.is_at(all, query, at)

  claim result.are_for(all, query, at) and finder.is_at(all, query, at + block_size)
  claim every k in 0..64 { has_bit(result.lanes, k) == is_match(all, query, at + k) }

  prefetch(all.units[at..])
  by_keys = finder.pass_block(all, query, at)
  var starts = Starts { lanes: by_keys, by_keys }
  for number, slots in query.patterns {
    invariant every k in 0..64 {
      has_bit(starts.lanes, k)
        == (has_bit(by_keys, k)
          or any i in 0..number { pattern.fits(query.patterns[i], all.units, at + k) })
    }

    starts.by_pattern[number] = match_starts(all, at, slots)
    starts.lanes |= starts.by_pattern[number]
  }

  starts
}

inline fn Starts.size_at(self, all: Titles, query: Query, at: Size, lane: masks.Lane64) -> Size {
  proved require @are_for(all, query, at)

  claim result == results.size_at(all, query, at + lane)

  var size: Size = 0
  for number, slots in query.patterns {
    invariant size
      == if any i in 0..number { pattern.fits(query.patterns[i], all.units, at + lane) } {
        query.size_at(all.units, at + lane)
      } else {
        0
      }

    if ((@by_pattern[number] >> lane) & 1) != 0 { size = slots.size }
  }

  if ((@by_keys >> lane) & 1) != 0 { max(size, loose.reach(all, query, at + lane)) } else { size }
}

// Returns a bit for each of 64 units at which the pattern starts. It only goes on to the next slot
// while some lane is inside a title, so it never reads past the separators at the end.
internal inline fn match_starts(all: Titles, at: Size, slots: Pattern) -> u64 {
  proved require at < all.size() and pattern.has_no_space(slots)

  claim every k in 0..64 { has_bit(result, k) == pattern.fits(slots, all.units, at + k) }

  units = all.units[at..]
  var starts = u64.max_value()
  for offset, slot in slots {
    // Some lane is still inside a title, so there's a whole block left to read.
    invariant at + offset < all.size()
    invariant every k in 0..64 {
      has_bit(starts, k) == every i in 0..offset { slots[i].has(all.units[at + k + i]) }
    }

    block = units[offset..offset + block_size]
    starts &= masks.bitmask_x64(k => slot.accepts(block[k]))
    if starts == 0 { break }
  }

  starts
}

const prefetch_distance = 16 * block_size

// A block is two cache lines.
inline fn prefetch(units: [u16]) {
  units.prefetch(prefetch_distance)
  units.prefetch(prefetch_distance + block_size / 2)
}
