// Finds a query's matches by reading every title, 64 characters at a time.

import masks
import ./pattern { Pattern, Query }
import ./titles { Titles, block_size }

// Visits each match, just as `Postings.each_match` does.
pub inline fn each_match(all: Titles, query: Query, visit: fn(Int, Size, Size) -> Bool) {
  var from = 0
  for at in 0..all.size() by block_size {
    units = all.units[at..]
    prefetch(units)
    as_typed = match_starts(units, query.as_typed)
    moved = if query.alternative is some(other) { match_starts(units, other) } else { 0 }

    var starts = as_typed | moved
    if starts != 0 { all.prefetch_span(at + prefetch_distance) }
    while starts != 0 {
      lane = masks.first_set_bit(starts)
      starts = masks.clear_first_set_bit(starts)
      size = if ((moved >> lane) & 1) != 0 and query.alternative is some(other) {
        other.size
      } else {
        query.as_typed.size
      }

      if not visit(from, at + lane, size) { return }
      from = at + lane + 1
    }
  }
}

// Counts the titles that match, with no step for each match.
pub inline fn count_titles(all: Titles, query: Query) -> Size {
  var count: Size = 0, carry: u64 = 0
  for at in 0..all.size() by block_size {
    units = all.units[at..]
    prefetch(units)
    moved = if query.alternative is some(other) { match_starts(units, other) } else { 0 }
    starts = match_starts(units, query.as_typed) | moved

    // Adding any start to a title's run of ones carries into the separator that ends it.
    separators = masks.bitmask_x64(k => units[k] == titles.separator)
    sum = ~separators +% starts +% carry
    count += (sum & separators).count_ones()
    carry = (starts | (~separators & ~sum)) >> 63
  }

  count
}

// Returns a bit for each of the first 64 units at which the pattern starts. It only goes on to the
// next slot while some lane is inside a title, so it never reads past the separators at the end.
inline fn match_starts(units: [u16], slots: Pattern) -> u64 {
  var starts = u64.max_value()
  for offset, slot in slots {
    block = units[offset..offset + block_size]
    starts &= masks.bitmask_x64(k => slot.accepts(block[k]))
    if starts == 0 { break }
  }

  starts
}

const prefetch_distance = 16 * block_size

// A block is two cache lines.
inline fn prefetch(units: [u16]) {
  units.prefetch(prefetch_distance)
  units.prefetch(prefetch_distance + block_size / 2)
}
