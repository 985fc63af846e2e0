// Finds a query's matches by reading every title, 64 characters at a time.

import masks
import ./pattern { Pattern, Query }
import ./titles { Titles, block_size }

// Visits the first unit and the size of each match, in order, until `visit` returns false.
pub inline fn each_match(all: Titles, query: Query, visit: fn(Size, Size) -> Bool) {
  for at in 0..all.size() by block_size {
    units = all.units[at..]
    as_typed = match_starts(units, query.as_typed)
    moved = if query.alternative is some(other) { match_starts(units, other) } else { 0 }

    var starts = as_typed | moved
    while starts != 0 {
      lane = masks.first_set_bit(starts)
      starts = masks.clear_first_set_bit(starts)
      size = if ((moved >> lane) & 1) != 0 and query.alternative is some(other) {
        other.size
      } else {
        query.as_typed.size
      }

      if not visit(at + lane, size) { return }
    }
  }
}

// Returns a bit for each of the first 64 units at which the pattern starts. It only goes on to the
// next slot while some lane is inside a title, so it never reads past the separators at the end.
inline fn match_starts(units: [u16], slots: Pattern) -> u64 {
  var starts = u64.max_value()
  for offset, slot in slots {
    block = units[offset..offset + block_size]
    starts &= masks.bitmask_x64(k => slot.accepts(block[k]))
    if starts == 0 { break }
  }

  starts
}
