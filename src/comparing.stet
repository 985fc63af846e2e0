// Compares queries with one title, which a lookup or a scan has already picked out.

import ./highlights
import ./keyboard
import ./loose
import ./marks { is_mark }
import ./pattern { Query, Slot }
import ./reading { Span }
import ./scanning
import ./skipping
import ./titles { Titles }

// The title whose units are `all.units[first..end]`.
pub type Title {
  pub readonly all: read Titles,
  pub readonly first: Size,
  pub readonly end: Size,
  is_loose: Bool,
} where first <= end < all.size()

// Returns the title that a unit is in.
pub inline fn Title.around(all: Titles, at: Size) -> Title {
  require at < all.size()

  (first, end) = all.bounds_at(at)
  Title { all, first, end, is_loose: all.loose.has_title(first) }
}

// Its position among `all`.
pub inline fn Title.position(self) -> Int { @all.title_at(@first) }

// The number of units in the match that starts at `at`, or 0 if none does. It may begin by
// passing over marks.
pub inline fn Title.size_at(self, query: Query, at: Size) -> Size {
  require at < @end

  if @all.keeps_marks {
    return skipping.reach(query, @all.units[at..@end], @is_loose)
  }

  var size: Size = if @is_loose { loose.reach(@all, query, at) } else { 0 }
  for slots in query.patterns {
    if begins_with(@all.units[at..@end], slots) { size = max(size, slots.size) }
  }

  size
}

inline fn begins_with(units: [u16], slots: [Slot]) -> Bool {
  if units.size < slots.size { return false }
  for offset, slot in slots {
    if not slot.accepts(units[offset]) { return false }
  }

  true
}

pub inline fn Title.has_match(self, query: Query) -> Bool {
  if @all.keeps_marks {
    return skipping.has_match(query, @all.units[@first..@end], @is_loose)
  }

  scanning.has_match(@all, query, @first, @end, @is_loose)
}

// Whether these are just the keys that type the whole title, apart from its marks.
pub fn Title.has_keys(self, keys: [Int]) -> Bool {
  var rest = keys
  for unit in @all.units[@first..@end] {
    if is_mark(unit) { continue }
    rest = rest.strip_prefix(keyboard.keys_of(unit).all()) else return false
  }

  rest.is_empty()
}

// Returns the highlights for every match of any of the queries.
pub fn Title.highlights(self, queries: [Query]) -> List<Span> {
  if @all.keeps_marks { return @highlights_past_marks(queries) }

  var spans = List<Span>()
  for at in @first..@end {
    for query in queries {
      size = @size_at(query, at)
      if size > 0 { highlights.add(edit spans, @all.span_at(at, size)) }
    }
  }

  spans
}

fn Title.highlights_past_marks(self, queries: [Query]) -> List<Span> {
  units = @all.units[@first..@end]
  var merged = List<Span>()
  for query in queries {
    var spans = replace(edit merged, []), from: Size = 0
    while skipping.next_stretch(query, units, @is_loose, from) is some(stretch) {
      decreases units.size - from

      // The claims rule this out, but `stet add` doesn't wait for them to show that the loop ends.
      if not from <= stretch.last < units.size { never }

      spans.push(@all.span_at(@first + stretch.first, stretch.end - stretch.first))
      from = stretch.last + 1
    }

    spans.sort_by_int(span => span.start)
    for span in spans { highlights.add(edit merged, span) }
  }

  merged
}
