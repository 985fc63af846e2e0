// Compares queries with one title, which a lookup or a scan has already picked out. A query with no
// marks is compared with a `BareTitle`, and one that has marks with a `MarkedTitle`.

import ./highlights
import ./keyboard
import ./loose
import ./marked { Entry, Marked }
import ./marks { is_mark }
import ./pattern { Query, Slot }
import ./reading { Span }
import ./scanning
import ./skipping
import ./titles { Titles }

// Where a title is stored. Its units are `all.units[first..end]`.
pub data Extent { all: read Titles, first: Size, end: Size } where first <= end < all.size()

pub inline fn Extent.units(self) -> [u16] { @all.units[@first..@end] }

pub trait Title {
  // Its position in its segment.
  position(self) -> Int

  extent(self) -> Extent

  // The number of units that a match from `at` reaches, or 0 if there's none. That includes any
  // marks that it passes over before it begins.
  reach_at(self, query: Query, at: Size) -> Size
    require at < @extent().end

  has_match(self, query: Query) -> Bool

  // Returns the highlights for every match of any of the queries.
  highlights(self, queries: [Query]) -> List<Span>
}

// Whether these are just the keys that type the whole title, apart from its marks.
pub fn Title.has_keys(self, keys: [Int]) -> Bool {
  var rest = keys
  for unit in @extent().units() {
    if is_mark(unit) { continue }
    rest = rest.strip_prefix(keyboard.keys_of(unit).all()) else return false
  }

  rest.is_empty()
}

// A title as it's stored without its marks.
pub type BareTitle { stored: Extent, is_loose: Bool }

// Returns the title that a unit is in.
pub inline fn BareTitle.around(all: Titles, at: Size) -> BareTitle {
  require at < all.size()

  (first, end) = all.bounds_at(at)
  BareTitle { stored: Extent { all, first, end }, is_loose: all.loose.has_title(first) }
}

pub BareTitle is Title {
  inline fn position(self) -> Int { @stored.all.title_at(@stored.first) }

  inline fn extent(self) -> Extent { @stored }

  inline fn reach_at(self, query: Query, at: Size) -> Size {
    @reach_in(@stored.all.units[at..@stored.end], query, at)
  }

  inline fn has_match(self, query: Query) -> Bool {
    scanning.has_match(@stored.all, query, @stored.first, @stored.end, @is_loose)
  }

  fn highlights(self, queries: [Query]) -> List<Span> {
    var spans = List<Span>()
    for at in @stored.first..@stored.end {
      rest = @stored.all.units[at..@stored.end]
      for query in queries {
        size = @reach_in(rest, query, at)
        if size > 0 { highlights.add(edit spans, @stored.all.span_at(at, size)) }
      }
    }

    spans
  }
}

// `rest` is the title's units from `at` on, which several queries can share.
inline fn BareTitle.reach_in(self, rest: [u16], query: Query, at: Size) -> Size {
  require at < @stored.end

  var size: Size = if @is_loose { loose.reach(@stored.all, query, at) } else { 0 }
  for slots in query.patterns {
    if begins_with(rest, slots) { size = max(size, slots.size) }
  }

  size
}

inline fn begins_with(units: [u16], slots: [Slot]) -> Bool {
  if units.size < slots.size { return false }
  for offset, slot in slots {
    if not slot.accepts(units[offset]) { return false }
  }

  true
}

// A title that has marks, as it's stored with them.
pub data MarkedTitle { marked: read Marked, entry: Entry }
  where entry.first <= entry.end < marked.titles.size()

pub MarkedTitle is Title {
  inline fn position(self) -> Int { @entry.position }

  inline fn extent(self) -> Extent {
    Extent { all: @marked.titles, first: @entry.first, end: @entry.end }
  }

  inline fn reach_at(self, query: Query, at: Size) -> Size {
    skipping.reach(query, @marked.titles.units[at..@entry.end], @entry.is_loose)
  }

  inline fn has_match(self, query: Query) -> Bool {
    skipping.has_match(query, @extent().units(), @entry.is_loose)
  }

  fn highlights(self, queries: [Query]) -> List<Span> {
    var spans = List<Span>()
    for query in queries {
      spans = highlights.union(spans, @marked.highlights(@entry, query))
    }

    spans
  }
}
