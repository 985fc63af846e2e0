// Searches all of a catalog's titles at once, 64 characters at a time.

import masks
import ./highlights
import ./pattern { Pattern, Query }
import ./reading { Span }

const block_size = 64

// No query has a space, so no match can run from one title into the next.
const separator: u16 = 0x20

// A title that matched. `title` is its position in the order that the titles were added, from 0.
// There's at least one span, and they're in order and don't touch.
pub data Hit { title: Int, spans: List<Span> }

// The titles, ready to be searched. It doesn't keep their text.
pub type Index {
  // The characters of every title as UTF-16, with a separator after each title. A block of
  // separators follows, so that a search can always read a whole block.
  units: List<u16>,
  // Where each unit came from in its title.
  spans: List<Span>,
} where units.size == spans.size + block_size

pub fn Index.new(titles: [Text] = []) -> Index {
  var index = Index { units: List.filled(block_size, separator), spans: [] }
  for title in titles { index.add(title) }
  index
}

// Adds a title after the others.
pub fn Index.add(edit self, title: Str) {
  @units.truncate(@spans.size)
  append_title(title, edit @units, edit @spans)
  @units.grow_by(block_size, separator)
}

fn append_title(title: Str, edit units: List<u16>, edit spans: List<Span>) {
  reading.each_char(title, (c, span) => {
    if u16.of(Int(c)) is some(unit) {
      units.push(unit)
      spans.push(span)
    } else {
      units.extend_utf16("{c}")
      spans.grow_by(2, span)
    }
  })

  units.push(separator)
  spans.push(Span { start: title.size, end: title.size })
}

// Returns the titles that match a query that may still be half typed, in the order that they were
// added. With a `limit`, it stops after that many. A blank query matches nothing.
pub fn Index.search(self, query: Str, limit: Size? = none) -> List<Hit> {
  parsed = pattern.parse(query) else return []
  scan(self, parsed, limit)
}

simd fn scan(index: Index, query: Query, limit: Size?) -> List<Hit> {
  var hits = List<Hit>(), titles_before = 0
  for at in 0..index.spans.size by block_size {
    units = index.units[at..]
    separators = masks.bitmask_x64(k => units[k] == separator)
    as_typed = match_starts(units, query.as_typed)
    moved = if query.alternative is some(other) { match_starts(units, other) } else { 0 }

    var starts = as_typed | moved
    while starts != 0 {
      lane = masks.first_set_bit(starts)
      starts = masks.clear_first_set_bit(starts)
      bit = u64(1) << lane

      title = titles_before + (separators & (bit - 1)).count_ones()
      size = if (moved & bit) != 0 and query.alternative is some(other) {
        other.size
      } else {
        query.as_typed.size
      }

      span = Span {
        start: index.spans[at + lane].start,
        end: index.spans[at + lane + size - 1].end,
      }

      if edit hits.last() is some(hit) and hit.title == title {
        highlights.add(edit hit.spans, span)
      } else if hits.size == limit {
        return hits
      } else {
        hits.push(Hit { title, spans: [span] })
      }
    }

    titles_before += separators.count_ones()
  }

  hits
}

// Returns a bit for each of the first 64 units at which the pattern starts. It only goes on to the
// next slot while some lane is inside a title, so it never reads past the separators at the end.
inline fn match_starts(units: [u16], slots: Pattern) -> u64 {
  var starts = u64.max_value()
  for offset, slot in slots {
    block = units[offset..offset + block_size]
    starts &= masks.bitmask_x64(k => slot.accepts(block[k]))
    if starts == 0 { break }
  }

  starts
}
