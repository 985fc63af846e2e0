// Keeps a catalog's titles in segments, and searches those in order.

import parallel
import ./highlights
import ./pattern { Query }
import ./reading { Span }
import ./scanning
import ./titles { Titles }

// A title that matched. `title` is its position in the order that the titles were added, from 0.
// There's at least one span, and they're in order and don't touch.
pub data Hit { title: Int, spans: List<Span> }

// The titles, ready to be searched. It doesn't keep their text.
pub type Index { segments: List<Segment> }

type Segment { first_title: Size, titles: Titles }

// Segments are made side by side, each by one core.
const titles_per_segment = 1 << 17

pub fn Index.new(titles: [Text] = []) -> Index {
  count = titles.size.ceil_div(titles_per_segment)
  Index {
    segments: parallel.filled_by(count, number => {
      (first, end) = (number * titles.size / count, (number + 1) * titles.size / count)
      var segment = Segment { first_title: first, titles: Titles() }
      segment.titles.extend(titles[first..end])
      segment
    }),
  }
}

// Adds a title after the others.
pub fn Index.add(edit self, title: Str) {
  if @segments.is_empty() { @segments.push(Segment { first_title: 0, titles: Titles() }) }
  @segments[@segments.size - 1].titles.add(title)
}

// Returns the titles that match a query that may still be half typed, in the order that they were
// added. With a `limit`, it stops after that many. A blank query matches nothing.
pub fn Index.search(self, query: Str, limit: Size? = none) -> List<Hit> {
  parsed = pattern.parse(query) else return []
  var hits = List<Hit>()
  for segment in @segments {
    if hits.size == limit { break }
    segment.add_hits(parsed, limit, edit hits)
  }

  hits
}

simd fn Segment.add_hits(self, query: Query, limit: Size?, edit hits: List<Hit>) {
  scanning.each_match(@titles, query, (at, size) => {
    title = @first_title + @titles.title_at(at)
    span = @titles.span_at(at, size)
    if edit hits.last() is some(hit) and hit.title == title {
      highlights.add(edit hit.spans, span)
    } else if hits.size == limit {
      return false
    } else {
      hits.push(Hit { title, spans: [span] })
    }

    true
  })
}
