// Keeps a catalog's titles in segments, and searches those in order.

import parallel
import ./highlights
import ./pattern { Query }
import ./postings { Plan, Postings }
import ./reading { Span }
import ./scanning
import ./titles { Titles }

// A title that matched. `title` is its position in the order that the titles were added, from 0.
// There's at least one span, and they're in order and don't touch.
pub data Hit { title: Int, spans: List<Span> }

// The titles, ready to be searched. It doesn't keep their text.
pub type Index { segments: List<Segment> }

// A segment with no postings is scanned, and titles can still be added to it.
type Segment { first_title: Size, titles: Titles, postings: Postings? = none }

// Segments are made side by side, each by one core.
const titles_per_segment = 1 << 17

// With fewer units than this, a scan is about as quick as a lookup.
const min_units_to_file = 1 << 15

// Titles that are added one by one are scanned, until they have this many units.
const max_units_to_scan = 1 << 18

pub fn Index.new(titles: [Text] = []) -> Index {
  build(titles, titles.size.ceil_div(titles_per_segment), min_units_to_file)
}

fn build(all: [Text], segment_count: Size, min_units: Size) -> Index {
  Index {
    segments: parallel.filled_by(segment_count, number => {
      first = number * all.size / segment_count
      var titles = Titles()
      titles.extend(all[first..(number + 1) * all.size / segment_count])
      filed = if titles.size() >= min_units { Postings.of(titles) } else { none }
      Segment { first_title: first, titles, postings: filed }
    }),
  }
}

// Adds a title after the others.
pub fn Index.add(edit self, title: Str) { @add_and_file(title, max_units_to_scan) }

inline fn Index.add_and_file(edit self, title: Str, max_units: Size) {
  if @segments.last() is not some(Segment { postings: none, .. }) {
    count = @segments.sum(segment => segment.titles.count)
    @segments.push(Segment { first_title: count, titles: Titles() })
  }

  edit segment = @segments[@segments.size - 1]
  segment.titles.add(title)
  if segment.titles.size() >= max_units { segment.postings = Postings.of(segment.titles) }
}

// Returns the titles that match a query that may still be half typed, in the order that they were
// added. With a `limit`, it stops after that many. A blank query matches nothing.
pub fn Index.search(self, query: Str, limit: Size? = none) -> List<Hit> {
  parsed = pattern.parse(query) else return []
  plan = @plan(parsed)
  var hits = List<Hit>()
  for number, segment in @segments {
    if hits.size == limit { break }

    // A search that goes past its first segment is likely to need them all.
    if number == 1 and plan is some(chosen) { prefetch(@segments[1..], chosen) }
    segment.add_hits(parsed, plan, limit, edit hits)
  }

  hits
}

// The first segment with postings stands for them all.
fn Index.plan(self, query: Query) -> Plan? {
  for segment in @segments {
    if segment.postings is some(filed) { return filed.plan(query) }
  }

  none
}

fn prefetch(segments: [Segment], plan: Plan) {
  for segment in segments {
    if segment.postings is some(filed) { filed.prefetch_bounds(plan) }
  }

  for segment in segments {
    if segment.postings is some(filed) { filed.prefetch_lists(plan) }
  }
}

// Visits the first unit and the size of each match, in order, until `visit` returns false.
inline fn Segment.each_match(self, query: Query, plan: Plan?, visit: fn(Size, Size) -> Bool) {
  if @postings is some(filed) and plan is some(chosen) {
    filed.each_match(@titles, query, chosen, visit)
  } else {
    scanning.each_match(@titles, query, visit)
  }
}

simd fn Segment.add_hits(self, query: Query, plan: Plan?, limit: Size?, edit hits: List<Hit>) {
  @each_match(query, plan, (at, size) => {
    title = @first_title + @titles.title_at(at)
    span = @titles.span_at(at, size)
    if edit hits.last() is some(hit) and hit.title == title {
      highlights.add(edit hit.spans, span)
    } else if hits.size == limit {
      return false
    } else {
      hits.push(Hit { title, spans: [span] })
    }

    true
  })
}
