// Keeps a catalog's titles in segments, and searches those in order.

import parallel
import ./highlights
import ./pattern { Query }
import ./postings { Plan, Postings }
import ./reading { Span }
import ./scanning
import ./titles { Titles }

// A title that matched. `title` is its position in the order that the titles were added, from 0.
// There's at least one span, and they're in order and don't touch.
pub data Hit { title: Int, spans: List<Span> }

// The titles, ready to be searched. It doesn't keep their text.
pub type Index { segments: List<Segment> }

// A segment with no postings is scanned, and titles can still be added to it.
type Segment { first_title: Size, titles: Titles, postings: Postings? = none }
  claim if @postings is some(filed) { filed.are_for(@titles.units) }

spec fn suits(plan: Plan?, query: Query) -> Bool {
  plan is not some(chosen) or chosen.is_for(query)
}

// Segments are made side by side, each by one core. Small ones have longer signatures, but every
// search has to visit each of them.
const bytes_per_segment = 4 << 20
const min_bytes_to_share = 1 << 20

// With fewer units than this, a scan is about as quick as a lookup.
const min_units_to_file = 1 << 15

// Titles that are added one by one are scanned, until they have this many units.
const max_units_to_scan = 1 << 18

// A search whose lists are shorter than this, in one segment, isn't worth waking other cores for.
const min_entries_to_share = 512

pub fn Index.new(titles: [Text] = []) -> Index {
  bytes = parallel.reduce(titles, 0, (sum, title) => sum + title.size + 1, (a, b) => a + b)

  // A multiple of four keeps two or four cores busy to the end.
  count = if bytes < min_bytes_to_share { 1 } else { bytes.ceil_div(bytes_per_segment).round_up(4) }
  build(titles, min(count, titles.size), min_units_to_file)
}

fn build(all: [Text], segment_count: Size, min_units: Size) -> Index {
  Index {
    segments: parallel.filled_by(segment_count, number => {
      first = number * all.size / segment_count
      var titles = Titles()
      titles.extend(all[first..(number + 1) * all.size / segment_count])
      filed = if titles.size() >= min_units { Postings.of(titles) } else { none }
      Segment { first_title: first, titles, postings: filed }
    }),
  }
}

// Adds a title after the others.
pub fn Index.add(edit self, title: Str) { @add_and_file(title, max_units_to_scan) }

inline fn Index.add_and_file(edit self, title: Str, max_units: Size) {
  if @segments.last() is not some(Segment { postings: none, .. }) {
    @segments.push(Segment { first_title: @title_count(), titles: Titles() })
  }

  edit segment = @segments[@segments.size - 1]
  segment.titles.add(title)
  if segment.titles.size() >= max_units { segment.postings = Postings.of(segment.titles) }
}

// Returns the titles that match a query that may still be half typed, in the order that they were
// added. With a `limit`, it stops after that many. A blank query matches nothing.
pub fn Index.search(self, query: Str, limit: Size? = none) -> List<Hit> {
  parsed = pattern.parse(query) else return []
  plan = @plan(parsed)
  is_unlimited = limit is not some(most) or most >= @title_count()
  is_long = plan is not some(chosen) or chosen.size >= min_entries_to_share
  if is_unlimited and is_long and @segments.size > 1 { return @search_together(parsed, plan) }
  @search_in_order(parsed, plan, limit)
}

fn Index.title_count(self) -> Size {
  last = @segments.last() else return 0
  last.first_title + last.titles.count
}

fn Index.search_in_order(self, query: Query, plan: Plan?, limit: Size?) -> List<Hit> {
  proved require suits(plan, query)

  var hits = List<Hit>()
  for number, segment in @segments {
    if hits.size == limit { break }

    // A search that goes past its first segment is likely to need them all.
    if number == 1 and plan is some(chosen) { prefetch(@segments[1..], chosen) }
    segment.add_hits(query, plan, limit, edit hits)
  }

  hits
}

// Searches the segments on all cores. Counting their hits first costs less than growing a list for
// each and then moving those into one.
fn Index.search_together(self, query: Query, plan: Plan?) -> List<Hit> {
  proved require suits(plan, query)

  var bounds: List<Int> = [0]
  for count in parallel.map(@segments, segment => segment.count_hits(query, plan)) {
    bounds.push(bounds[bounds.size - 1] + count)
  }

  var hits = parallel.filled_by(bounds[bounds.size - 1], _ => Hit { title: 0, spans: [] })
  parallel.parts(edit hits, bounds, (number, edit part) => {
    if not part.is_empty() { @segments[number].fill_hits(query, plan, edit part) }
  })

  hits
}

// The first segment with postings stands for them all.
fn Index.plan(self, query: Query) -> Plan? {
  claim suits(result, query)

  for segment in @segments {
    if segment.postings is some(filed) { return filed.plan(query) }
  }

  none
}

fn prefetch(segments: [Segment], plan: Plan) {
  for segment in segments {
    if segment.postings is some(filed) { filed.prefetch_bounds(plan) }
  }

  for segment in segments {
    if segment.postings is some(filed) { filed.prefetch_lists(plan) }
  }
}

// Visits the first unit and the size of each match, in order, until `visit` returns false.
inline fn Segment.each_match(self, query: Query, plan: Plan?, visit: fn(Int, Size, Size) -> Bool) {
  proved require suits(plan, query)

  if @postings is some(filed) and plan is some(chosen) {
    filed.each_match(@titles, query, chosen, visit)
  } else {
    scanning.each_match(@titles, query, visit)
  }
}

// Room for a page of hits is made at once.
const first_room = 32

simd fn Segment.add_hits(self, query: Query, plan: Plan?, limit: Size?, edit hits: List<Hit>) {
  proved require suits(plan, query)

  @each_match(query, plan, (_from, at, size) => {
    title = @first_title + @titles.title_at(at)
    span = @titles.span_at(at, size)
    if edit hits.last() is some(hit) and hit.title == title {
      highlights.add(edit hit.spans, span)
    } else if hits.size == limit {
      return false
    } else {
      if hits.is_empty() { hits.reserve(min(limit else first_room, first_room)) }
      hits.push(Hit { title, spans: [span] })
    }

    true
  })
}

simd fn Segment.count_hits(self, query: Query, plan: Plan?) -> Size {
  proved require suits(plan, query)

  if @postings is none or plan is none { return scanning.count_titles(@titles, query) }

  var count: Size = 0, previous = -1
  @each_match(query, plan, (_from, at, _) => {
    title = @titles.title_at(at)
    count += Int(title != previous)
    previous = title
    true
  })

  count
}

// `hits` has to have as many items as `count_hits` returned.
simd fn Segment.fill_hits(self, query: Query, plan: Plan?, edit hits: [Hit]) {
  proved require suits(plan, query)

  var count: Size = 0
  @each_match(query, plan, (_from, at, size) => {
    title = @first_title + @titles.title_at(at)
    span = @titles.span_at(at, size)
    if count > 0 and hits[count - 1].title == title {
      highlights.add(edit hits[count - 1].spans, span)
    } else {
      hits[count] = Hit { title, spans: [span] }
      count += 1
    }

    true
  })
}
