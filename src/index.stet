// Keeps a catalog's titles in segments, and searches those in order.
//
// A segment stores its titles without their spaces and marks (`titles`). It files each place in
// them under its character and under the openings of three in a row (`buckets` and `postings`), so
// a search only checks the few places that could match. A query that's too short for that, such as
// ㄱ or 가, scans the titles instead (`scanning`). The places in titles with loose letters are also
// listed by their keys, and only those are compared that way (`loose`).
//
// The titles that have marks are kept with them too (`marked`). A query that has a mark is looked
// up without it, and the titles that are found are then compared with all of it (`punctuated`).
//
// For suggestions, a segment also notes where words start, and lists its titles by a hash of their
// keys (`directory`). That's about a fifth of its size, and makes indexing a third slower.

import parallel
import ./comparing { BareTitle, MarkedTitle, Title }
import ./directory { Directory }
import ./highlights
import ./keystrokes
import ./marked { Entry, Marked }
import ./marked_results
import ./marks { Kinds }
import ./pattern { Query }
import ./postings { Plan, Postings }
import ./ranking { Group, Ranking, Suggestion }
import ./reading { Span }
import ./results
import ./scanning
import ./titles { Titles, title_of }

part punctuated, requests, suggesting, proofs/index, proofs/punctuated, proofs/segments

// A title that matched. `title` is its position in the order that the titles were added, from 0.
// There's at least one span, and they're in order and don't touch.
pub data Hit { title: Int, spans: List<Span> }

// Whether there's at least one span, and they're in order, apart, and all whole syllables of the
// text.
pub spec fn are_highlights(spans: [Span], text: [u8]) -> Bool {
  spans.size > 0
    and highlights.are_apart(spans)
    and every span in spans { reading.is_whole(text, span.start, span.end) }
}

spec fn up_to(count: Int, limit: Size?) -> Int {
  if limit is some(most) { min(count, most) } else { count }
}

// The titles, ready to be searched. It doesn't keep their text.
pub type Index {
  segments: List<Segment>,
  count: Size,
  // The titles as they were given, which only proofs can read.
  pub readonly texts: ProofOnly<List<List<u8>>>,
}
  claim @count == @texts.size and are_segments(@segments, @texts)

// A segment with no postings is scanned, and titles can still be added to it.
type Segment {
  first_title: Size,
  // These are without their marks.
  titles: Titles,
  marked: Marked = Marked(),
  directory: Directory = Directory(),
  postings: Postings? = none,
}
  claim if @postings is some(filed) { filed.are_for(@titles.units) }
  claim @directory.listed <= @titles.size()
  claim @marked.is_for(@titles)

spec fn suits(plan: Plan?, query: Query) -> Bool {
  plan is not some(chosen) or chosen.is_for(query)
}

// Segments are made side by side, each by one core. Small ones have longer signatures, but every
// search has to visit each of them.
const bytes_per_segment = 4 << 20
const min_bytes_to_share = 1 << 20

// With fewer units than this, a scan is about as quick as a lookup.
const min_units_to_file = 1 << 15

// Titles that are added one by one are scanned, until they have this many units.
const max_units_to_scan = 1 << 18

// A search whose lists are shorter than this, in one segment, isn't worth waking other cores for.
const min_entries_to_share = 512

pub fn Index.new(titles: [Text] = []) -> Index {
  claim result.texts == titles.map(title => title.bytes)

  bytes = parallel.reduce(
    titles,
    0,
    (sum, title) => sum.saturating_add(title.size + 1),
    (a, b) => a.saturating_add(b),
  )

  // A multiple of four keeps two or four cores busy to the end.
  count = if bytes < min_bytes_to_share { 1 } else { bytes.ceil_div(bytes_per_segment).round_up(4) }
  build(titles, min(count, titles.size), min_units_to_file)
}

fn build(all: [Text], segment_count: Size, min_units: Size) -> Index {
  require segment_count > 0 or all.is_empty()

  claim result.texts == all.map(title => title.bytes)

  spec texts = all.map(title => title.bytes)
  bounds = even_bounds(all.size, segment_count)
  segments = parallel.filled_by(
    segment_count,
    number => Segment.of(all, bounds[number], bounds[number + 1], min_units),
  )
  prove every number, segment in segments {
    segment.first_title == bounds[number]
      and segment.end() == bounds[number + 1]
      and segment.is_part_of(texts)
  }

  Index { segments, count: all.size, texts: proof_only(texts) }
}

// Returns where each of `count` even parts starts, and then where the last one ends.
fn even_bounds(size: Size, count: Size) -> List<Size> {
  require count > 0 or size == 0

  claim result.size == count + 1 and result[0] == 0 and result[count] == size
  claim every number in 0..count { result[number] <= result[number + 1] <= size }

  var bounds: List<Size> = [0]
  for number in 0..count {
    start = bounds[number]
    bounds.push(start + (size - start) / (count - number))
  }

  bounds
}

fn Segment.of(all: [Text], first: Size, end: Size, min_units: Size) -> Segment {
  require first <= end <= all.size

  claim result.first_title == first
    and result.end() == end
    and result.is_part_of(all.map(title => title.bytes))

  var titles = Titles(keeps_marks: false), directory = Directory()
  titles.extend(all[first..end])
  marked = Marked.of(all[first..end], titles)
  directory.update(titles, marked)
  filed = if titles.size() >= min_units { Postings.of(titles) } else { none }
  Segment { first_title: first, titles, marked, directory, postings: filed }
}

// Adds a title after the others.
pub fn Index.add(edit self, title: Str) {
  claim @texts == old @texts + [title.bytes]

  @add_and_file(title, max_units_to_scan)
}

inline fn Index.add_and_file(edit self, title: Str, max_units: Size) {
  claim @texts == old @texts + [title.bytes]

  if @segments.last() is not some(Segment { postings: none, .. }) {
    @segments.push(Segment { first_title: @count, titles: Titles(keeps_marks: false) })
  }

  @segments[@segments.size - 1].add(title, max_units)
  @count += 1
  @texts = proof_only(@texts + [title.bytes])
}

inline fn Segment.add(edit self, title: Str, max_units: Size) {
  require @postings is none

  claim @first_title == old @first_title and @titles.texts == old @titles.texts + [title.bytes]

  first = @titles.size()
  @titles.add(title)
  @marked.add(title, first, @titles.size() - 1)
  proof {
    (old @marked).stays_for(@marked, old @titles, @titles, title)
  }

  @directory.update(@titles, @marked)
  if @titles.size() >= max_units { @postings = Postings.of(@titles) }
}

// Returns the titles that match a query that may still be half typed, in the order that they were
// added. With a `limit`, it stops after that many. A blank query matches nothing.
pub fn Index.search(self, query: Str, limit: Size? = none) -> List<Hit> {
  // It has every title that matches and none that doesn't, in order and up to the limit.
  claim @are_the_matches(result, pattern.codes_of(reading.units_of(query)), limit)

  // A highlight is whole syllables of the title as it was given.
  claim every hit in result {
    0 <= hit.title < @texts.size and are_highlights(hit.spans, @texts[hit.title])
  }

  // The highlights cover each match in their title, and nothing else.
  claim if pattern.parse(query) is some(parsed) {
    every hit in result {
      if keystrokes.has_mark(parsed.typed()) {
        @is_marked_hit(hit, parsed)
      } else {
        @is_hit(hit, parsed)
      }
    }
  }

  spec typed = pattern.codes_of(reading.units_of(query))
  parsed = pattern.parse(query) else return []
  prove parsed.typed() == typed
  if parsed.marks() != 0 { return @search_with_marks(parsed, limit) }

  plan = @plan(parsed)
  is_unlimited = limit is not some(most) or most >= @count
  is_long = plan is not some(chosen) or chosen.size >= min_entries_to_share
  proof @matches_in_order(parsed, @segments.size)
  hits = if is_unlimited and is_long and @segments.size > 1 {
    @search_together(parsed, plan)
  } else {
    @search_in_order(parsed, plan, limit)
  }

  proof @answers(hits, parsed, typed, limit)
  hits
}

// Whether a title matches somewhere, by the rules in `keystrokes`.
pub spec fn Index.has_match(self, title: Int, typed: [Int]) -> Bool {
  any segment in @segments { segment.has_match(title, typed) }
}

// A query that has marks has to match both without them and with them.
spec fn Segment.has_match(self, title: Int, typed: [Int]) -> Bool {
  if not keystrokes.has_mark(typed) { return @has_bare_match(title, typed) }

  letters = keystrokes.without_marks(typed)
  (letters.size == 0 or @has_bare_match(title, letters))
    and marked_results.has_match(@marked, title - @first_title, typed)
}

spec fn Segment.has_bare_match(self, title: Int, typed: [Int]) -> Bool {
  any at in 0..@titles.size() {
    results.matches(@titles, typed, at) and @first_title + title_of(@titles.units, at) == title
  }
}

pub spec fn Index.are_the_matches(self, hits: [Hit], typed: [Int], limit: Size?) -> Bool {
  is_in_order = every i in 1..hits.size { hits[i - 1].title < hits[i].title }
  misses_none = every title in 0..@count {
    not @has_match(title, typed)
      or (any hit in hits { hit.title == title })
      or hits.size == limit and every hit in hits { hit.title < title }
  }

  is_in_order
    and misses_none
    and hits.size == up_to(hits.size, limit)
    and every hit in hits { @has_match(hit.title, typed) }
}

spec fn Index.is_hit(self, hit: Hit, query: Query) -> Bool {
  any segment in @segments { segment.is_hit(hit, query, segment.titles.size()) }
}

// Whether a hit's spans are whole syllables, and cover just what the matches before `end` do.
spec fn Segment.is_hit(self, hit: Hit, query: Query, end: Int) -> Bool {
  opaque

  title = hit.title - @first_title
  0 <= title < @titles.texts.size
    and are_highlights(hit.spans, @titles.texts[title])
    and every byte: Int {
      highlights.covers(hit.spans, byte) == results.is_lit(@titles, query, title, byte, end)
    }
}

spec fn Index.is_marked_hit(self, hit: Hit, query: Query) -> Bool {
  any segment in @segments {
    any entry in segment.marked.entries {
      hit.title == segment.first_title + entry.position
        and marked_results.are_lit(segment.marked, hit.spans, entry, query, entry.end)
    }
  }
}

fn Index.search_in_order(self, query: Query, plan: Plan?, limit: Size?) -> List<Hit> {
  proved require suits(plan, query)

  claim @are_first_hits(result, query, @segments.size)
    and result.size == up_to(@matching(query, @segments.size).size, limit)

  var hits = List<Hit>()
  for number, segment in @segments {
    invariant @are_first_hits(hits, query, number)
      and hits.size == up_to(@matching(query, number).size, limit)

    proof @keeps_first_hits(hits, query, number, @segments.size)
    if hits.size == limit { break }

    // A search that goes past its first segment is likely to need them all.
    if number == 1 and plan is some(chosen) { prefetch(@segments[1..], chosen) }
    proof @matches_in_order(query, number)
    segment.add_hits(query, plan, limit, edit hits)
  }

  hits
}

// Searches the segments on all cores. Counting their hits first costs less than growing a list for
// each and then moving those into one.
fn Index.search_together(self, query: Query, plan: Plan?) -> List<Hit> {
  proved require suits(plan, query)

  claim @are_first_hits(result, query, @segments.size)
    and result.size == @matching(query, @segments.size).size

  counts = parallel.map(@segments, segment => segment.count_hits(query, plan))
  prove every number, count in counts { count == @segments[number].matching(query).size }
  var bounds: List<Int> = [0]
  for number, count in counts {
    invariant bounds.size == number + 1
    invariant every k, bound in bounds { bound == @matching(query, k).size }

    proof @matches_in_order(query, number + 1)
    bounds.push(bounds[number] + count)
  }

  total = bounds[bounds.size - 1]
  prove every k in 0..bounds.size { 0 <= bounds[k] <= total } by {
    @only_adds(query, k, @segments.size)
  }

  prove every k, segment in @segments { bounds[k + 1] == bounds[k] + segment.matching(query).size }
  var hits = parallel.filled_by(total, _ => Hit { title: 0, spans: [] })
  parallel.parts(edit hits, bounds, (number, edit part) => {
    invariant hits.size == total and @are_first_hits(hits[..bounds[number]], query, number)

    prove number < @segments.size
    if not part.is_empty() { @segments[number].fill_hits(query, plan, edit part) }
  })

  hits
}

// The first segment with postings stands for them all.
fn Index.plan(self, query: Query) -> Plan? {
  claim suits(result, query)

  for segment in @segments {
    if segment.postings is some(filed) { return filed.plan(query) }
  }

  none
}

fn prefetch(segments: [Segment], plan: Plan) {
  for segment in segments {
    if segment.postings is some(filed) { filed.prefetch_bounds(plan) }
  }

  for segment in segments {
    if segment.postings is some(filed) { filed.prefetch_lists(plan) }
  }
}

// Visits the first unit and the size of each match, in order, until `visit` returns false.
inline fn Segment.each_match(self, query: Query, plan: Plan?, visit: fn(Int, Size, Size) -> Bool) {
  proved require suits(plan, query)

  if @postings is some(filed) and plan is some(chosen) {
    filed.each_match(@titles, query, chosen, visit)
  } else {
    scanning.each_match(@titles, query, visit)
  }
}

// Room for a page of hits is made at once.
const first_room = 32

simd fn Segment.add_hits(self, query: Query, plan: Plan?, limit: Size?, edit hits: List<Hit>) {
  proved require suits(plan, query) and every hit in hits { hit.title < @first_title }
  proved require limit is not some(most) or hits.size <= most

  spec base = old hits.size
  claim base <= hits.size and hits[..base] == old hits and @are_first_hits(hits[base..], query)
  claim hits.size == up_to(base + @matching(query).size, limit)

  spec var done = 0, stop = @titles.size()
  @each_match(query, plan, (_from, at, size) => {
    invariant done == _from
      and stop == @titles.size()
      and (limit is not some(most) or hits.size <= most)
    invariant base <= hits.size
      and hits[..base] == old hits
      and @has_hits(hits[base..], query, done)

    spec before = hits[base..]
    proof @comes_to_match(before, query, done, at)
    title = @first_title + @titles.title_at(at)
    span = @titles.span_at(at, size)
    if edit hits.last() is some(hit) and hit.title == title {
      prove before.size > 0 and hit == before[before.size - 1]
      highlights.add(edit hit.spans, span)
      proof @extends_hit(before, hit, span, query, done, at)
      prove hits[base..] == before.with_item_at(before.size - 1, hits[hits.size - 1])
    } else if hits.size == limit {
      spec stop = at
      return false
    } else {
      if hits.is_empty() { hits.reserve(min(limit else first_room, first_room)) }
      hits.push(Hit { title, spans: [span] })
      proof @starts_hit(before, hits[hits.size - 1], query, done, at)
      prove hits[base..] == before + [hits[hits.size - 1]]
    }

    spec done = at + 1
    true
  })

  proof @finishes(hits[base..], query, done, stop)
}

simd fn Segment.count_hits(self, query: Query, plan: Plan?) -> Size {
  proved require suits(plan, query)

  claim result == @matching(query).size

  if @postings is none or plan is none { return scanning.count_titles(@titles, query) }

  spec var done = 0
  var count: Size = 0, previous = -1
  @each_match(query, plan, (_from, at, _) => {
    spec found = results.found(@titles, query, done)

    invariant done == _from
      and count <= done
      and count == found.size
      and previous == (found.last() else -1)

    proof results.takes_match(@titles, query, done, at)
    title = @titles.title_at(at)
    count += Int(title != previous)
    previous = title
    spec done = at + 1
    true
  })

  proof results.skips(@titles, query, done, @titles.size())
  count
}

simd fn Segment.fill_hits(self, query: Query, plan: Plan?, edit hits: [Hit]) {
  proved require suits(plan, query) and hits.size == @matching(query).size

  claim @are_first_hits(hits, query)

  spec var done = 0
  var count: Size = 0
  @each_match(query, plan, (_from, at, size) => {
    invariant done == _from and count <= hits.size and @has_hits(hits[..count], query, done)

    spec before = hits[..count]
    proof @comes_to_match(before, query, done, at)
    title = @first_title + @titles.title_at(at)
    span = @titles.span_at(at, size)
    if count > 0 and hits[count - 1].title == title {
      highlights.add(edit hits[count - 1].spans, span)
      proof @extends_hit(before, hits[count - 1], span, query, done, at)
      prove hits[..count] == before.with_item_at(count - 1, hits[count - 1])
    } else {
      hits[count] = Hit { title, spans: [span] }
      proof @starts_hit(before, hits[count], query, done, at)
      count += 1
      prove hits[..count] == before + [hits[count - 1]]
    }

    spec done = at + 1
    true
  })

  proof @finishes(hits[..count], query, done, @titles.size())
}
