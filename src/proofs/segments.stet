// Why gathering a segment's matches gives the hits that `results` asks for.

part of index

// The titles that match, by their positions in the whole index.
spec fn Segment.matching(self, query: Query) -> [Int] {
  results.found(@titles, query, @titles.size()).map(title => @first_title + title)
}

// Whether these are the segment's hits, or the first few of them.
spec fn Segment.are_first_hits(self, hits: [Hit], query: Query) -> Bool {
  hits.size <= @matching(query).size and every i, hit in hits {
    hit.title == @matching(query)[i] and @is_hit(hit, query, @titles.size())
  }
}

// Whether these are the hits so far, where the last match was just before `from`.
spec fn Segment.has_hits(self, hits: [Hit], query: Query, from: Int) -> Bool {
  opaque

  claim if from == 0 { result == (hits.size == 0) }

  found = results.found(@titles, query, from)
  0 <= from <= @titles.size()
    and hits.size == found.size
    and (every i, hit in hits {
      hit.title == @first_title + found[i]
        and @is_hit(hit, query, if i == hits.size - 1 { from } else { @titles.size() })
    })
    and (hits.last() is not some(last) or @ends_with_match(last, query, from - 1))
}

spec fn Segment.ends_with_match(self, hit: Hit, query: Query, at: Int) -> Bool {
  results.is_match(@titles, query, at)
    and hit.title == @first_title + title_of(@titles.units, at)
    and hit.spans.size > 0
    and hit.spans[hit.spans.size - 1].start <= @titles.origin(at).0
}

// Whether `at` is the next match after the hits.
spec fn Segment.is_next(self, hits: [Hit], query: Query, from: Int, at: Int) -> Bool {
  @has_hits(hits, query, from)
    and from <= at
    and results.finds_nothing(@titles, query, from, at)
    and results.is_match(@titles, query, at)
}

spec fn Segment.is_in_last(self, hits: [Hit], at: Int) -> Bool {
  hits.size > 0 and hits[hits.size - 1].title == @first_title + title_of(@titles.units, at)
}

proof fn Segment.comes_to_match(self, hits: [Hit], query: Query, from: Int, at: Int) {
  require @is_next(hits, query, from, at)

  spec start = results.span_at(@titles, query, at).0
  claim at + results.size_at(@titles, query, at) <= @titles.size()
    and start < results.span_at(@titles, query, at).1
  claim if @is_in_last(hits, at) {
    spans = hits[hits.size - 1].spans
    spans.size > 0 and spans[spans.size - 1].start <= start and highlights.are_apart(spans)
  } else {
    hits.size < @matching(query).size
  }

  results.a_match_is_whole(@titles, query, at)
  results.takes_match(@titles, query, from, at)
  results.only_adds(@titles, query, at + 1, @titles.size())
  if @is_in_last(hits, at) { @titles.run_is_whole(from - 1, at) }
}

// A hit is finished once the search is past its title, or has no matches left.
proof fn Segment.settles_last(self, hits: [Hit], query: Query, from: Int, stop: Int) {
  require @has_hits(hits, query, from),
    from <= stop <= @titles.size(),
    results.finds_nothing(@titles, query, from, stop)
  require stop == @titles.size() or not @is_in_last(hits, stop)

  claim every hit in hits { @is_hit(hit, query, @titles.size()) }

  if hits.last() is some(last) {
    title = last.title - @first_title
    prove every at in stop..@titles.size() { title_of(@titles.units, at) > title }

    results.lights_no_more(@titles, query, title, from, @titles.size())
  }
}

proof fn Segment.starts_hit(self, hits: [Hit], hit: Hit, query: Query, from: Int, at: Int) {
  require @is_next(hits, query, from, at), not @is_in_last(hits, at)
  require hit.title == @first_title + title_of(@titles.units, at), hit.spans.size == 1
  require (hit.spans[0].start, hit.spans[0].end) == results.span_at(@titles, query, at)

  claim @has_hits(hits + [hit], query, at + 1)

  title = title_of(@titles.units, at)
  results.a_match_is_whole(@titles, query, at)
  @settles_last(hits, query, from, at)
  results.skips(@titles, query, from, at)
  results.finds_in_order(@titles, query, at)
  results.finds_just_the_matches(@titles, query, at, title)
  results.lights_no_more(@titles, query, title, 0, at)
}

proof fn Segment.extends_hit(
  self,
  hits: [Hit],
  hit: Hit,
  span: Span,
  query: Query,
  from: Int,
  at: Int,
) {
  require @is_next(hits, query, from, at), @is_in_last(hits, at)
  require (span.start, span.end) == results.span_at(@titles, query, at)

  spec last = hits[hits.size - 1]

  require hit.title == last.title, highlights.is_added(last.spans, span, hit.spans)

  claim @has_hits(hits.with_item_at(hits.size - 1, hit), query, at + 1)

  title = title_of(@titles.units, at)
  results.a_match_is_whole(@titles, query, at)
  results.takes_match(@titles, query, from, at)
  results.lights_no_more(@titles, query, title, from, at)
  keeps_edges(last.spans, span, hit.spans, @titles.texts[title])
}

proof fn keeps_edges(before: [Span], span: Span, after: [Span], text: [u8]) {
  require are_highlights(before, text),
    reading.is_whole(text, span.start, span.end),
    highlights.is_added(before, span, after)

  claim are_highlights(after, text)
}

// A search ends with no matches left, or at a match in a title that it has no room for.
proof fn Segment.finishes(self, hits: [Hit], query: Query, from: Int, stop: Int) {
  require @has_hits(hits, query, from),
    from <= stop <= @titles.size(),
    results.finds_nothing(@titles, query, from, stop)
  require stop == @titles.size() or not @is_in_last(hits, stop)

  claim @are_first_hits(hits, query)
  claim if stop == @titles.size() { hits.size == @matching(query).size }

  @settles_last(hits, query, from, stop)
  results.skips(@titles, query, from, stop)
  results.only_adds(@titles, query, from, @titles.size())
}
