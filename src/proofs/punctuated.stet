// Why the titles that a query's letters find, compared with all of it, give its hits.

part of index

spec fn suits_letters(plan: Plan?, letters: Query?) -> Bool {
  letters is not some(query) or suits(plan, query)
}

// Whether a query has marks, and these are its letters.
spec fn is_split(query: Query, letters: Query?) -> Bool {
  opaque

  query.is_for(query.typed())
    and keystrokes.has_mark(query.typed())
    and pattern.is_parsed(letters, keystrokes.without_marks(query.typed()))
}

// Whether the letters find a title. If there are none, they find them all.
spec fn Segment.is_found(self, position: Int, letters: Query?) -> Bool {
  letters is not some(query) or any at in 0..@titles.size() {
    results.is_match(@titles, query, at) and title_of(@titles.units, at) == position
  }
}

spec fn Segment.has_marks(self, position: Int, kinds: Kinds) -> Bool {
  @marked.has_kinds(position, kinds) and @marked.has_entry(position)
}

// Whether `each_marked` has no title to visit in `from..to`.
spec fn Segment.has_none(self, kinds: Kinds, letters: Query?, from: Int, to: Int) -> Bool {
  opaque

  claim if from == to and 0 <= from <= @titles.texts.size { result }

  0 <= from <= to <= @titles.texts.size and every position in from..to {
    not (@has_marks(position, kinds) and @is_found(position, letters))
  }
}

// Whether no match before `end` is in a title that's still to be visited.
spec fn Segment.has_passed(self, kinds: Kinds, query: Query, from: Int, end: Int) -> Bool {
  0 <= from <= @titles.texts.size and every at in 0..end {
    position = title_of(@titles.units, at)
    position < from or not results.is_match(@titles, query, at) or not @has_marks(position, kinds)
  }
}

proof fn Segment.comes_to_title(self, kinds: Kinds, query: Query, from: Int, done: Int, at: Int) {
  require @has_passed(kinds, query, from, done), 0 <= done <= at
  require results.finds_nothing(@titles, query, done, at), results.is_match(@titles, query, at)

  spec position = title_of(@titles.units, at)
  claim at < @titles.size() and position < @titles.texts.size and @is_found(position, query)
  claim position < from or @has_none(kinds, query, from, position)
  claim if position < from or not @has_marks(position, kinds) {
    @has_passed(kinds, query, from, at + 1)
  } else {
    @has_passed(kinds, query, position + 1, at + 1)
  }

  results.a_match_is_whole(@titles, query, at)
}

proof fn Segment.has_no_more(self, kinds: Kinds, query: Query, from: Int, done: Int) {
  require @has_passed(kinds, query, from, done),
    results.finds_nothing(@titles, query, done, @titles.size())

  claim @has_none(kinds, query, from, @titles.texts.size)
}

// Whether none of the first `count` entries is still to be visited.
spec fn Segment.has_skipped(self, kinds: Kinds, letters: Query?, from: Int, count: Int) -> Bool {
  0 <= from <= @titles.texts.size and every i, entry in @marked.entries {
    if i >= count {
      entry.position >= from
    } else {
      entry.position < from
        or not (@marked.has_kinds(entry.position, kinds) and @is_found(entry.position, letters))
    }
  }
}

proof fn Segment.comes_to_entry(self, kinds: Kinds, letters: Query?, from: Int, count: Int) {
  require 0 <= count <= @marked.entries.size, @has_skipped(kinds, letters, from, count)

  claim if @marked.entries.get(count) is some(entry) {
    entry.position < @titles.texts.size
      and @has_none(kinds, letters, from, entry.position)
      and @has_skipped(kinds, letters, entry.position + 1, count + 1)
  } else {
    @has_none(kinds, letters, from, @titles.texts.size)
  }
}

proof fn Segment.looks_in_title(self, entry: Entry, query: Query) {
  require @marked.entries.has(entry)

  claim entry.bare_end < @titles.size()
  claim @is_found(entry.position, query) == any at in entry.bare_first..entry.bare_end {
    query.size_at(@titles.units, at) > 0
      or entry.is_loose and keystrokes.size_by_keys(query.keys, @titles.units, at) > 0
  }

  @titles.is_between(entry.position, entry.bare_first, entry.bare_end)
  results.starts_inside(@titles, query, entry.bare_end)
}

spec fn Index.is_highlighted(self, hit: Hit) -> Bool {
  0 <= hit.title < @texts.size and are_highlights(hit.spans, @texts[hit.title])
}

// Whether these are the hits among the titles before `end`, up to the limit.
spec fn Index.has_marked_hits(self, hits: [Hit], query: Query, limit: Size?, end: Int) -> Bool {
  opaque

  claim if hits.size == 0 and end == 0 { result }

  (every i in 1..hits.size { hits[i - 1].title < hits[i].title })
    and hits.size == up_to(hits.size, limit)
    and (every hit in hits {
      hit.title < end
        and @has_match(hit.title, query.typed())
        and @is_marked_hit(hit, query)
        and @is_highlighted(hit)
    })
    and every title in 0..end {
      not @has_match(title, query.typed())
        or (any hit in hits { hit.title == title })
        or hits.size == limit and every hit in hits { hit.title < title }
    }
}

proof fn Index.are_in_order(self, from: Int, to: Int) {
  require 0 <= from <= to <= @segments.size
  decreases to - from

  claim titles_in(@segments, from) <= titles_in(@segments, to)

  if from < to { @are_in_order(from, to - 1) }
}

// Only its own segment can match a title, and only if `each_marked` visits it.
proof fn Index.matches_in_segment(
  self,
  number: Int,
  query: Query,
  letters: Query?,
  kinds: Kinds,
  position: Int,
) {
  require 0 <= number < @segments.size, is_split(query, letters), query.has_kinds(kinds)

  spec segment = @segments[number]

  require 0 <= position < segment.titles.texts.size

  spec (title, typed) = (segment.first_title + position, query.typed())
  claim @has_match(title, typed)
    == (segment.is_found(position, letters)
      and marked_results.has_match(segment.marked, position, typed))
  claim segment.marked.has_kinds(position, kinds)
    == marks.are_for(segment.marked.kinds[position], typed)

  prove every k, other in @segments {
    k == number or not marked_results.has_match(other.marked, title - other.first_title, typed)
  } by {
    if k < number { @are_in_order(k + 1, number) }
    if k > number { @are_in_order(number + 1, k) }
  }

  if letters is some(rest) {
    segment.finds_as_typed(rest, keystrokes.without_marks(typed), title)
    results.finds_just_the_matches(segment.titles, rest, segment.titles.size(), position)
  }
}

proof fn Index.passes_titles(
  self,
  hits: [Hit],
  number: Int,
  query: Query,
  letters: Query?,
  kinds: Kinds,
  limit: Size?,
  from: Int,
  to: Int,
) {
  require 0 <= number < @segments.size, is_split(query, letters), query.has_kinds(kinds)

  spec segment = @segments[number]

  require @has_marked_hits(hits, query, limit, segment.first_title + from),
    segment.has_none(kinds, letters, from, to)

  claim @has_marked_hits(hits, query, limit, segment.first_title + to)

  prove every title in segment.first_title + from..segment.first_title + to {
    not @has_match(title, query.typed())
  } by {
    @matches_in_segment(number, query, letters, kinds, title - segment.first_title)
  }
}

proof fn Index.takes_title(
  self,
  before: [Hit],
  spans: [Span],
  after: [Hit],
  number: Int,
  query: Query,
  letters: Query?,
  kinds: Kinds,
  limit: Size?,
  entry: Entry,
) {
  require 0 <= number < @segments.size, is_split(query, letters), query.has_kinds(kinds)

  spec segment = @segments[number]
  spec title = segment.first_title + entry.position

  require @has_marked_hits(before, query, limit, title), before.size != limit
  require segment.marked.entries.has(entry),
    segment.marked.has_kinds(entry.position, kinds),
    segment.is_found(entry.position, letters)
  require (spans.size > 0) == segment.marked.finds(entry, query),
    spans.size == 0 or marked_results.are_lit(segment.marked, spans, entry, query, entry.end)
  require if spans.size == 0 {
    after == before
  } else {
    after.last() is some(hit)
      and after == before + [hit]
      and hit.title == title
      and hit.spans == spans
  }

  claim @has_marked_hits(after, query, limit, title + 1)

  @matches_in_segment(number, query, letters, kinds, entry.position)
  segment.marked.finds_as_typed(entry, query, query.typed())
  if spans.size > 0 {
    prove @is_marked_hit(after[before.size], query)
    prove @is_highlighted(after[before.size])
  }
}
