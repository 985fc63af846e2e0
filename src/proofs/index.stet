// Why the segments' hits, one after another, are the whole index's.

part of index

spec fn Segment.end(self) -> Int { @first_title + @titles.texts.size }

spec fn Segment.is_part_of(self, texts: [List<u8>]) -> Bool {
  @end() <= texts.size and every i, text in @titles.texts { text == texts[@first_title + i] }
}

// The number of titles in the first `count` segments.
spec fn titles_in(segments: [Segment], count: Int) -> Int {
  if 0 < count <= segments.size { segments[count - 1].end() } else { 0 }
}

spec fn are_segments(segments: [Segment], texts: [List<u8>]) -> Bool {
  texts.size == titles_in(segments, segments.size) and every number, segment in segments {
    segment.first_title == titles_in(segments, number) and segment.is_part_of(texts)
  }
}

// The titles that match in the first `count` segments.
spec fn Index.matching(self, query: Query, count: Int) -> [Int] {
  require count <= @segments.size

  if count <= 0 {
    []
  } else {
    @matching(query, count - 1) + @segments[count - 1].matching(query)
  }
}

spec fn Index.are_first_hits(self, hits: [Hit], query: Query, count: Int) -> Bool {
  require count <= @segments.size

  titles = @matching(query, count)
  hits.size <= titles.size
    and every i, hit in hits { hit.title == titles[i] and @is_hit(hit, query) }
}

proof fn Index.only_adds(self, query: Query, from: Int, to: Int) {
  require from <= to <= @segments.size
  decreases to - from

  claim @matching(query, from).is_prefix_of(@matching(query, to))

  if from < to { @only_adds(query, from, to - 1) }
}

proof fn Index.keeps_first_hits(self, hits: [Hit], query: Query, from: Int, to: Int) {
  require from <= to <= @segments.size, @are_first_hits(hits, query, from)

  claim @are_first_hits(hits, query, to)
    and @matching(query, from).size <= @matching(query, to).size
}

proof fn Index.matches_in_order(self, query: Query, count: Int) {
  require 0 <= count <= @segments.size
  decreases count

  spec list = @matching(query, count)
  claim every i in 1..list.size { list[i - 1] < list[i] }
  claim list.size <= titles_in(@segments, count) <= @count
    and every title in list { 0 <= title < titles_in(@segments, count) }

  if count > 0 {
    segment = @segments[count - 1]
    @matches_in_order(query, count - 1)
    results.finds_in_order(segment.titles, query, segment.titles.size())
  }
}

proof fn Segment.finds_as_typed(self, query: Query, typed: [Int], title: Int) {
  require query.is_for(typed)

  claim @matching(query).has(title) == @has_bare_match(title, typed)

  units = @titles.units
  results.finds_just_the_matches(@titles, query, @titles.size(), title - @first_title)
  prove every at in 0..@titles.size() {
    results.is_match(@titles, query, at) == results.matches(@titles, typed, at)
  } by {
    pattern.matches_as_typed(query, typed, units, at)
  }
}

proof fn Index.finds_as_typed(self, query: Query, typed: [Int], title: Int, count: Int) {
  require query.is_for(typed), not keystrokes.has_mark(typed), 0 <= count <= @segments.size
  decreases count

  claim @matching(query, count).has(title)
    == any number in 0..count { @segments[number].has_match(title, typed) }

  if count > 0 {
    @finds_as_typed(query, typed, title, count - 1)
    @segments[count - 1].finds_as_typed(query, typed, title)
  }
}

proof fn Index.answers(self, hits: [Hit], query: Query, typed: [Int], limit: Size?) {
  spec list = @matching(query, @segments.size)

  require query.is_for(typed),
    not keystrokes.has_mark(typed),
    @are_first_hits(hits, query, @segments.size),
    hits.size == up_to(list.size, limit)

  claim @are_the_matches(hits, typed, limit)
  claim every hit in hits {
    0 <= hit.title < @texts.size and are_highlights(hit.spans, @texts[hit.title])
  }

  @matches_in_order(query, @segments.size)
  prove every hit in hits { @has_match(hit.title, typed) } by {
    @finds_as_typed(query, typed, hit.title, @segments.size)
  }

  prove every title in 0..@count {
    not @has_match(title, typed)
      or (any hit in hits { hit.title == title })
      or hits.size == limit and every hit in hits { hit.title < title }
  } by {
    @finds_as_typed(query, typed, title, @segments.size)
    if list.find(title) is some(i) {
      if i >= hits.size { earlier_are_less(list, i) }
    }
  }
}

proof fn earlier_are_less(list: [Int], at: Int) {
  require 0 <= at < list.size, every i in 1..list.size { list[i - 1] < list[i] }
  decreases at

  claim every i in 0..at { list[i] < list[at] }

  if at > 0 { earlier_are_less(list, at - 1) }
}

// A title that matches after a key matched before it too.
pub proof fn Index.one_key_never_finds_more(self, title: Int, before: [Int], after: [Int]) {
  require keystrokes.is_next(before, after), every typed in before { typed >= 0 }

  claim if @has_match(title, after) { @has_match(title, before) }

  prove every segment in @segments {
    not segment.has_match(title, after) or segment.has_match(title, before)
  } by {
    segment.one_key_never_finds_more(title, before, after)
  }
}

proof fn Segment.one_key_never_finds_more(self, title: Int, before: [Int], after: [Int]) {
  require keystrokes.is_next(before, after), every typed in before { typed >= 0 }

  claim if @has_match(title, after) { @has_match(title, before) }

  (fewer, more) = (keystrokes.without_marks(before), keystrokes.without_marks(after))
  keystrokes.one_key_keeps_marks(before, after)
  prove keystrokes.has_mark(before) or fewer == before
  prove keystrokes.has_mark(after) or more == after
  @marked.one_key_never_finds_more(title - @first_title, before, after)
  if keystrokes.is_next(fewer, more) { @one_letter_never_finds_more(title, fewer, more) }
}

proof fn Segment.one_letter_never_finds_more(self, title: Int, before: [Int], after: [Int]) {
  require keystrokes.is_next(before, after), every typed in before { typed >= 0 }

  claim if @has_bare_match(title, after) { @has_bare_match(title, before) }

  prove every at in 0..@titles.size() {
    not results.matches(@titles, after, at) or results.matches(@titles, before, at)
  } by {
    keystrokes.one_key_never_finds_more(before, after, @titles.units, at)
    keystrokes.one_key_never_finds_more_by_keys(before, after, @titles.units, at)
  }
}
