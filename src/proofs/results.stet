// What follows from the terms in `results`, as a search goes from one match to the next.

part of results

// `found` has every title that matches and no other, each of them once.
pub proof fn finds_just_the_matches(all: Titles, query: Query, end: Int, title: Int) {
  require end >= 0
  decreases end

  claim found(all, query, end).has(title) == any at in 0..end {
    is_match(all, query, at) and title_of(all.units, at) == title
  }

  if end > 0 {
    finds_just_the_matches(all, query, end - 1, title)
    finds_in_order(all, query, end - 1)
  }
}

pub proof fn finds_in_order(all: Titles, query: Query, end: Int) {
  require end >= 0
  decreases end

  spec list = found(all, query, end)
  spec limit = title_of(all.units, end) + Int(has_matched(all, query, end))
  claim every i in 1..list.size { list[i - 1] < list[i] }
  claim list.size <= limit and every title in list { 0 <= title < limit }
  claim if has_matched(all, query, end) { list.last() == title_of(all.units, end) }

  if end > 0 { finds_in_order(all, query, end - 1) }
}

pub proof fn starts_inside(all: Titles, query: Query, at: Int) {
  claim every place in at..at + size_at(all, query, at) {
    0 <= place < all.units.size and all.units[place] != separator
  }
}

// A match is within one title, and covers whole syllables of it.
pub proof fn a_match_is_whole(all: Titles, query: Query, at: Int) {
  require is_match(all, query, at)

  spec title = title_of(all.units, at)
  claim 0 <= at
    and at + size_at(all, query, at) <= all.size()
    and title < all.texts.size
    and all.units[at] != separator
  claim title < all.texts.size
    and reading.is_whole(all.texts[title], span_at(all, query, at).0, span_at(all, query, at).1)

  all.run_is_whole(at, at + size_at(all, query, at) - 1)
}

pub proof fn skips(all: Titles, query: Query, from: Int, to: Int) {
  require 0 <= from <= to, finds_nothing(all, query, from, to)
  decreases to - from

  claim found(all, query, to) == found(all, query, from)

  if from < to { skips(all, query, from, to - 1) }
}

pub proof fn only_adds(all: Titles, query: Query, from: Int, to: Int) {
  require from <= to
  decreases to - from

  claim found(all, query, from).is_prefix_of(found(all, query, to))

  if from < to { only_adds(all, query, from, to - 1) }
}

// What the next match adds, if there's none in `from..at`.
pub proof fn takes_match(all: Titles, query: Query, from: Int, at: Int) {
  require 0 <= from <= at, finds_nothing(all, query, from, at), is_match(all, query, at)

  spec (before, title) = (found(all, query, from), title_of(all.units, at))
  claim found(all, query, at + 1) == if before.last() == title { before } else { before + [title] }
  claim every earlier in before { earlier <= title }

  skips(all, query, from, at)
  finds_in_order(all, query, at)
}

pub proof fn lights_no_more(all: Titles, query: Query, title: Int, from: Int, to: Int) {
  require 0 <= from <= to,
    every at in from..to {
      not is_match(all, query, at) or title_of(all.units, at) != title
    }

  decreases to - from

  claim every byte: Int {
    is_lit(all, query, title, byte, to) == is_lit(all, query, title, byte, from)
  }

  if from < to { lights_no_more(all, query, title, from, to - 1) }
}
