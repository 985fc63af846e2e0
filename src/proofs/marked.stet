// Says how the titles with marks are kept, which of them a query matches, and what it highlights.

part of marked

spec fn are_entries(entries: [Entry], all: Titles, count: Int) -> Bool {
  entries.size == all.texts.size and every i, entry in entries {
    entry.position < count
      and all.has_title(i, entry.first, entry.end)
      and entry.is_loose == reading.is_loose(all.texts[i])
      and every earlier in entries[..i] { earlier.position < entry.position }
  }
}

// Whether each entry is for the title that `bare` has at its position.
pub spec fn Marked.is_within(self, bare: Titles) -> Bool {
  every i, entry in @entries {
    bare.has_title(entry.position, entry.bare_first, entry.bare_end)
      and bare.texts.get(entry.position) == @titles.texts.get(i)
  }
}

pub spec fn Marked.is_for(self, bare: Titles) -> Bool {
  opaque

  claim if result { @kinds.size == bare.texts.size }

  @kinds.size == bare.texts.size and @is_within(bare)
}

// Whether one title was added, with or without an entry.
pub spec fn Marked.extends(self, before: Marked, text: [u8], first: Int, end: Int) -> Bool {
  @kinds.size == before.kinds.size + 1
    and if @entries.size == before.entries.size {
      @entries == before.entries and @titles.texts == before.titles.texts
    } else {
      @entries.last() is some(last)
        and @entries == before.entries + [last]
        and @titles.texts == before.titles.texts + [text]
        and last.position == before.kinds.size
        and last.bare_first == first
        and last.bare_end == end
    }
}

pub proof fn Marked.stays_for(self, later: Marked, bare: Titles, more: Titles, text: [u8]) {
  require @is_for(bare), later.extends(self, text, bare.size(), more.size() - 1)
  require more.texts == bare.texts + [text],
    more.has_title(bare.texts.size, bare.size(), more.size() - 1)
  require bare.units[..bare.size()].is_prefix_of(more.units)

  claim later.is_for(more)

  prove every entry in @entries {
    more.has_title(entry.position, entry.bare_first, entry.bare_end)
  } by {
    bare.keeps_title(more, entry.position, entry.bare_first, entry.bare_end)
  }
}

pub spec fn Marked.has_entry(self, position: Int) -> Bool {
  any entry in @entries { entry.position == position }
}

pub spec fn Marked.has_kinds(self, position: Int, wanted: Kinds) -> Bool {
  0 <= position < @kinds.size
    and every k in 0..32 { not has_bit(wanted, k) or has_bit(@kinds[position], k) }
}

// The units of an entry's title from `at` on.
pub spec fn Marked.rest(self, entry: Entry, at: Int) -> [u16] {
  if 0 <= at <= entry.end <= @titles.units.size { @titles.units[at..entry.end] } else { [] }
}

// Whether a title was read as having the query's marks, and matches with them, by the rules in
// `keystrokes`.
pub spec fn Marked.has_match(self, position: Int, typed: [Int]) -> Bool {
  any entry in @entries {
    entry.position == position
      and marks.are_for(@kinds[entry.position], typed)
      and any at in entry.first..entry.end {
        keystrokes.matches_past_marks(typed, @rest(entry, at), entry.is_loose)
      }
  }
}

pub spec fn Marked.finds(self, entry: Entry, query: Query) -> Bool {
  any at in entry.first..entry.end {
    skipping.reach_of(query, @rest(entry, at), entry.is_loose) > 0
  }
}

pub proof fn Marked.finds_as_typed(self, entry: Entry, query: Query, typed: [Int]) {
  require @entries.has(entry), query.is_for(typed)

  claim @has_match(entry.position, typed)
    == (marks.are_for(@kinds[entry.position], typed) and @finds(entry, query))

  prove every at in entry.first..entry.end {
    (skipping.reach_of(query, @rest(entry, at), entry.is_loose) > 0)
      == keystrokes.matches_past_marks(typed, @rest(entry, at), entry.is_loose)
  } by {
    skipping.matches_as_typed(query, typed, @rest(entry, at), entry.is_loose)
  }
}

pub proof fn Marked.one_key_never_finds_more(self, position: Int, before: [Int], after: [Int]) {
  require keystrokes.is_next(before, after), every typed in before { typed >= 0 }

  claim if @has_match(position, after) { @has_match(position, before) }

  prove every entry in @entries {
    every at in entry.first..entry.end {
      not keystrokes.matches_past_marks(after, @rest(entry, at), entry.is_loose)
        or keystrokes.matches_past_marks(before, @rest(entry, at), entry.is_loose)
    }
  } by {
    keystrokes.one_key_never_finds_more_past_marks(before, after, @rest(entry, at), entry.is_loose)
  }
}

spec fn Marked.size_at(self, entry: Entry, query: Query, at: Int) -> Int {
  skipping.size_of(query, @rest(entry, at), entry.is_loose)
}

// The bytes of its title that the match at `at` covers.
spec fn Marked.span_at(self, entry: Entry, query: Query, at: Int) -> (Int, Int) {
  (@titles.origin(at).0, @titles.origin(at + @size_at(entry, query, at) - 1).1)
}

// Whether a match before `end` covers a byte of an entry's title.
spec fn Marked.is_lit(self, entry: Entry, query: Query, byte: Int, end: Int) -> Bool {
  if end <= entry.first { return false }

  (start, stop) = @span_at(entry, query, end - 1)
  @size_at(entry, query, end - 1) > 0 and start <= byte < stop
    or @is_lit(entry, query, byte, end - 1)
}

pub spec fn Marked.text_of(self, entry: Entry) -> [u8] {
  @titles.texts.get(title_of(@titles.units, entry.first)) else []
}

pub proof fn Marked.has_text(self, entry: Entry, bare: Titles) {
  require @is_for(bare), @entries.has(entry)

  claim bare.has_title(entry.position, entry.bare_first, entry.bare_end)
  claim entry.position < bare.texts.size and @text_of(entry) == bare.texts[entry.position]
  claim entry.is_loose == reading.is_loose(@text_of(entry))
}

// Whether the spans are whole syllables, in order and apart, and cover just what the matches before
// `end` do.
pub spec fn Marked.are_lit(self, spans: [Span], entry: Entry, query: Query, end: Int) -> Bool {
  highlights.are_apart(spans)
    and (every span in spans { reading.is_whole(@text_of(entry), span.start, span.end) })
    and every byte: Int {
      highlights.covers(spans, byte) == @is_lit(entry, query, byte, end)
    }
}

proof fn Marked.comes_to(self, entry: Entry, query: Query, at: Int) {
  require @entries.has(entry), entry.first <= at < entry.end

  spec (start, end) = (@span_at(entry, query, at).0, @span_at(entry, query, at).1)
  claim entry.end < @titles.size()
  claim at == entry.first or @titles.origin(at - 1).0 <= start
  claim @size_at(entry, query, at) == 0 or reading.is_whole(@text_of(entry), start, end)

  @titles.is_between(title_of(@titles.units, entry.first), entry.first, entry.end)

  // Spans start in order, and a match's is whole.
  @titles.run_is_whole(max(at - 1, entry.first), at)
  @titles.run_is_whole(at, at + max(@size_at(entry, query, at) - 1, 0))
}

proof fn Marked.lights(
  self,
  before: [Span],
  span: Span,
  after: [Span],
  entry: Entry,
  query: Query,
  at: Int,
) {
  require entry.first <= at,
    @are_lit(before, entry, query, at),
    highlights.is_added(before, span, after)
  require @size_at(entry, query, at) > 0, (span.start, span.end) == @span_at(entry, query, at)
  require reading.is_whole(@text_of(entry), span.start, span.end)

  claim @are_lit(after, entry, query, at + 1)
}

// A match that starts at a mark that it doesn't need leaves one that starts later.
proof fn Marked.finds_a_tight_match(self, entry: Entry, query: Query, from: Int) {
  require 0 <= from <= entry.end <= @titles.units.size
  decreases entry.end - from

  claim (any at in from..entry.end { @size_at(entry, query, at) > 0 })
    == any at in from..entry.end {
      skipping.reach_of(query, @rest(entry, at), entry.is_loose) > 0
    }

  if from < entry.end {
    prove @rest(entry, from)[1..] == @rest(entry, from + 1)
    @finds_a_tight_match(entry, query, from + 1)
  }
}
