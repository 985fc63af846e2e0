// Says how the titles with marks are kept, and why a search finds and highlights in them just what
// `marked_results` asks for.

part of marked

spec fn are_entries(entries: [Entry], all: Titles, count: Int) -> Bool {
  entries.size == all.texts.size and every i, entry in entries {
    entry.position < count
      and all.has_title(i, entry.first, entry.end)
      and entry.is_loose == reading.is_loose(all.texts[i])
      and every earlier in entries[..i] { earlier.position < entry.position }
  }
}

// Whether each entry is for the title that `bare` has at its position.
pub spec fn Marked.is_within(self, bare: Titles) -> Bool {
  every i, entry in @entries {
    bare.has_title(entry.position, entry.bare_first, entry.bare_end)
      and bare.texts.get(entry.position) == @titles.texts.get(i)
  }
}

pub spec fn Marked.is_for(self, bare: Titles) -> Bool {
  opaque

  claim if result { @kinds.size == bare.texts.size }

  @kinds.size == bare.texts.size and @is_within(bare)
}

proof fn Marked.is_ruled_out(self, entry: Entry, query: Query) {
  require @entries.has(entry)

  spec units = @units_of(entry)

  require skipping.is_longer(query, units.size)
    or not entry.is_loose and not sieve.has_match(query, units, u64.max_value())

  claim not @finds(entry, query)

  prove every at in entry.first..entry.end {
    reach_of(query, rest(self, entry, at), entry.is_loose) == 0
  } by {
    prove rest(self, entry, at) == units[at - entry.first..]
    if skipping.is_longer(query, units.size) {
      skipping.has_no_room(query, rest(self, entry, at), entry.is_loose)
    } else {
      skipping.is_by_a_reading(query, rest(self, entry, at), false)
    }
  }
}

// Whether one title was added, with or without an entry.
pub spec fn Marked.extends(self, before: Marked, text: [u8], first: Int, end: Int) -> Bool {
  @kinds.size == before.kinds.size + 1
    and if @entries.size == before.entries.size {
      @entries == before.entries and @titles.texts == before.titles.texts
    } else {
      @entries.last() is some(last)
        and @entries == before.entries + [last]
        and @titles.texts == before.titles.texts + [text]
        and last.position == before.kinds.size
        and last.bare_first == first
        and last.bare_end == end
    }
}

pub proof fn Marked.stays_for(self, later: Marked, bare: Titles, more: Titles, text: [u8]) {
  require @is_for(bare), later.extends(self, text, bare.size(), more.size() - 1)
  require more.texts == bare.texts + [text],
    more.has_title(bare.texts.size, bare.size(), more.size() - 1)
  require bare.units[..bare.size()].is_prefix_of(more.units)

  claim later.is_for(more)

  prove every entry in @entries {
    more.has_title(entry.position, entry.bare_first, entry.bare_end)
  } by {
    bare.keeps_title(more, entry.position, entry.bare_first, entry.bare_end)
  }
}

pub spec fn Marked.has_entry(self, position: Int) -> Bool {
  any entry in @entries { entry.position == position }
}

pub spec fn Marked.has_kinds(self, position: Int, wanted: Kinds) -> Bool {
  0 <= position < @kinds.size
    and every k in 0..32 { not has_bit(wanted, k) or has_bit(@kinds[position], k) }
}

pub spec fn Marked.finds(self, entry: Entry, query: Query) -> Bool {
  any at in entry.first..entry.end { reach_of(query, rest(self, entry, at), entry.is_loose) > 0 }
}

pub proof fn Marked.finds_as_typed(self, entry: Entry, query: Query, typed: [Int]) {
  require @entries.has(entry), query.is_for(typed)

  claim has_match(self, entry.position, typed)
    == (marks.are_for(@kinds[entry.position], typed) and @finds(entry, query))

  prove every at in entry.first..entry.end {
    (reach_of(query, rest(self, entry, at), entry.is_loose) > 0)
      == keystrokes.matches_past_marks(typed, rest(self, entry, at), entry.is_loose)
  } by {
    skipping.matches_as_typed(query, typed, rest(self, entry, at), entry.is_loose)
  }
}

pub proof fn Marked.one_key_never_finds_more(self, position: Int, before: [Int], after: [Int]) {
  require keystrokes.is_next(before, after), every typed in before { typed >= 0 }

  claim if has_match(self, position, after) { has_match(self, position, before) }

  prove every entry in @entries {
    every at in entry.first..entry.end {
      not keystrokes.matches_past_marks(after, rest(self, entry, at), entry.is_loose)
        or keystrokes.matches_past_marks(before, rest(self, entry, at), entry.is_loose)
    }
  } by {
    keystrokes.one_key_never_finds_more_past_marks(
      before,
      after,
      rest(self, entry, at),
      entry.is_loose,
    )
  }
}

// An entry's title, with its marks.
spec fn Marked.units_of(self, entry: Entry) -> [u16] { rest(self, entry, entry.first) }

proof fn Marked.has_units(self, entry: Entry, query: Query) {
  require @entries.has(entry)

  spec units = @units_of(entry)
  claim entry.first <= entry.end < @titles.size() and units == @titles.units[entry.first..entry.end]
  claim every at in entry.first..entry.end {
    size_at(self, entry, query, at)
      == skipping.size_at(query, units, entry.is_loose, at - entry.first)
  }
}

// Spans start and end in order, and a run of units comes from whole syllables.
proof fn Marked.is_in_order(self, entry: Entry, first: Int, last: Int) {
  require @entries.has(entry), entry.first <= first <= last < entry.end

  spec (early, late) = (@titles.origin(first), @titles.origin(last))
  claim early.0 <= late.0 and early.1 <= late.1
  claim reading.is_whole(text_of(self, entry), early.0, late.1)

  @titles.is_between(title_of(@titles.units, entry.first), entry.first, entry.end)
  @titles.run_is_whole(first, last)
}

spec fn Marked.covers(self, entry: Entry, query: Query, at: Int, byte: Int) -> Bool {
  (start, stop) = span_at(self, entry, query, at)
  size_at(self, entry, query, at) > 0 and start <= byte < stop
}

proof fn Marked.lights_between(self, entry: Entry, query: Query, byte: Int, from: Int, to: Int) {
  require entry.first <= from <= to
  decreases to - from

  claim is_lit(self, entry, query, byte, to)
    == (is_lit(self, entry, query, byte, from)
      or any at in from..to { @covers(entry, query, at, byte) })

  if from < to { @lights_between(entry, query, byte, from, to - 1) }
}

// Whether the matches that start in `from..=last` are just those of one stretch.
spec fn Marked.is_next(
  self,
  entry: Entry,
  query: Query,
  from: Int,
  first: Int,
  last: Int,
  end: Int,
) -> Bool {
  entry.first <= from <= first <= last < end <= entry.end
    and (every at in from..first { size_at(self, entry, query, at) == 0 })
    and last < first + size_at(self, entry, query, first)
    and end == last + size_at(self, entry, query, last)
    and every at in first..=last { at + size_at(self, entry, query, at) <= end }
}

// The first and the last match of a stretch cover all of it, and no other reaches outside it.
proof fn Marked.lights_byte(
  self,
  entry: Entry,
  query: Query,
  byte: Int,
  from: Int,
  first: Int,
  last: Int,
  end: Int,
) {
  require @entries.has(entry), @is_next(entry, query, from, first, last, end)

  spec is_inside = @titles.origin(first).0 <= byte < @titles.origin(end - 1).1
  claim is_lit(self, entry, query, byte, last + 1)
    == (is_lit(self, entry, query, byte, from) or is_inside)

  @lights_between(entry, query, byte, from, last + 1)
  @is_in_order(entry, last, first + size_at(self, entry, query, first) - 1)
  prove every at in from..=last { is_inside or not @covers(entry, query, at, byte) } by {
    if size_at(self, entry, query, at) > 0 {
      @is_in_order(entry, first, at)
      @is_in_order(entry, at + size_at(self, entry, query, at) - 1, end - 1)
    }
  }
}

// Whether these are the highlights of the matches that start before `end`.
spec fn Marked.has_spans(self, spans: [Span], entry: Entry, query: Query, end: Int) -> Bool {
  entry.first <= end <= entry.end
    and are_lit(self, spans, entry, query, end)
    and (spans.size > 0) == (any at in entry.first..end { size_at(self, entry, query, at) > 0 })
    and (spans.size == 0 or spans[spans.size - 1].start <= @titles.origin(end - 1).0)
}

proof fn Marked.comes_to(
  self,
  spans: [Span],
  entry: Entry,
  query: Query,
  from: Int,
  first: Int,
  last: Int,
  end: Int,
) {
  require @entries.has(entry),
    @has_spans(spans, entry, query, from),
    @is_next(entry, query, from, first, last, end)

  claim reading.is_whole(text_of(self, entry), @titles.origin(first).0, @titles.origin(end - 1).1)
  claim spans.size == 0 or spans[spans.size - 1].start <= @titles.origin(first).0

  @is_in_order(entry, first, end - 1)
  if spans.size > 0 { @is_in_order(entry, from - 1, first) }
}

proof fn Marked.lights(
  self,
  before: [Span],
  span: Span,
  after: [Span],
  entry: Entry,
  query: Query,
  from: Int,
  first: Int,
  last: Int,
  end: Int,
) {
  require @entries.has(entry),
    @has_spans(before, entry, query, from),
    @is_next(entry, query, from, first, last, end)
  require span.start == @titles.origin(first).0,
    span.end == @titles.origin(end - 1).1,
    highlights.is_added(before, span, after)

  claim @has_spans(after, entry, query, last + 1)

  @is_in_order(entry, first, end - 1)
  @is_in_order(entry, first, last)
  prove every byte: Int {
    highlights.covers(after, byte) == is_lit(self, entry, query, byte, last + 1)
  } by {
    @lights_byte(entry, query, byte, from, first, last, end)
  }
}

proof fn Marked.finishes(self, spans: [Span], entry: Entry, query: Query, from: Int) {
  require @entries.has(entry), @has_spans(spans, entry, query, from)
  require every at in from..entry.end { size_at(self, entry, query, at) == 0 }

  claim (spans.size > 0) == @finds(entry, query) and are_lit(self, spans, entry, query, entry.end)

  @finds_a_tight_match(entry, query, entry.first)
  prove every byte: Int {
    highlights.covers(spans, byte) == is_lit(self, entry, query, byte, entry.end)
  } by {
    @lights_between(entry, query, byte, from, entry.end)
  }
}

// A match that starts at a mark that it doesn't need leaves one that starts later.
proof fn Marked.finds_a_tight_match(self, entry: Entry, query: Query, from: Int) {
  require 0 <= from <= entry.end <= @titles.units.size
  decreases entry.end - from

  claim (any at in from..entry.end { size_at(self, entry, query, at) > 0 })
    == any at in from..entry.end { reach_of(query, rest(self, entry, at), entry.is_loose) > 0 }

  if from < entry.end {
    prove rest(self, entry, from)[1..] == rest(self, entry, from + 1)
    @finds_a_tight_match(entry, query, from + 1)
  }
}

// The tallies.

// The number of entries before a title's, as the tallies give it.
spec fn number_of(tallies: [Tally], position: Int) -> Int {
  if not 0 <= position < tallies.size * block_size { return -1 }

  tally = tallies[position / block_size]
  tally.entries_before + blocks.rank(tally.lanes, position % block_size)
}

// Whether a block's tally has counted the entries, if it has just that many titles so far.
spec fn Tally.ends_at(self, titles: Int, entries: Int) -> Bool {
  @entries_before + blocks.rank(@lanes, titles) == entries
    and every k in 0..block_size { k < titles or not has_bit(@lanes, k) }
}

spec fn are_tallies(tallies: [Tally], entries: [Entry], count: Int) -> Bool {
  opaque

  claim if result {
    (tallies.size - 1) * block_size < count <= tallies.size * block_size
  }

  claim if tallies.size == 0 and entries.size == 0 and count == 0 { result }

  0 <= count
    and (tallies.size - 1) * block_size < count <= tallies.size * block_size
    and (every i, entry in entries {
      entry.position < count and number_of(tallies, entry.position) == i
    })
    and (count % block_size == 0
      or tallies[tallies.size - 1].ends_at(count % block_size, entries.size))
}

proof fn has_same_rank(lanes: u64, other: u64, count: Int) {
  require count <= 64, every k in 0..count { has_bit(lanes, k) == has_bit(other, k) }
  decreases count

  claim blocks.rank(lanes, count) == blocks.rank(other, count)

  if count > 0 { has_same_rank(lanes, other, count - 1) }
}

proof fn counts_earlier(lanes: u64, earlier: u64, lane: Int) {
  require 0 <= lane < 64,
    every k in 0..64 { has_bit(earlier, k) == (k < lane and has_bit(lanes, k)) }

  claim earlier.count_ones() == blocks.rank(lanes, lane)

  prove every k in 0..=64 { blocks.rank(earlier, k) == blocks.rank(lanes, min(k, lane)) }

  blocks.rank_counts_ones(earlier)
}

// Whether the tallies have taken one more title, which may have an entry.
spec fn has_counted(
  before: [Tally],
  after: [Tally],
  position: Int,
  entry_count: Int,
  has_entry: Bool,
) -> Bool {
  (block, lane) = (position / block_size, position % block_size)
  0 <= position
    and after.size == block + 1
    and before.size == block + Int(lane != 0)
    and (every i in 0..block { after[i] == before[i] })
    and after[block].entries_before
      == (if lane == 0 { entry_count } else { before[block].entries_before })
    and every k in 0..block_size {
      has_bit(after[block].lanes, k)
        == (k == lane and has_entry or lane != 0 and has_bit(before[block].lanes, k))
    }
}

proof fn counts_title(
  before: [Tally],
  after: [Tally],
  entries: [Entry],
  more: [Entry],
  position: Int,
) {
  require are_tallies(before, entries, position),
    has_counted(before, after, position, entries.size, more.size > entries.size)
  require more == entries
    or more.last() is some(last) and more == entries + [last] and last.position == position

  claim are_tallies(after, more, position + 1)

  (block, lane) = (position / block_size, position % block_size)
  if lane != 0 { has_same_rank(before[block].lanes, after[block].lanes, lane) }
}
