// Says how titles are stored, and why each unit's span can be found again.

part of titles

spec fn unusual_before(starts: [u8], at: Int) -> Int {
  claim 0 <= result <= max(at, 0)

  if at <= 0 {
    0
  } else {
    unusual_before(starts, at - 1) + Int(starts.get(at - 1) == unusual)
  }
}

spec fn span_of(units: [u16], starts: [u8], spans: [Span], at: Int) -> (Int, Int) {
  opaque

  if not 0 <= at < min(units.size, starts.size) { return (0, 0) }
  if starts[at] != unusual {
    return (Int(starts[at]), Int(starts[at]) + utf8_size(units[at]))
  }

  span = spans.get(unusual_before(starts, at)) else return (0, 0)
  (span.start, span.end)
}

// Whether a unit came from whole syllables of the text, and starts and ends no earlier than the
// unit before it.
spec fn is_from(
  units: [u16],
  starts: [u8],
  spans: [Span],
  at: Int,
  text: [u8],
  is_first: Bool,
) -> Bool {
  (start, end) = span_of(units, starts, spans, at)
  earlier = span_of(units, starts, spans, at - 1)
  reading.is_whole(text, start, end) and (is_first or earlier.0 <= start and earlier.1 <= end)
}

// Whether the lists hold these titles, up to the end of `starts`.
spec fn is_stored(units: [u16], starts: [u8], spans: [Span], texts: [List<u8>]) -> Bool {
  opaque

  claim if result { texts.size <= starts.size }
  claim if result {
    starts.size <= units.size
      and (starts.size == 0 or units[starts.size - 1] == separator)
      and texts.size == title_of(units, starts.size)
  }

  size = starts.size
  size <= units.size
    and spans.size == unusual_before(starts, size)
    and texts.size == title_of(units, size)
    and (size == 0 or units[size - 1] == separator)
    and every at in 0..size {
      units[at] == separator
        or title_of(units, at) < texts.size
          and is_from(
            units,
            starts,
            spans,
            at,
            texts[title_of(units, at)],
            at == 0 or units[at - 1] == separator,
          )
    }
}

// Whether the units from `first` on are of one title, and have been read as far as `done`.
spec fn is_title(
  units: [u16],
  starts: [u8],
  spans: [Span],
  first: Int,
  text: [u8],
  done: Int,
) -> Bool {
  0 <= first <= starts.size <= units.size
    and spans.size == unusual_before(starts, starts.size)
    and every at in first..starts.size {
      units[at] != separator
        and is_from(units, starts, spans, at, text, at == first)
        and span_of(units, starts, spans, at).1 <= done
    }
}

spec fn are_prefixes(
  units: [u16],
  starts: [u8],
  spans: [Span],
  more_units: [u16],
  more_starts: [u8],
  more_spans: [Span],
) -> Bool {
  units.is_prefix_of(more_units)
    and starts.is_prefix_of(more_starts)
    and spans.is_prefix_of(more_spans)
}

pub proof fn titles_only_grow(units: [u16], from: Int, to: Int) {
  require 0 <= from <= to
  decreases to - from

  claim title_of(units, from) <= title_of(units, to)
  claim (title_of(units, from) == title_of(units, to))
    == every at in from..to { units.get(at) != separator }

  if from < to { titles_only_grow(units, from, to - 1) }
}

// What follows the stored units doesn't matter.
proof fn stays_stored(units: [u16], other: [u16], starts: [u8], spans: [Span], texts: [List<u8>]) {
  require is_stored(units, starts, spans, texts)
  require starts.size <= min(units.size, other.size), units[..starts.size] == other[..starts.size]

  claim is_stored(other, starts, spans, texts)
}

proof fn adds_grapheme(
  units: [u16],
  starts: [u8],
  spans: [Span],
  more_units: [u16],
  more_starts: [u8],
  more_spans: [Span],
  first: Int,
  text: [u8],
  span: Span,
) {
  require units.size == starts.size, more_units.size == more_starts.size
  require is_title(units, starts, spans, first, text, span.start),
    reading.is_whole(text, span.start, span.end)
  require reading.has_grown(units, more_units),
    are_prefixes(units, starts, spans, more_units, more_starts, more_spans)
  require more_spans.size == unusual_before(more_starts, more_starts.size)
  require every at in starts.size..more_starts.size {
    span_of(more_units, more_starts, more_spans, at) == (span.start, span.end)
  }

  claim is_title(more_units, more_starts, more_spans, first, text, span.end)
}

proof fn stores_title(
  units: [u16],
  starts: [u8],
  spans: [Span],
  more_units: [u16],
  more_starts: [u8],
  more_spans: [Span],
  texts: [List<u8>],
  text: [u8],
) {
  require units.size == starts.size,
    more_units.size == more_starts.size,
    is_stored(units, starts, spans, texts)
  require are_prefixes(units, starts, spans, more_units, more_starts, more_spans)
  require is_title(more_units, more_starts, more_spans, starts.size, text, text.size)

  spec (all_units, all_starts, all_texts) =
    (more_units + [separator], more_starts + [u8(0)], texts + [text])
  claim is_stored(all_units, all_starts, more_spans, all_texts)

  prove every at in starts.size..=more_starts.size { title_of(all_units, at) == texts.size }
}

// A run of units with no separator is in one title, and comes from whole syllables of it, in order.
pub proof fn Titles.run_is_whole(self, first: Int, last: Int) {
  require 0 <= first <= last < @units.size, every at in first..=last { @units[at] != separator }
  decreases last - first

  spec title = title_of(@units, first)
  claim last < @size() and title < @texts.size and title_of(@units, last) == title
  claim @origin(first).0 <= @origin(last).0 and @origin(first).1 <= @origin(last).1
  claim reading.is_whole(@texts[title], @origin(first).0, @origin(last).1)

  if first < last { @run_is_whole(first, last - 1) }
}

// A title has just the units between its bounds.
pub proof fn Titles.is_between(self, position: Int, first: Int, end: Int) {
  require @has_title(position, first, end)

  claim position < @texts.size
  claim every at in first..end { @units[at] != separator }
  claim every at in 0..@size() { (title_of(@units, at) == position) == (first <= at <= end) }

  titles_only_grow(@units, first, end)
  titles_only_grow(@units, end, @size())
  prove every at in 0..@size() { (title_of(@units, at) == position) == (first <= at <= end) } by {
    if at < first { titles_only_grow(@units, at, first) }

    // A later unit is past the title's separator.
    if at > end { titles_only_grow(@units, end, at) }
  }
}

// Adding titles doesn't move one that's there.
pub proof fn Titles.keeps_title(self, later: Titles, position: Int, first: Int, end: Int) {
  require @has_title(position, first, end),
    @size() <= later.size(),
    @units[..@size()].is_prefix_of(later.units)

  claim later.has_title(position, first, end)
}

// The last title ends with a separator, and a block of them follows.
pub proof fn Titles.is_padded(self) {
  claim @units.size == @size() + block_size and @texts.size == title_of(@units, @size())
  claim every at in max(@size() - 1, 0)..@units.size { @units[at] == separator }
}

// The tallies.

spec fn Tally.starts_at(self, units: [u16], starts: [u8], at: Int) -> Bool {
  @titles_before == title_of(units, at) and @unusual_before == unusual_before(starts, at)
}

spec fn Tally.is_for(self, units: [u16], starts: [u8], at: Int) -> Bool {
  @starts_at(units, starts, at)
    and every k in 0..block_size { has_bit(@separators, k) == (units.get(at + k) == separator) }
}

spec fn are_tallies(tallies: [Tally], units: [u16], starts: [u8]) -> Bool {
  (tallies.size - 1) * block_size < starts.size <= tallies.size * block_size
    and every number, tally in tallies { tally.is_for(units, starts, number * block_size) }
}

// Whether all the tallies are right, apart from the last one's separators.
spec fn can_resume(tallies: [Tally], units: [u16], starts: [u8]) -> Bool {
  (tallies.size - 1) * block_size < starts.size and every number, tally in tallies {
    if number == tallies.size - 1 {
      tally.starts_at(units, starts, number * block_size)
    } else {
      tally.is_for(units, starts, number * block_size)
    }
  }
}

proof fn keeps_tallies(
  tallies: [Tally],
  units: [u16],
  starts: [u8],
  more_units: [u16],
  more_starts: [u8],
) {
  require are_tallies(tallies, units, starts), starts.is_prefix_of(more_starts)
  require starts.size <= min(units.size, more_units.size),
    units[..starts.size] == more_units[..starts.size]

  claim can_resume(tallies, more_units, more_starts)
}

proof fn counts_separators(units: [u16], at: Int, lanes: u64, count: Int) {
  require 0 <= at, 0 <= count <= 64
  require every k in 0..64 {
    has_bit(lanes, k) == (k < count and units.get(at + k) == separator)
  }

  claim title_of(units, at + count) == title_of(units, at) + lanes.count_ones()

  prove every k in 0..=64 {
    title_of(units, at + min(k, count)) == title_of(units, at) + blocks.rank(lanes, k)
  }

  blocks.rank_counts_ones(lanes)
}

proof fn counts_unusual(starts: [u8], at: Int, lanes: u64, count: Int) {
  require 0 <= at, 0 <= count <= 64
  require every k in 0..64 {
    has_bit(lanes, k) == (k < count and starts.get(at + k) == unusual)
  }

  claim unusual_before(starts, at + count) == unusual_before(starts, at) + lanes.count_ones()

  prove every k in 0..=64 {
    unusual_before(starts, at + min(k, count)) == unusual_before(starts, at) + blocks.rank(lanes, k)
  }

  blocks.rank_counts_ones(lanes)
}

// Titles that have only syllables and printable ASCII.

spec fn is_simple(title: [u8]) -> Bool {
  title.size <= lane_count and every at in 0..title.size {
    ' ' <= title[at] <= '~'
      or starts_syllable(title, at)
      or starts_syllable(title, at - 1)
      or starts_syllable(title, at - 2)
  }
}

// Whether a character that isn't a space starts at `at`.
spec fn is_visible(title: [u8], at: Int) -> Bool {
  starts_syllable(title, at) or '!' <= blocks.byte_at(title, at) <= '~'
}

// Whether one that becomes a unit does.
spec fn is_kept(title: [u8], keeps_marks: Bool, at: Int) -> Bool {
  is_visible(title, at) and (keeps_marks or not marks.is_ascii_mark(blocks.byte_at(title, at)))
}

// Where each of those starts, up to `end`.
spec fn simple_starts(title: [u8], keeps_marks: Bool, end: Int) -> [u8] {
  require end <= title.size

  claim every at in result { at < end and is_visible(title, at) }
  claim every i in 1..result.size { result[i - 1] < result[i] }

  if end <= 0 { return [] }
  simple_starts(title, keeps_marks, end - 1)
    + if end <= lane_count and is_kept(title, keeps_marks, end - 1) { [u8(end - 1)] } else { [] }
}

spec fn simple_unit(title: [u8], at: Int) -> u16 {
  if starts_syllable(title, at) { return u16(utf8.code_at(title, at)) }
  byte = u16(blocks.byte_at(title, at))
  if 'A' <= byte <= 'Z' { byte + 0x20 } else { byte }
}

proof fn reads_unit(title: [u8], at: Int, lead: u8, middle: u8, last: u8) {
  require is_visible(title, at), lead == blocks.byte_at(title, at)
  require middle == blocks.byte_at(title, at + 1), last == blocks.byte_at(title, at + 2)

  claim unit_of(lead, middle, last) == simple_unit(title, at)
}

proof fn compacts_starts(title: [u8], keeps_marks: Bool, lanes: blocks.Row, kept: u64) {
  require title.size <= lane_count
  require every k in 0..lane_count {
    lanes[k] == k and has_bit(kept, k) == is_kept(title, keeps_marks, k)
  }

  claim blocks.compacted(lanes, kept, lane_count) == simple_starts(title, keeps_marks, title.size)

  prove every k in 0..=lane_count {
    blocks.compacted(lanes, kept, k) == simple_starts(title, keeps_marks, min(k, title.size))
  }
}

proof fn adds_simple_title(
  units: [u16],
  starts: [u8],
  more_units: [u16],
  more_starts: [u8],
  spans: [Span],
  title: [u8],
  keeps_marks: Bool,
) {
  require is_utf8(title),
    is_simple(title),
    units.size == starts.size,
    spans.size == unusual_before(starts, starts.size)

  spec kept = simple_starts(title, keeps_marks, title.size)

  require more_starts == starts + kept, more_units == units + kept.map(at => simple_unit(title, at))

  claim is_title(more_units, more_starts, spans, starts.size, title, title.size)

  prove every at in starts.size..=more_starts.size { unusual_before(more_starts, at) == spans.size }
  prove every at in starts.size..more_starts.size {
    (start, end) = span_of(more_units, more_starts, spans, at)
    start == more_starts[at] and reading.is_whole(title, start, end) and more_units[at] != separator
  }
}
