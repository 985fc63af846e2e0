// Holds a run of titles as the characters that a search compares, and says where each came from.

import bitset { BitSet }
import masks
import unicode
import ./blocks { lane_count }
import ./loose { Listing }
import ./marks
import ./proofs/split_bytes { starts_syllable }
import ./proofs/utf8
import ./reading { Span }
import ./syllable

part proofs/titles

pub const block_size = 64

// No query has a space, so no match can run from one title into the next.
pub const separator: u16 = 0x20

// Stands for the start of a unit whose span is kept in `unusual_spans`.
const unusual: u8 = 255

pub type Titles {
  // Whether a mark is a unit like any other, or is left out as a space is.
  pub readonly keeps_marks: Bool,
  // The characters of every title as UTF-16, with a separator after each title. A block of
  // separators follows, so that a search can always read a whole block.
  pub readonly units: List<u16>,
  // Where each unit starts in its title. Its span is as long as the unit is in UTF-8.
  starts: List<u8> = [],
  // The spans that can't be told that way, such as those of a syllable that's in parts.
  unusual_spans: List<Span> = [],
  // One for each block of units.
  tallies: List<Tally> = [],
  // The places that come right after a space.
  pub readonly after_spaces: BitSet = BitSet(),
  // The places in titles that have a loose letter.
  pub readonly loose: Listing = Listing(),
  // The titles as they were given, which only proofs can read.
  pub readonly texts: ProofOnly<List<List<u8>>> = proof_only([]),
} where units.size == starts.size + block_size, starts.size <= tallies.size * block_size
  claim is_stored(@units, @starts, @unusual_spans, @texts)
  claim every at in @starts.size..@units.size { @units[at] == separator }
  claim are_tallies(@tallies, @units, @starts)
  claim @loose.is_for(@units, @texts, @starts.size)

type Tally { separators: u64, titles_before: Size, unusual_before: Size }

pub fn Titles.new(keeps_marks: Bool) -> Titles {
  claim result.texts.size == 0

  Titles { keeps_marks, units: List.filled(block_size, separator) }
}

// The number of units, not counting the block that follows them.
pub inline fn Titles.size(self) -> Size { @starts.size }

pub simd fn Titles.extend(edit self, more: [Text]) {
  claim @texts == old @texts + more.map(title => title.bytes)

  // A title has no more units than bytes.
  var most: Size = block_size
  for title in more {
    most = Size.of(most + title.size + 1) else panic("the titles fit in memory")
  }

  @units.reserve(most)
  @starts.reserve(most)

  @units.truncate(@starts.size)
  proof stays_stored(old @units, @units, @starts, @unusual_spans, @texts)
  proof @loose.stays_for(old @units, @units, @texts, @starts.size)
  for _number, title in more {
    invariant @loose.is_for(@units, @texts, @starts.size)
    invariant @texts == old @texts + more[.._number].map(each => each.bytes)

    append(
      title,
      @keeps_marks,
      edit @units,
      edit @starts,
      edit @unusual_spans,
      edit @after_spaces,
      edit @loose,
      edit @texts,
    )
  }

  spec stored = @units
  @units.grow_by(block_size, separator)
  proof @loose.stays_for(stored, @units, @texts, @starts.size)
  update_tallies(edit @tallies, @units, @starts)
}

pub simd fn Titles.add(edit self, title: Str) {
  claim @texts == old @texts + [title.bytes] and @size() > (old self).size()
  claim @has_title(old @texts.size, (old self).size(), @size() - 1)
  claim (old @units)[..(old self).size()].is_prefix_of(@units)

  @units.truncate(@starts.size)
  proof stays_stored(old @units, @units, @starts, @unusual_spans, @texts)
  proof @loose.stays_for(old @units, @units, @texts, @starts.size)
  append(
    title,
    @keeps_marks,
    edit @units,
    edit @starts,
    edit @unusual_spans,
    edit @after_spaces,
    edit @loose,
    edit @texts,
  )
  @units.grow_by(block_size, separator)
  proof keeps_tallies(@tallies, old @units, old @starts, @units, @starts)
  update_tallies(edit @tallies, @units, @starts)
}

// Counts the last block again, and those that have been added after it.
inline fn update_tallies(edit tallies: List<Tally>, units: [u16], starts: [u8]) {
  require units.size == starts.size + block_size
  proved require can_resume(tallies, units, starts)

  claim starts.size <= tallies.size * block_size
  claim are_tallies(tallies, units, starts)

  var tally = tallies.pop() else Tally { separators: 0, titles_before: 0, unusual_before: 0 }
  while tallies.size * block_size < starts.size {
    invariant every number, each in tallies { each.is_for(units, starts, number * block_size) }
    invariant tally.starts_at(units, starts, tallies.size * block_size)
    decreases starts.size + block_size - tallies.size * block_size

    at = tallies.size * block_size
    block = units[at..at + block_size]
    row = blocks.load(starts[at..min(at + block_size, starts.size)])
    tally.separators = masks.bitmask_x64(k => block[k] == separator)
    unusual_lanes = masks.bitmask_x64(k => row[k] == unusual)
    proof counts_separators(units, at, tally.separators, block_size)
    proof counts_unusual(starts, at, unusual_lanes, block_size)
    tallies.push(tally)
    tally.titles_before += tally.separators.count_ones()
    tally.unusual_before += unusual_lanes.count_ones()
  }
}

// Starts to load what `title_at` and `span_at` will need.
pub inline fn Titles.prefetch_span(self, at: Size) {
  @starts.prefetch(at)
  @tallies.prefetch(at / block_size)
}

// Returns the position of the title that a unit is in.
pub inline fn Titles.title_at(self, at: Size) -> Int {
  require at < @size()

  claim result == title_of(@units, at)

  tally = @tallies[at / block_size]
  earlier = tally.separators & ((u64(1) << (at % block_size)) - 1)
  proof counts_separators(@units, at - at % block_size, earlier, at % block_size)
  tally.titles_before + earlier.count_ones()
}

// Returns the place of the first unit of the title that `at` is in, and that of its separator.
pub inline fn Titles.bounds_at(self, at: Size) -> (Size, Size) {
  require at < @size()

  claim result.0 <= at <= result.1 < @size()
  claim @units[result.1] == separator and every place in at..result.1 { @units[place] != separator }

  (block, lane) = (at - at % block_size, at % block_size)
  separators = @tallies[at / block_size].separators
  (earlier, later) = (separators & ((u64(1) << lane) - 1), separators >> lane)

  // Most titles start and end in the same block.
  first = if earlier != 0 {
    block + earlier.bit_width()
  } else {
    (@units[..block].find_last_where(unit => unit == separator) else -1) + 1
  }

  left = if later != 0 {
    masks.first_set_bit(later)
  } else {
    @units[at..@size()].find(separator) else panic("a separator ends each title")
  }

  (first, at + left)
}

// The position of the title that a unit is in, which is the number of separators before it.
pub spec fn title_of(units: [u16], at: Int) -> Int {
  claim 0 <= result <= max(at, 0)

  if at <= 0 {
    0
  } else {
    title_of(units, at - 1) + Int(units.get(at - 1) == separator)
  }
}

// Whether the title at a position has the units `first..end`.
pub spec fn Titles.has_title(self, position: Int, first: Int, end: Int) -> Bool {
  0 <= first <= end < @size()
    and title_of(@units, first) == position == title_of(@units, end)
    and (first == 0 or @units[first - 1] == separator)
    and @units[end] == separator
}

// Whether a unit is in a title that has a loose letter.
pub spec fn Titles.is_loose(self, at: Int) -> Bool { is_loose_at(@units, @texts, at) }

pub spec fn is_loose_at(units: [u16], texts: [List<u8>], at: Int) -> Bool {
  0 <= at < units.size
    and units[at] != separator
    and title_of(units, at) < texts.size
    and reading.is_loose(texts[title_of(units, at)])
}

// The bytes of its title that a unit came from.
pub spec fn Titles.origin(self, at: Int) -> (Int, Int) {
  span_of(@units, @starts, @unusual_spans, at)
}

// Returns the part of their title that `size` units came from.
pub inline fn Titles.span_at(self, at: Size, size: Size) -> Span {
  require size > 0, at + size <= @size()

  claim result.start == @origin(at).0 and result.end == @origin(at + size - 1).1

  Span { start: @unit_span(at).start, end: @unit_span(at + size - 1).end }
}

inline fn Titles.unit_span(self, at: Size) -> Span {
  require at < @size()

  claim (result.start, result.end) == @origin(at)

  start = @starts[at]
  if start == unusual { return @unusual_span(at) }
  Span { start, end: Int(start) + utf8_size(@units[at]) }
}

simd fn Titles.unusual_span(self, at: Size) -> Span {
  require at < @size(), @starts[at] == unusual

  claim @unusual_spans.get(unusual_before(@starts, at)) == result

  row = blocks.load(@starts[at - at % block_size..at])
  earlier = masks.bitmask_x64(k => row[k] == unusual)
  prove @tallies[at / block_size].is_for(@units, @starts, at - at % block_size)
  proof counts_unusual(@starts, at - at % block_size, earlier, at % block_size)
  @unusual_spans[@tallies[at / block_size].unusual_before + earlier.count_ones()]
}

inline fn utf8_size(unit: u16) -> Size { 1 + Int(unit >= 0x80) + Int(unit >= 0x800) }

inline fn append(
  title: Str,
  keeps_marks: Bool,
  edit units: List<u16>,
  edit starts: List<u8>,
  edit unusual_spans: List<Span>,
  edit after_spaces: BitSet,
  edit listing: Listing,
  edit texts: ProofOnly<List<List<u8>>>,
) {
  require units.size == starts.size
  proved require is_stored(units, starts, unusual_spans, texts)
  proved require listing.is_for(units, texts, starts.size)

  claim units.size == starts.size
  claim is_stored(units, starts, unusual_spans, texts)
  claim listing.is_for(units, texts, starts.size)
  claim texts == old texts + [title.bytes]
  claim (old units).is_prefix_of(units) and (old starts).is_prefix_of(starts)

  if append_simple(title, keeps_marks, edit units, edit starts, edit after_spaces) {
    proof adds_simple_title(old units, old starts, units, starts, unusual_spans, title, keeps_marks)

    // Syllables and ASCII aren't loose letters, so there's nothing to list.
    prove not reading.is_loose(title)
  } else {
    append_any(
      title,
      keeps_marks,
      edit units,
      edit starts,
      edit unusual_spans,
      edit after_spaces,
      edit listing,
    )
  }

  proof stores_title(
    old units,
    old starts,
    old unusual_spans,
    units,
    starts,
    unusual_spans,
    texts,
    title,
  )
  proof listing.takes_title(old listing, old units, units, texts, title)
  units.push(separator)
  starts.push(0)
  texts = proof_only(texts + [title.bytes])
}

fn append_any(
  title: Str,
  keeps_marks: Bool,
  edit units: List<u16>,
  edit starts: List<u8>,
  edit spans: List<Span>,
  edit after_spaces: BitSet,
  edit listing: Listing,
) {
  require units.size == starts.size
  proved require spans.size == unusual_before(starts, starts.size)
    and listing.is_before(starts.size)

  claim units.size == starts.size
  claim are_prefixes(old units, old starts, old spans, units, starts, spans)
  claim is_title(units, starts, spans, old starts.size, title, title.size)
  claim listing.extends(
    old listing,
    units,
    old starts.size,
    if reading.is_loose(title) { starts.size } else { old starts.size },
  )

  first = starts.size
  var start: Size = 0
  proof utf8.starts_are_whole(title)
  for grapheme in unicode.graphemes(title) {
    invariant units.size == starts.size
    invariant reading.is_edge(title, start)
    invariant are_prefixes(old units, old starts, old spans, units, starts, spans)
    invariant is_title(units, starts, spans, first, title, start)

    span = reading.grapheme_span(title, start, grapheme)
    lit = reading.without_non_joiners(title, span)
    spec (earlier_units, earlier_starts, earlier_spans) = (units, starts, spans)
    reading.add_units(grapheme, keeps_marks, edit units, at => { after_spaces.add(at) })
    add_span(lit, units, edit starts, edit spans)
    proof adds_grapheme(
      earlier_units, earlier_starts, earlier_spans, units, starts, spans, first, title, lit,
    )
    start = span.end
  }

  // If this were inlined in `extend`, that would lose its version for AVX-512.
  if reading.has_loose_letter(title) { listing.add(units, first) }
}

// Gives the span to each unit that doesn't have one yet.
inline fn add_span(span: Span, units: [u16], edit starts: List<u8>, edit spans: List<Span>) {
  require starts.size <= units.size
  proved require spans.size == unusual_before(starts, starts.size)

  claim starts.size == units.size
    and (old starts).is_prefix_of(starts)
    and (old spans).is_prefix_of(spans)
  claim spans.size == unusual_before(starts, starts.size)
  claim every at in old starts.size..starts.size {
    span_of(units, starts, spans, at) == (span.start, span.end)
  }

  for at in starts.size..units.size {
    invariant starts.size == at
      and (old starts).is_prefix_of(starts)
      and (old spans).is_prefix_of(spans)

    is_usual = span.start < unusual and span.end - span.start == utf8_size(units[at])
    starts.push(if is_usual { u8(span.start) } else { unusual })
    if not is_usual { spans.push(span) }
  }
}

// Most titles are short, and have only syllables and printable ASCII. Each of those is a grapheme
// by itself, so vectors can read the whole title at once. Returns false for any other title.
inline fn append_simple(
  title: Str,
  keeps_marks: Bool,
  edit units: List<u16>,
  edit starts: List<u8>,
  edit after_spaces: BitSet,
) -> Bool {
  require units.size == starts.size

  spec kept = simple_starts(title, keeps_marks, title.size)
  claim starts == if result { old starts + kept } else { old starts }
  claim units == if result { old units + kept.map(at => simple_unit(title, at)) } else { old units }
  claim if result { is_simple(title) }

  if not 1 <= title.size <= lane_count { return false }

  row = blocks.load(title)
  (middle, last) = (blocks.ahead(row, 1), blocks.ahead(row, 2))
  syllables = masks.bitmask_x64(k => syllable.is_syllable_utf8(row[k], middle[k], last[k]))
  visible = masks.bitmask_x64(k => row[k] -% '!' <= '~' - '!')
  spaces = masks.bitmask_x64(k => row[k] == ' ')
  proof utf8.row_is_whole(title, 0, row)
  prove every k in 0..lane_count { has_bit(syllables, k) == starts_syllable(title, k) }
  proof blocks.spreads_over_three(syllables)
  if ((syllables *% 0b111) | visible | spaces) != blocks.first_lanes(title.size) { return false }

  prove every k in 0..title.size {
    has_bit(syllables *% 0b111, k) or has_bit(visible, k) or has_bit(spaces, k)
  }

  prove is_simple(title)
  dropped = if keeps_marks { 0 } else { masks.bitmask_x64(k => marks.is_ascii_mark(row[k])) }
  wanted = syllables | (visible & ~dropped)
  prove every k in 0..lane_count { has_bit(wanted, k) == is_kept(title, keeps_marks, k) }
  var lanes = [u8(0); lane_count], packed = [u8(0); blocks.compact_room]
  for k in 0..lane_count { lanes[k] = u8(k) }
  blocks.compact(lanes, wanted, edit packed)

  proof compacts_starts(title, keeps_marks, lanes, wanted)
  var places = [u8(0); lane_count], found = [u16(0); lane_count]
  var leads = [u8(0); lane_count], middles = [u8(0); lane_count]
  var lasts = [u8(0); lane_count]
  for k in 0..lane_count { places[k] = packed[k] }
  for k in 0..lane_count { leads[k] = row[Int(places[k] & 63)] }
  for k in 0..lane_count { middles[k] = middle[Int(places[k] & 63)] }
  for k in 0..lane_count { lasts[k] = last[Int(places[k] & 63)] }
  prove every k in 0..kept.size {
    places[k] == kept[k] and is_visible(title, kept[k]) and kept[k] < 64
  }

  prove every k in 0..kept.size {
    leads[k] == row[kept[k]] and middles[k] == middle[kept[k]] and lasts[k] == last[kept[k]]
  }

  for k in 0..lane_count {
    invariant every i in 0..min(k, kept.size) { found[i] == simple_unit(title, kept[i]) }

    found[k] = unit_of(leads[k], middles[k], lasts[k])
    proof if k < kept.size { reads_unit(title, kept[k], leads[k], middles[k], lasts[k]) }
  }

  mark_spaces(spaces, wanted, starts.size, edit after_spaces)
  size = starts.size + wanted.count_ones()
  units.extend(found)
  units.truncate(size)
  starts.extend(places)
  starts.truncate(size)
  true
}

// Marks the place after each space, in a title whose `kept` lanes are its units from `first` on.
inline fn mark_spaces(spaces: u64, kept: u64, first: Size, edit after_spaces: BitSet) {
  var lanes = spaces
  while lanes != 0 {
    earlier = kept & ((u64(1) << masks.first_set_bit(lanes)) - 1)
    after_spaces.add(first + earlier.count_ones())
    lanes = masks.clear_first_set_bit(lanes)
  }
}

// What a syllable or an ASCII character counts as in a search.
inline fn unit_of(lead: u8, middle: u8, last: u8) -> u16 {
  lower = if lead -% 'A' <= 'Z' - 'A' { lead | 0x20 } else { lead }
  code = syllable.decode(lead, middle, last)
  if lead < 0x80 { u16(lower) } else { code }
}
