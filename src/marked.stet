// Holds a second copy of the titles that have marks, with those marks in. Titles are scanned and
// looked up without them, so only a query that has a mark is compared with this copy. But the
// suggestions for any query ask it how many marks a title has, to put the exact titles in order.

import ./blocks
import ./highlights
import ./keystrokes
import ./marked_results { are_lit, has_match, is_lit, reach_of, rest, size_at, span_at, text_of }
import ./marks { Kinds }
import ./pattern { Query }
import ./reading { Span }
import ./sieve
import ./skipping
import ./titles { Titles, block_size, separator, title_of }

part proofs/marked

pub type Marked {
  pub readonly titles: Titles,
  // One for each of `titles`.
  pub readonly entries: List<Entry> = [],
  // The marks of every title, whether or not it has any.
  pub readonly kinds: List<Kinds> = [],
  // One for each block of all the titles, to find their entries by.
  tallies: List<Tally> = [],
}
  claim are_entries(@entries, @titles, @kinds.size)
  claim are_tallies(@tallies, @entries, @kinds.size)

// A bit for each title in a block that has an entry, and the number of entries before those.
data Tally { lanes: u64, entries_before: Size }

// A title that has marks. Its units are `first..end` here, and `bare_first..bare_end` among all the
// titles, which are without their marks.
pub data Entry {
  position: Size,
  is_loose: Bool,
  first: Size,
  end: Size,
  bare_first: Size,
  bare_end: Size,
}

// A query that's slow goes through most of the titles in order, so later ones are loaded early.
const entries_ahead = 32
const units_ahead = 512

pub fn Marked.new() -> Marked {
  claim result.kinds.size == 0 and result.entries.size == 0

  Marked { titles: Titles(keeps_marks: true) }
}

// `bare` has just these titles.
internal simd fn Marked.of(texts: [Text], bare: Titles) -> Marked {
  proved require bare.texts == texts.map(title => title.bytes)

  claim result.is_for(bare)

  var marked = Marked(), first: Size = 0
  marked.kinds.reserve(texts.size)
  for _position, title in texts {
    invariant marked.kinds.size == _position and marked.is_within(bare)
    invariant first <= bare.size()
      and title_of(bare.units, first) == _position
      and (first == 0 or bare.units[first - 1] == separator)

    end = bare.bounds_at(first).1
    proof titles.titles_only_grow(bare.units, first, end)
    marked.add(title, first, end)
    first = end + 1
  }

  marked
}

// Every title is added, so that their positions are known.
pub inline fn Marked.add(edit self, title: Str, bare_first: Size, bare_end: Size) {
  claim @extends(old self, title, bare_first, bare_end)

  (position, kinds) = (@kinds.size, marks.kinds_in(title))
  @kinds.push(kinds)
  tally_title(edit @tallies, position, @entries.size, kinds != 0)
  if kinds == 0 { return }

  first = @titles.size()
  @titles.add(title)
  prove every i, entry in @entries { @titles.has_title(i, entry.first, entry.end) }

  (is_loose, end) = (reading.has_loose_letter(title), @titles.size() - 1)
  @entries.push(Entry { position, is_loose, first, end, bare_first, bare_end })
  proof counts_title(old @tallies, @tallies, old @entries, @entries, position)
}

inline fn tally_title(
  edit tallies: List<Tally>,
  position: Size,
  entry_count: Size,
  has_entry: Bool,
) {
  require (tallies.size - 1) * block_size < position <= tallies.size * block_size

  claim has_counted(old tallies, tallies, position, entry_count, has_entry)

  if position % block_size == 0 {
    tallies.push(Tally { lanes: 0, entries_before: entry_count })
  }

  if has_entry {
    tallies[position / block_size].lanes |= u64(1) << (position % block_size)
  }
}

// Whether a title may have all of these marks.
pub inline fn Marked.may_have(self, position: Size, wanted: Kinds) -> Bool {
  require position < @kinds.size

  claim result == @has_kinds(position, wanted)

  (@kinds[position] & wanted) == wanted
}

// Returns none if the title has no marks.
pub inline fn Marked.entry(self, position: Size) -> Entry? {
  claim if result is some(entry) {
    @entries.has(entry) and entry.position == position
  } else {
    not @has_entry(position)
  }

  tally = try @tallies.get(position / block_size)
  earlier = tally.lanes & ((u64(1) << (position % block_size)) - 1)
  number = tally.entries_before + earlier.count_ones()
  proof counts_earlier(tally.lanes, earlier, position % block_size)
  prove number == number_of(@tallies, position)
  @entries.prefetch(number + entries_ahead)
  entry = try @entries.get(number)
  if entry.position == position { entry } else { none }
}

// The number of marks that a title has.
pub inline fn Marked.mark_count(self, position: Size) -> Int {
  if @kinds.get(position) == 0 { return 0 }

  entry = @entry(position) else return 0
  (entry.end - entry.first) - (entry.bare_end - entry.bare_first)
}

// Whether a title may have a match that starts in one of these lanes, or after only marks. It takes
// a fraction of the time that finding one does, but only rules out a long title or a loose one by
// its size.
pub inline fn Marked.may_match(
  self,
  entry: Entry,
  query: Query,
  lanes: u64 = u64.max_value(),
) -> Bool {
  require entry.first <= entry.end < @titles.size()

  spec is_for_all = @entries.has(entry) and lanes == u64.max_value()
  claim result or not is_for_all or not @finds(entry, query)

  size = entry.end - entry.first
  var is_possible = true
  if entry.is_loose or not 0 < size <= block_size {
    is_possible = not skipping.is_too_long(query, size)
  } else {
    @titles.units.prefetch(entry.first + units_ahead)
    block = @titles.units[entry.first..entry.first + block_size]
    is_possible = sieve.may_match(query, block, size, lanes)
  }

  proof if is_for_all and not is_possible { @is_ruled_out(entry, query) }
  is_possible
}

// Returns the highlights for every match in a title.
pub fn Marked.highlights(self, entry: Entry, query: Query) -> List<Span> {
  require entry.first <= entry.end < @titles.size()

  spec is_own = @entries.has(entry)
  claim if is_own {
    (result.size > 0) == @finds(entry, query) and are_lit(self, result, entry, query, entry.end)
  }

  proof if is_own { @has_units(entry, query) }
  units = @titles.units[entry.first..entry.end]
  var spans = List<Span>(), from: Size = 0
  while skipping.next_stretch(query, units, entry.is_loose, from) is some(stretch) {
    // The spans cover just what the matches before `from` do.
    invariant not is_own or @has_spans(spans, entry, query, entry.first + from)
    decreases units.size - from

    // The claims rule this out, but `stet add` doesn't wait for them to show that the loop ends.
    if not from <= stretch.last < units.size { never }

    (first, end) = (entry.first + stretch.first, entry.first + stretch.end)
    spec (before, done, last) = (spans, entry.first + from, entry.first + stretch.last)
    proof if is_own { @comes_to(spans, entry, query, done, first, last, end) }
    span = @titles.span_at(first, end - first)
    highlights.add(edit spans, span)
    proof if is_own {
      @lights(before, span, spans, entry, query, done, first, last, end)
    }

    from = stretch.last + 1
  }

  proof if is_own { @finishes(spans, entry, query, entry.first + from) }
  spans
}
