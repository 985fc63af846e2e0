// Why a finder comes to each of its pattern's matches, in order.

part of postings

spec fn has_no_match(slots: [Slot], units: [u16], from: Int, to: Int) -> Bool {
  every at in from..to { not pattern.fits(slots, units, at) }
}

// The two ends of the gap before each of some places, and of the one after the last.
spec fn since(places: [u32], i: Int, from: Int) -> Int {
  if 0 < i <= places.size { places[i - 1] + 1 } else { from }
}

spec fn until(places: [u32], i: Int, to: Int) -> Int {
  if 0 <= i < places.size { places[i] } else { to }
}

spec fn is_gap(slots: [Slot], units: [u16], from: Int, to: Int) -> Bool {
  from <= to and has_no_match(slots, units, from, to)
}

// Whether the places are in order, and every match in `from..to` is one of them.
spec fn leave_out_no_match(slots: [Slot], units: [u16], places: [u32], from: Int, to: Int) -> Bool {
  opaque

  every i in 0..=places.size {
    is_gap(slots, units, since(places, i, from), until(places, i, to))
  }
}

// What doesn't change as a finder goes through its list.
spec data Lookup {
  slots: List<Slot>,
  units: List<u16>,
  entries: List<u32>,
  end: Int,
  signature: u32,
  known: u32,
  offset: Int,
  place_mask: u32,
}

spec fn Finder.lookup(self, units: [u16]) -> Lookup {
  Lookup {
    slots: @slots,
    units,
    entries: @list.entries,
    end: @list.end,
    signature: @list.signature,
    known: @list.known,
    offset: @offset,
    place_mask: @place_mask,
  }
}

// Where the match would start that an entry stands for.
spec fn Lookup.start_at(self, i: Int) -> Int {
  if 0 <= i < min(@end, @entries.size) { (@entries[i] & @place_mask) - @offset } else { no_match }
}

spec fn Lookup.is_fitting(self, i: Int) -> Bool {
  0 <= i < min(@end, @entries.size) and ((@entries[i] ^ @signature) & @known) == 0
}

// Whether a match at this entry would have the signature, and there's no other before the next.
spec fn Lookup.is_complete_at(self, i: Int) -> Bool {
  opaque

  start = @start_at(i)
  start < min(@units.size - titles.block_size, no_match)
    and is_gap(@slots, @units, start + 1, @start_at(i + 1))
    and (@is_fitting(i) or not pattern.fits(@slots, @units, start))
}

spec fn Lookup.is_complete_from(self, first: Int) -> Bool {
  first >= 0 and every i in first..@end { @is_complete_at(i) }
}

// Whether the places stand for the entries before `next`, and the rest of the list is complete.
spec fn Lookup.has_candidates(self, places: [u32], from: Int, next: Int) -> Bool {
  @is_complete_from(next)
    and leave_out_no_match(@slots, @units, places, from, @start_at(next))
    and every start in places { start < @units.size - titles.block_size }
}

proof fn takes_entry(lookup: Lookup, places: [u32], from: Int, i: Int) {
  require lookup.has_candidates(places, from, i), i < lookup.end

  spec start = lookup.start_at(i)
  claim start < no_match
  claim if start >= 0 { lookup.has_candidates(places + [u32(start)], from, i + 1) }
  claim if start < 0 or not lookup.is_fitting(i) { lookup.has_candidates(places, from, i + 1) }
}

proof fn passes_lanes(
  lookup: Lookup,
  places: [u32],
  from: Int,
  at: Int,
  lanes: u64,
  first: Int,
  last: Int,
) {
  require lookup.has_candidates(places, from, at + first), 0 <= first <= last <= entries_per_row
  require every k in first..last {
    not has_bit(lanes, k) and has_bit(lanes, k) == lookup.is_fitting(at + k)
  }

  decreases last - first

  claim lookup.has_candidates(places, from, at + last)

  if first < last {
    passes_lanes(lookup, places, from, at, lanes, first + 1, last)
  }
}

spec fn Finder.first_place(self) -> Int {
  until(@found[@next..@count], 0, @lookup([]).start_at(@list.at))
}

// Whether the matches that the finder has still to give are just those from `from` on.
spec fn Finder.is_at(self, units: [u16], from: Int) -> Bool {
  (lookup, waiting, first) = (@lookup(units), @found[@next..@count], @first_place())
  pattern.has_no_space(@slots)
    and (@slots.size > 0 or @list.size() <= 0)
    and lookup.is_complete_from(@list.at)
    and leave_out_no_match(@slots, units, waiting, first, lookup.start_at(@list.at))
    and (every start in waiting { pattern.fits(@slots, units, start) })
    and has_no_match(@slots, units, from, first)
    and has_no_match(@slots, units, first, from)
}

proof fn resumes(lookup: Lookup, places: [u32], first: Int, next: Int, from: Int) {
  require leave_out_no_match(lookup.slots, lookup.units, places, first, lookup.start_at(next))
  require has_no_match(lookup.slots, lookup.units, from, first),
    has_no_match(lookup.slots, lookup.units, first, from)

  spec later = until(places, 0, lookup.start_at(next))
  claim leave_out_no_match(lookup.slots, lookup.units, places, later, lookup.start_at(next))
  claim has_no_match(lookup.slots, lookup.units, from, later)
    and has_no_match(lookup.slots, lookup.units, later, from)
}

// Whether there's a finder for each of the query's patterns, and each is at `from`.
spec fn are_at(finders: [Finder], query: Query, units: [u16], from: Int) -> Bool {
  opaque

  finders.size == max_patterns
    and finders[0].is_for(query, 0, units, from)
    and finders[1].is_for(query, 1, units, from)
    and finders[2].is_for(query, 2, units, from)
}

spec fn Finder.is_for(self, query: Query, number: Int, units: [u16], from: Int) -> Bool {
  @slots == query.slots(number) and @is_at(units, from)
}

// A finder is still right at any place that none of its matches comes before.
proof fn Finder.skips(self, units: [u16], from: Int, to: Int) {
  require @is_at(units, from),
    has_no_match(@slots, units, from, to),
    has_no_match(@slots, units, to, from)

  claim @is_at(units, to)
}

proof fn none_matches_before(finders: [Finder], query: Query, units: [u16], from: Int, to: Int) {
  require are_at(finders, query, units, from),
    from <= to,
    every finder in finders { to <= max(from, finder.first_place()) }

  claim every at in from..to { query.size_at(units, at) == 0 }
  claim are_at(finders, query, units, to)
}

// If one finder's match is the earliest, the others are still right once that has been passed.
proof fn passes_match(
  before: [Finder],
  after: [Finder],
  query: Query,
  units: [u16],
  from: Int,
  number: Int,
) {
  require 0 <= number < before.size, after.size == before.size, are_at(before, query, units, from)

  spec at = before[number].first_place()

  require before[number].next < before[number].count, are_at(before, query, units, max(from, at))
  require after[number].is_for(query, number, units, at + 1)
  require every i in 0..before.size { i == number or identical(after[i], before[i]) }

  claim from <= at and query.size_at(units, at) == after[number].slots.size > 0
  claim are_at(after, query, units, at + 1)

  prove pattern.fits(query.slots(number), units, at)
  pattern.only_one_fits(query, units, at, number)
  if number != 0 { before[0].skips(units, at, at + 1) }
  if number != 1 { before[1].skips(units, at, at + 1) }
  if number != 2 { before[2].skips(units, at, at + 1) }
}

// A bucket's list has the place of every match that its probe finds.
proof fn misses_no_match(filed: Postings, probe: Probe, lookup: Lookup) {
  require lookup.is_in(filed, probe)

  spec first = filed.bounds[probe.bucket]
  claim lookup.is_complete_from(first)
  claim has_no_match(
    lookup.slots,
    lookup.units,
    min(lookup.start_at(first), 0),
    lookup.start_at(first),
  )
  claim leave_out_no_match(
    lookup.slots,
    lookup.units,
    [],
    lookup.start_at(first),
    lookup.start_at(first),
  )

  prove every i in first..lookup.end { lookup.is_complete_at(i) } by {
    entry_is_complete(filed, probe, lookup, i)
  }

  prove every at in 0..lookup.start_at(first) {
    not pattern.fits(lookup.slots, lookup.units, at)
  } by {
    if pattern.fits(lookup.slots, lookup.units, at) {
      compares_with_entry(filed, probe, lookup, first, at)
    }
  }
}

spec fn Lookup.is_in(self, filed: Postings, probe: Probe) -> Bool {
  filed.are_for(@units)
    and @slots.size <= Size.max_items()
    and probe.is_for(@slots)
    and pattern.has_no_space(@slots)
    and @entries == filed.entries
    and @end == filed.bounds[probe.bucket + 1]
    and @signature == probe.signature
    and @known == (probe.known & ~filed.place_mask)
    and @offset == probe.offset
    and @place_mask == filed.place_mask
}

proof fn reads_entry(filed: Postings, probe: Probe, lookup: Lookup, i: Int) {
  require lookup.is_in(filed, probe), filed.bounds[probe.bucket] <= i < lookup.end

  spec place = lookup.start_at(i) + probe.offset
  claim i < filed.entries.size and buckets.is_filed(lookup.units, place, probe.bucket)
  claim filed_before(lookup.units, probe.bucket, place) == i - filed.bounds[probe.bucket]
  claim ((filed.entries[i]
        ^ buckets.signature_at(lookup.units, place, buckets.is_run(probe.bucket)))
      & ~filed.place_mask)
    == 0

  prove is_entry(
    filed.entries[i],
    lookup.units,
    filed.place_mask,
    probe.bucket,
    i - filed.bounds[probe.bucket],
  )
}

// A match comes before an entry just if fewer places are filed before it.
proof fn compares_with_entry(filed: Postings, probe: Probe, lookup: Lookup, i: Int, at: Int) {
  require lookup.is_in(filed, probe),
    filed.bounds[probe.bucket] <= i <= lookup.end,
    pattern.fits(lookup.slots, lookup.units, at)

  claim probe.finds(lookup.units, at)
  claim (at < lookup.start_at(i))
    == (filed_before(lookup.units, probe.bucket, at + probe.offset)
      < i - filed.bounds[probe.bucket])

  buckets.a_probe_finds_every_match(probe, lookup.slots, lookup.units, at)
  place = at + probe.offset
  if i == lookup.end {
    places_only_grow(lookup.units, probe.bucket, place + 1, lookup.units.size)
  } else {
    reads_entry(filed, probe, lookup, i)
    listed = lookup.start_at(i) + probe.offset
    if place < listed {
      places_only_grow(lookup.units, probe.bucket, place + 1, listed)
    }
  }
}

proof fn signature_fits(entry: u32, filed: u32, asked: u32, known: u32, place_mask: u32) {
  require ((entry ^ filed) & ~place_mask) == 0, ((filed ^ asked) & known) == 0

  claim ((entry ^ asked) & (known & ~place_mask)) == 0
}

proof fn entry_is_complete(filed: Postings, probe: Probe, lookup: Lookup, i: Int) {
  require lookup.is_in(filed, probe), filed.bounds[probe.bucket] <= i < lookup.end

  claim lookup.is_complete_at(i)

  (units, start, next) = (lookup.units, lookup.start_at(i), lookup.start_at(i + 1))
  place = start + probe.offset
  reads_entry(filed, probe, lookup, i)
  if i + 1 < lookup.end { reads_entry(filed, probe, lookup, i + 1) }

  prove every at in start + 1..next { not pattern.fits(lookup.slots, units, at) } by {
    if pattern.fits(lookup.slots, units, at) {
      compares_with_entry(filed, probe, lookup, i + 1, at)
    }

    places_only_grow(units, probe.bucket, place + 1, at + probe.offset)
  }

  if pattern.fits(lookup.slots, units, start) {
    buckets.a_probe_finds_every_match(probe, lookup.slots, units, start)
    signature_fits(
      filed.entries[i],
      buckets.signature_at(units, place, buckets.is_run(probe.bucket)),
      probe.signature,
      probe.known,
      filed.place_mask,
    )
  }
}
