// Finds a query's matches by looking up the few places where they could be.

import masks
import ./buckets { Filings, Probe, bucket_count }
import ./loose
import ./pattern { Pattern, Query, Slot, max_patterns }
import ./results
import ./titles { Titles }

part proofs/finders, proofs/postings

// A posting list for each bucket, with the places that are filed in it, in order.
pub type Postings {
  // Where each bucket's list starts in `entries`, and then where the last one ends.
  bounds: List<u32>,
  // An entry has a place in the bits of `place_mask`, and the top of its signature in the rest.
  // Some padding follows, so that a reader can always load a whole row.
  entries: List<u32>,
  place_mask: u32,
} where bounds.size == bucket_count + 1
  claim every bound in @bounds { bound + entries_per_row <= @entries.size }

// Whether each bucket's list has just the places that are filed in it, in order.
pub spec fn Postings.are_for(self, units: [u16]) -> Bool {
  has_room(units, @place_mask, @entries)
    and (every bucket in 0..=bucket_count { @bounds[bucket] == list_start(units, bucket) })
    and has_lists(@entries, units, @place_mask, units.size, units.size)
}

// Returns none if there are more places than an entry can count. Those titles are scanned instead.
pub fn Postings.of(all: Titles) -> Postings? {
  claim (result is none) == (all.size() >= 1 << 31)
  claim if result is some(filed) { filed.are_for(all.units) }

  if all.size() >= 1 << 31 { return none }

  // Each list's count, and then its start, is kept in the place where its end belongs.
  var bounds = List.filled(bucket_count + 1, u32(0)), total: u32 = 0
  count_places(all, edit bounds[1..])
  spec counts = bounds[1..]
  prove every bucket in 0..bucket_count { counts[bucket] == list_size(all.units, bucket) }
  proof adds_up_lists(all.units, counts)
  for _number, edit bound in bounds {
    invariant total == list_start(all.units, _number - 1)
    invariant every k in 0.._number { bounds[k] == list_start(all.units, k - 1) }
    invariant every k in _number..bounds.size {
      bounds[k] == if k == 0 { 0 } else { list_size(all.units, k - 1) }
    }

    proof lists_are_in_order(all.units, _number, bucket_count)
    (bound, total) = (total, total + bound)
  }

  place_mask = u32((1 << u64(all.size()).bit_width()) - 1)
  proof mask_keeps_places(all.size(), place_mask)
  var entries = List.filled(Int(total) + entries_per_row, u32(0))
  file_places(all, place_mask, edit bounds[1..], edit entries)
  prove every bucket in 0..=bucket_count { bounds[bucket] == list_start(all.units, bucket) } by {
    prove bucket == 0 or bounds[bucket] == bounds[1..][bucket - 1]
  }

  prove every bucket in 0..=bucket_count { bounds[bucket] <= total } by {
    lists_are_in_order(all.units, bucket, bucket_count)
  }

  Postings { bounds, entries, place_mask }
}

simd fn count_places(all: Titles, edit counts: [u32]) {
  require counts.size == bucket_count, all.size() < 1 << 31
  proved require every count in counts { count == 0 }

  claim every bucket in 0..bucket_count { counts[bucket] == list_size(all.units, bucket) }
  claim counts.sum() <= 2 * all.size()

  var at: Size = 0
  while at < all.size() {
    // The places before `at` are counted, and each is in at most two buckets.
    invariant are_counts(counts, all.units, at, at)
    invariant counts.sum() <= 2 * min(at, all.size())

    (own, runs) = buckets.filings(all.units, at)
    count_lanes(own, proof_only(Block { units: all.units, at, by_run: false }), edit counts)
    count_lanes(runs, proof_only(Block { units: all.units, at, by_run: true }), edit counts)
    at += buckets.step
  }

  proof files_nothing_more(all.units, at)
}

inline fn count_lanes(filings: Filings, block: ProofOnly<Block>, edit counts: [u32]) {
  require counts.size == bucket_count
  proved require block.has(filings)
    and are_counts(counts, block.units, block.own_done(0), block.runs_done(0))

  claim are_counts(counts, block.units, block.own_done(buckets.step), block.runs_done(buckets.step))
  claim counts.sum() <= (old counts).sum() + min(buckets.step, block.size() - block.at)

  spec var from = 0
  var lanes = filings.lanes
  while lanes != 0 {
    invariant 0 <= from <= min(buckets.step, block.size() - block.at)
      and counts.sum() <= (old counts).sum() + from
    invariant every k in 0..64 {
      has_bit(lanes, k) == (k >= from and has_bit(filings.lanes, k))
    }

    invariant are_counts(counts, block.units, block.own_done(from), block.runs_done(from))

    lane = masks.first_set_bit(lanes)
    proof files_lane(block, filings, from, lane)
    lanes = masks.clear_first_set_bit(lanes)
    counts[filings.buckets[lane]] += 1
    spec from = lane + 1
  }

  proof skips_lanes(block, filings, from, buckets.step)
}

// Moves each list's cursor from its start to its end.
simd fn file_places(all: Titles, place_mask: u32, edit cursors: [u32], edit entries: [u32]) {
  require cursors.size == bucket_count, all.size() < 1 << 31
  proved require has_room(all.units, place_mask, entries)
  proved require every bucket in 0..bucket_count {
    cursors[bucket] == list_start(all.units, bucket)
  }

  claim every bucket in 0..bucket_count { cursors[bucket] == list_start(all.units, bucket + 1) }
  claim has_lists(entries, all.units, place_mask, all.units.size, all.units.size)

  var at: Size = 0
  while at < all.size() {
    // Each list has its places before `at`, and its cursor is just past them.
    invariant are_cursors(cursors, all.units, at, at)
      and has_lists(entries, all.units, place_mask, at, at)

    (own, runs) = buckets.filings(all.units, at)
    file_lanes(
      own,
      at,
      place_mask,
      proof_only(Block { units: all.units, at, by_run: false }),
      edit cursors,
      edit entries,
    )
    file_lanes(
      runs,
      at,
      place_mask,
      proof_only(Block { units: all.units, at, by_run: true }),
      edit cursors,
      edit entries,
    )
    at += buckets.step
  }

  proof files_nothing_more(all.units, at)
}

inline fn file_lanes(
  filings: Filings,
  at: Size,
  place_mask: u32,
  block: ProofOnly<Block>,
  edit cursors: [u32],
  edit entries: [u32],
) {
  require cursors.size == bucket_count
  proved require block.has(filings)
    and block.at == at
    and has_room(block.units, place_mask, entries)
  proved require block.is_filed_to(0, place_mask, cursors, entries)

  claim block.is_filed_to(buckets.step, place_mask, cursors, entries)

  spec var from = 0
  var lanes = filings.lanes
  while lanes != 0 {
    invariant 0 <= from <= buckets.step and block.is_filed_to(from, place_mask, cursors, entries)
    invariant every k in 0..64 {
      has_bit(lanes, k) == (k >= from and has_bit(filings.lanes, k))
    }

    lane = masks.first_set_bit(lanes)
    proof files_entry(block, filings, from, lane, place_mask, cursors, entries)
    lanes = masks.clear_first_set_bit(lanes)
    bucket = filings.buckets[lane]
    cursor = cursors[bucket]
    cursors[bucket] = cursor + 1
    entries[cursor] = (filings.signatures[lane] & ~place_mask) | u32(at + lane)
    entries.prefetch(Int(cursor) + 16)
    spec from = lane + 1
  }

  proof skips_lanes(block, filings, from, buckets.step)
}

inline fn Postings.list(self, probe: Probe) -> Reader {
  Reader {
    entries: @entries,
    at: @bounds[probe.bucket],
    end: @bounds[probe.bucket + 1],
    signature: probe.signature,
    known: probe.known & ~@place_mask,
  }
}

// A reader compares this many entries at once.
const entries_per_row = 32

// What's left of one list, and the signature to look for in it.
data Reader { entries: [u32] = [], at: Size = 0, end: Size = 0, signature: u32 = 0, known: u32 = 0 }
  where end == 0 or end + entries_per_row <= entries.size

inline fn Reader.size(self) -> Int { @end - @at }

// Returns a bit for each of the next entries that has the signature.
inline fn Reader.fitting(self) -> u64 {
  require @at < @end

  claim every k in 0..64 {
    has_bit(result, k)
      == (k < min(@size(), entries_per_row) and ((@entries[@at + k] ^ @signature) & @known) == 0)
  }

  row = @entries[@at..@at + entries_per_row]
  fits = masks.bitmask_x32(k => ((row[k] ^ @signature) & @known) == 0)
  u64(fits) & ((u64(1) << min(@size(), entries_per_row)) - 1)
}

// The probe to use for each of a query's patterns, and the size of their lists where it was made.
pub data Plan { probes: List<Probe>, size: Int }

pub spec fn Plan.is_for(self, query: Query) -> Bool {
  @probes.size == query.patterns.size
    and every number, probe in @probes { probe.is_for(query.patterns[number]) }
}

// Picks the probes that should take the least work. They're right for any titles, and not only for
// these. Returns none if a pattern has no probe.
pub simd fn Postings.plan(self, query: Query) -> Plan? {
  claim if result is some(plan) { plan.is_for(query) }

  var plan = Plan { probes: [], size: 0 }
  for slots in query.patterns {
    probe = try @best_probe(slots)
    plan.probes.push(probe)
    plan.size += @list(probe).size()
  }

  plan
}

inline fn Postings.best_probe(self, slots: Pattern) -> Probe? {
  claim if result is some(probe) { probe.is_for(slots) }

  var best: Probe? = none, least = Int.max_value()
  buckets.each_probe(slots, probe => {
    list = @list(probe)
    if list.size() * entry_cost >= least { return }

    work = list.size() * (entry_cost + list.fitting_cost())
    if work < least { (best, least) = (probe, work) }
  })

  best
}

// It takes about 64 times as long to check a place that has the signature as to pass over an entry.
const entry_cost = 16
const place_cost = 64 * entry_cost

// Guesses what an entry costs on average in checking places. The bits of a signature tell nothing
// inside a common word, so a long list is judged mostly by its first entries.
inline fn Reader.fitting_cost(self) -> Int {
  by_bits = place_cost >> (@known.count_ones() / 2)
  if @size() < entries_per_row / 2 { return by_bits }
  (@fitting().count_ones() * place_cost + by_bits) / entries_per_row
}

// Starts to load where a plan's lists are.
pub inline fn Postings.prefetch_bounds(self, plan: Plan) {
  for probe in plan.probes { @bounds.prefetch(probe.bucket) }
}

// Starts to load a plan's lists.
pub inline fn Postings.prefetch_lists(self, plan: Plan) {
  for probe in plan.probes { @entries.prefetch(@bounds[probe.bucket]) }
}

// Visits the first unit and the size of each match, in order, until `visit` returns false. For the
// caller's proof, it also passes the place after the match before, and no match is in between.
internal inline fn Postings.each_match(
  self,
  all: Titles,
  query: Query,
  plan: Plan,
  visit: fn(Int, Size, Size) -> Bool,
) {
  proved require @are_for(all.units) and plan.is_for(query)

  var finders = @finders(all, query, plan), by_keys = loose.Finder(all, query), from = 0
  while from < all.size() {
    // Each finder has just its matches from `from` on still to give.
    invariant 0 <= from <= all.size() and are_at(finders, query, all.units, from)
    invariant by_keys.is_at(all, query, from)

    (at, size) = next_match(edit finders, edit by_keys, all, query, proof_only(from)) else return

    // The claims rule this out, but `stet add` doesn't wait for them to show that the loop ends.
    if at < from { never }
    if not visit(from, at, size) { return }
    from = at + 1
  }
}

inline fn Postings.finders(self, all: Titles, query: Query, plan: Plan) -> [Finder; max_patterns] {
  proved require @are_for(all.units) and plan.is_for(query)

  claim are_at(result, query, all.units, 0)

  [@finder(all, query, plan, 0), @finder(all, query, plan, 1), @finder(all, query, plan, 2)]
}

// Returns the finder for one of a query's patterns, or one that finds nothing if there's no such
// pattern.
inline fn Postings.finder(self, all: Titles, query: Query, plan: Plan, number: Size) -> Finder {
  proved require @are_for(all.units) and plan.is_for(query)

  claim result.slots == query.slots(number) and result.is_at(all.units, 0)

  slots = query.patterns.get(number) else return Finder { slots: [], list: Reader {} }
  probe = plan.probes[number]
  finder = Finder { slots, list: @list(probe), offset: probe.offset, place_mask: @place_mask }
  proof misses_no_match(self, probe, finder.lookup(all.units))
  finder
}

// Passes the next match, by a pattern or by keys, and returns its first unit and its size.
inline fn next_match(
  edit finders: [Finder; max_patterns],
  edit by_keys: loose.Finder,
  all: Titles,
  query: Query,
  from: ProofOnly<Int>,
) -> (Size, Size)? {
  proved require 0 <= from <= all.size() < no_match and are_at(finders, query, all.units, from)
  proved require by_keys.is_at(all, query, from)

  claim if result is some((at, size)) {
    from <= at < all.size()
      and results.finds_nothing(all, query, from, at)
      and size == results.size_at(all, query, at) > 0
      and are_at(finders, query, all.units, at + 1)
      and by_keys.is_at(all, query, at + 1)
  } else {
    results.finds_nothing(all, query, from, all.size())
  }

  (at, size) = next_fit(edit finders, all, by_keys.at, proof_only(query), from)
  if at < by_keys.at { return (at, size) }
  if at == all.size() { return none }

  by_keys.advance(all, query)
  (at, max(size, loose.reach(all, query, at)))
}

// Passes the next match of any pattern, and returns its first unit and its size. If there's none up
// to `latest`, it returns that place and 0.
inline fn next_fit(
  edit finders: [Finder; max_patterns],
  all: Titles,
  latest: Size,
  query: ProofOnly<Query>,
  from: ProofOnly<Int>,
) -> (Size, Size) {
  proved require 0 <= from <= latest < no_match and are_at(finders, query, all.units, from)

  claim from <= result.0 <= latest and (result.1 > 0 or result.0 == latest)
  claim every at in from..result.0 { query.size_at(all.units, at) == 0 }
  claim result.1 == query.size_at(all.units, result.0)
  claim are_at(finders, query, all.units, result.0 + 1)

  // Only the finder that's behind does any work, so a pattern with no matches isn't looked for far
  // past the others'.
  loop {
    decreases max(finders[0].list.size(), 0)
      + max(finders[1].list.size(), 0)
      + max(finders[2].list.size(), 0)

    (first, second, third) = (finders[0].earliest(), finders[1].earliest(), finders[2].earliest())
    at = min(first, min(second, third))
    proof none_matches_before(finders, query, all.units, from, at.clamp(from, latest + 1))
    if at > latest { return (latest, 0) }

    number = if at == first { 0 } else if at == second { 1 } else { 2 }
    spec before = finders
    if finders[number].next < finders[number].count {
      finders[number].pass_match(all, from)
      proof passes_match(before, finders, query, all.units, from, number)
      return (at, finders[number].slots.size)
    }

    finders[number].find_more(all, from)
  }
}

// A batch ends when it has this many places to check, or has gone through this many rows.
const batch_size = 16
const max_rows = 32

const no_match = 1 << 32

// Goes through one pattern's matches. It finds several at a time, so that their cache misses
// overlap.
type Finder {
  slots: [Slot],
  list: Reader,
  offset: Size = 0,
  place_mask: u32 = 0,
  // The matches in `found[next..count]` are waiting.
  found: Batch = [0; batch_size + entries_per_row],
  next: Size = 0,
  count: Size = 0,
} where next <= count <= batch_size + entries_per_row

type Batch = [u32; batch_size + entries_per_row]

// Returns the match that's waiting, or else a place that the next one can't come before.
inline fn Finder.earliest(self) -> Int {
  claim result == @first_place()

  if @next < @count { return @found[@next] }
  if @list.size() <= 0 { return no_match }
  Int(@list.entries[@list.at] & @place_mask) - @offset
}

inline fn Finder.pass_match(edit self, _all: Titles, from: ProofOnly<Int>) {
  require @next < @count
  proved require @is_at(_all.units, from)

  claim @next == old @next + 1 and @count == old @count
  claim @list.at == old @list.at and @list.end == old @list.end
  claim @slots == old @slots and @is_at(_all.units, (old self).first_place() + 1)

  @next += 1
}

// Checks the next batch of places, which may all turn out not to match.
simd fn Finder.find_more(edit self, all: Titles, from: ProofOnly<Int>) {
  require @next == @count, @list.size() > 0
  proved require @is_at(all.units, from)

  claim @list.at > old @list.at and @list.end == old @list.end
  claim @slots == old @slots and @is_at(all.units, from)

  spec lookup = @lookup(all.units)
  spec first = @first_place()
  var list = copy @list, candidates: Size = 0
  for row in 0..max_rows {
    invariant list.end == @list.end and list.at == @list.at + row * entries_per_row

    // Every match among the entries that have been passed is a candidate.
    invariant lookup.has_candidates(@found[..candidates], first, list.at)

    if candidates >= batch_size or list.size() <= 0 { break }

    list.entries.prefetch(list.at + 4 * entries_per_row)
    list.entries.prefetch(list.at + 4 * entries_per_row + entries_per_row / 2)
    spec var lanes_done = 0
    var lanes = list.fitting()
    while lanes != 0 {
      invariant every k in 0..64 {
        has_bit(lanes, k) == (lanes_done <= k < entries_per_row and lookup.is_fitting(list.at + k))
      }

      lane = masks.first_set_bit(lanes)
      proof passes_lanes(lookup, @found[..candidates], first, list.at, lanes, lanes_done, lane)
      proof takes_entry(lookup, @found[..candidates], first, list.at + lane)
      start = Int(list.entries[list.at + lane] & @place_mask) - @offset
      lanes = masks.clear_first_set_bit(lanes)
      spec lanes_done = lane + 1
      if start < 0 { continue }

      all.units.prefetch(start)
      @found[candidates] = u32(start)
      candidates += 1
    }

    proof passes_lanes(
      lookup,
      @found[..candidates],
      first,
      list.at,
      lanes,
      lanes_done,
      entries_per_row,
    )
    list.at += entries_per_row
  }

  count = keep_matches(
    edit @found,
    candidates,
    all,
    @slots,
    proof_only(first),
    proof_only(lookup.start_at(list.at)),
  )
  for start in @found[..count] { all.prefetch_span(start) }
  proof resumes(lookup, @found[..count], first, list.at, from)
  (@list.at, @next, @count) = (list.at, 0, count)
}

// Moves the places that match to the front, and returns how many they are.
inline fn keep_matches(
  edit found: Batch,
  candidates: Size,
  all: Titles,
  slots: [Slot],
  from: ProofOnly<Int>,
  to: ProofOnly<Int>,
) -> Size {
  require candidates <= found.size
  proved require pattern.has_no_space(slots)
    and slots.size > 0
    and (every start in found[..candidates] { start < all.size() })
  proved require leave_out_no_match(slots, all.units, found[..candidates], from, to)

  claim result <= candidates and leave_out_no_match(slots, all.units, found[..result], from, to)
  claim every start in found[..result] { pattern.fits(slots, all.units, start) }

  spec given = found[..candidates]
  var count: Size = 0
  for k in 0..candidates {
    invariant count <= k and every i in k..candidates { found[i] == given[i] }
    invariant leave_out_no_match(slots, all.units, found[..count], from, until(given, k, to))

    start = found[k]

    found[count] = start
    count += Int(is_match(all, start, slots))
  }

  count
}

// No slot accepts a separator, so this never reads past the end of the title.
inline fn is_match(all: Titles, start: Size, slots: [Slot]) -> Bool {
  proved require start < all.size() and slots.size > 0 and pattern.has_no_space(slots)

  claim result == pattern.fits(slots, all.units, start)

  units = all.units[start..]
  for offset, slot in slots {
    if not slot.accepts(units[offset]) { return false }
  }

  true
}
