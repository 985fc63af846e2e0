// Says what the posting lists hold, and why counting and then filing makes them.

part of postings

// The number of places before `at` that are filed in a bucket.
spec fn filed_before(units: [u16], bucket: Int, at: Int) -> Int {
  claim 0 <= result <= max(at, 0)

  if at <= 0 {
    0
  } else {
    filed_before(units, bucket, at - 1) + Int(buckets.is_filed(units, at - 1, bucket))
  }
}

spec fn list_size(units: [u16], bucket: Int) -> Int { filed_before(units, bucket, units.size) }

spec fn list_start(units: [u16], bucket: Int) -> Int {
  claim result >= 0

  if bucket <= 0 { 0 } else { list_start(units, bucket - 1) + list_size(units, bucket - 1) }
}

proof fn places_only_grow(units: [u16], bucket: Int, from: Int, to: Int) {
  require from <= to

  claim filed_before(units, bucket, from) <= filed_before(units, bucket, to)
}

proof fn lists_are_in_order(units: [u16], first: Int, last: Int) {
  require first <= last

  claim list_start(units, first) <= list_start(units, last)
}

proof fn adds_up_lists(units: [u16], counts: [u32]) {
  require every bucket in 0..counts.size { counts[bucket] == list_size(units, bucket) }

  claim list_start(units, counts.size) == counts.sum()
}

spec fn is_padded(units: [u16]) -> Bool {
  titles.block_size <= units.size < (1 << 31) + titles.block_size
    and every at in units.size - titles.block_size..units.size { not buckets.is_inside(units, at) }
}

proof fn files_nothing_more(units: [u16], at: Int) {
  require is_padded(units), at >= units.size - titles.block_size

  claim every bucket in 0..bucket_count {
    filed_before(units, bucket, at) == list_size(units, bucket)
  }
}

// How many of a bucket's places are done, if each kind of bucket has got as far as it says.
spec fn done(units: [u16], bucket: Int, own_done: Int, runs_done: Int) -> Int {
  filed_before(units, bucket, if buckets.is_run(bucket) { runs_done } else { own_done })
}

spec fn are_counts(counts: [u32], units: [u16], own_done: Int, runs_done: Int) -> Bool {
  every bucket, count in counts { count == done(units, bucket, own_done, runs_done) }
}

spec fn are_cursors(cursors: [u32], units: [u16], own_done: Int, runs_done: Int) -> Bool {
  every bucket, cursor in cursors {
    cursor == list_start(units, bucket) + done(units, bucket, own_done, runs_done)
  }
}

// Whether an entry has the bucket's place of that rank, and the top of its signature.
spec fn is_entry(entry: u32, units: [u16], place_mask: u32, bucket: Int, rank: Int) -> Bool {
  opaque

  at = entry & place_mask
  buckets.is_filed(units, at, bucket)
    and filed_before(units, bucket, at) == rank
    and ((entry ^ buckets.signature_at(units, at, buckets.is_run(bucket))) & ~place_mask) == 0
}

spec fn has_list(entries: [u32], units: [u16], place_mask: u32, bucket: Int, count: Int) -> Bool {
  start = list_start(units, bucket)
  every i in start..start + count {
    i < entries.size and is_entry(entries[i], units, place_mask, bucket, i - start)
  }
}

spec fn has_lists(
  entries: [u32],
  units: [u16],
  place_mask: u32,
  own_done: Int,
  runs_done: Int,
) -> Bool {
  every bucket in 0..bucket_count {
    has_list(entries, units, place_mask, bucket, done(units, bucket, own_done, runs_done))
  }
}

// Whether every entry has room for its place, and the lists for every entry.
spec fn has_room(units: [u16], place_mask: u32, entries: [u32]) -> Bool {
  is_padded(units)
    and units.size - titles.block_size <= place_mask
    and (place_mask & (place_mask +% 1)) == 0
    and list_start(units, bucket_count) < 1 << 32
    and entries.size == list_start(units, bucket_count) + entries_per_row
}

proof fn mask_keeps_places(size: Int, place_mask: u32) {
  require 0 <= size < 1 << 31, place_mask == (1 << u64(size).bit_width()) - 1

  claim size <= place_mask and (place_mask & (place_mask +% 1)) == 0
}

proof fn entry_keeps_both(signature: u32, at: u32, place_mask: u32) {
  require at <= place_mask, (place_mask & (place_mask +% 1)) == 0

  spec entry = (signature & ~place_mask) | at
  claim (entry & place_mask) == at and ((entry ^ signature) & ~place_mask) == 0
}

// Which places and which kind of bucket some filings are for. A block's own buckets go before its
// runs'.
spec data Block { units: List<u16>, at: Int, by_run: Bool }

spec fn Block.size(self) -> Int { @units.size - titles.block_size }

spec fn Block.own_done(self, lane: Int) -> Int {
  @at + if @by_run { buckets.step } else { lane }
}

spec fn Block.runs_done(self, lane: Int) -> Int {
  @at + if @by_run { lane } else { 0 }
}

spec fn Block.done(self, bucket: Int, lane: Int) -> Int {
  done(@units, bucket, @own_done(lane), @runs_done(lane))
}

spec fn Block.has(self, filings: Filings) -> Bool {
  is_padded(@units) and 0 <= @at < @size() and filings.are_for(@units, @at, @by_run)
}

spec fn Block.is_filed_to(
  self,
  lane: Int,
  place_mask: u32,
  cursors: [u32],
  entries: [u32],
) -> Bool {
  are_cursors(cursors, @units, @own_done(lane), @runs_done(lane))
    and has_lists(entries, @units, place_mask, @own_done(lane), @runs_done(lane))
}

proof fn skips_lanes(block: Block, filings: Filings, from: Int, to: Int) {
  require block.has(filings),
    0 <= from <= to <= buckets.step,
    every k in from..to { not has_bit(filings.lanes, k) }

  claim every bucket in 0..bucket_count { block.done(bucket, to) == block.done(bucket, from) }
}

proof fn files_lane(block: Block, filings: Filings, from: Int, lane: Int) {
  require block.has(filings), 0 <= from <= lane, has_bit(filings.lanes, lane)
  require every k in from..lane { not has_bit(filings.lanes, k) }

  spec (at, filed) = (block.at + lane, filings.buckets[lane])
  claim lane < buckets.step
    and at < block.size()
    and buckets.is_filed(block.units, at, filed)
    and buckets.is_run(filed) == block.by_run
  claim block.done(filed, from) == filed_before(block.units, filed, at)
  claim every bucket in 0..bucket_count {
    block.done(bucket, lane + 1) == block.done(bucket, from) + Int(bucket == filed)
  }

  skips_lanes(block, filings, from, lane)
}

proof fn files_entry(
  block: Block,
  filings: Filings,
  from: Int,
  lane: Int,
  place_mask: u32,
  cursors: [u32],
  entries: [u32],
) {
  require block.has(filings), 0 <= from <= lane, has_bit(filings.lanes, lane)
  require every k in from..lane { not has_bit(filings.lanes, k) }
  require cursors.size == bucket_count,
    has_room(block.units, place_mask, entries),
    block.is_filed_to(from, place_mask, cursors, entries)

  spec (at, filed) = (block.at + lane, filings.buckets[lane])
  spec cursor = cursors[filed]
  claim lane < buckets.step and at < 1 << 31 and cursor < list_start(block.units, bucket_count)
  claim block.is_filed_to(
    lane + 1,
    place_mask,
    cursors.with_item_at(filed, u32(cursor + 1)),
    entries.with_item_at(cursor, (filings.signatures[lane] & ~place_mask) | u32(at)),
  )

  files_lane(block, filings, from, lane)
  units = block.units
  places_only_grow(units, filed, at + 1, units.size)
  lists_are_in_order(units, filed + 1, bucket_count)
  entry = (filings.signatures[lane] & ~place_mask) | u32(at)
  entry_keeps_both(filings.signatures[lane], u32(at), place_mask)

  prove every bucket in 0..bucket_count {
    has_list(
      entries.with_item_at(cursor, entry),
      units,
      place_mask,
      bucket,
      block.done(bucket, lane + 1),
    )
  } by {
    places_only_grow(
      units,
      bucket,
      if buckets.is_run(bucket) { block.runs_done(from) } else { block.own_done(from) },
      units.size,
    )
    if bucket < filed { lists_are_in_order(units, bucket + 1, filed) }
    if bucket > filed { lists_are_in_order(units, filed + 1, bucket) }
  }
}
