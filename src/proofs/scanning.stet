// Why a scan passes over no match, and why one addition counts a block's titles.

part of scanning

// Whether the first `count` patterns have their starts.
spec fn Starts.has_patterns(self, all: Titles, query: Query, at: Int, count: Int) -> Bool {
  every number in 0..min(count, query.patterns.size) {
    every k in 0..64 {
      has_bit(@by_pattern[number], k) == pattern.fits(query.patterns[number], all.units, at + k)
    }
  }
}

spec fn Starts.are_for(self, all: Titles, query: Query, at: Int) -> Bool {
  opaque

  @has_patterns(all, query, at, query.patterns.size) and every k in 0..64 {
    has_bit(@by_keys, k) == (loose.size_at(all, query, at + k) > 0)
  }
}

proof fn passes_lanes(all: Titles, query: Query, from: Int, at: Int, starts: u64, lane: Int) {
  require finds_nothing(all, query, from, at),
    lane <= 64,
    every k in 0..lane { not has_bit(starts, k) }
  require every k in 0..64 {
    has_bit(starts, k) == (at + k >= from and is_match(all, query, at + k))
  }

  claim every place in from..at + lane { results.size_at(all, query, place) == 0 }
}

// The carry into each lane of that addition.
spec fn carries_of(starts: u64, separators: u64, carry: u64) -> u64 {
  (~separators +% starts +% carry) ^ ~separators ^ starts
}

proof fn carries_on(starts: u64, separators: u64, carry: u64) {
  require (starts & separators) == 0, carry <= 1

  spec carries = carries_of(starts, separators, carry)
  spec ends = ends_of_matches(starts, separators, carry).0
  spec carried = ends_of_matches(starts, separators, carry).1
  spec passed = ~separators & (starts | carries)
  claim carries == ((passed <<% 1) | carry)
    and carried == passed >> 63
    and ends == (carries & separators) by bits
}

proof fn counts_block(
  all: Titles,
  query: Query,
  at: Int,
  starts: u64,
  separators: u64,
  carry: u64,
) {
  require at >= 0, carry == Int(has_matched(all, query, at))
  require every k in 0..64 { has_bit(starts, k) == is_match(all, query, at + k) }
  require every k in 0..64 {
    has_bit(separators, k) == (all.units.get(at + k) == titles.separator)
  }

  spec ends = ends_of_matches(starts, separators, carry).0
  spec carried = ends_of_matches(starts, separators, carry).1
  claim carried == Int(has_matched(all, query, at + 64))
  claim found(all, query, at + 64).size + carry
    == found(all, query, at).size + ends.count_ones() + carried

  carries_on(starts, separators, carry)
  carries = carries_of(starts, separators, carry)

  prove every k in 0..64 { has_bit(carries, k) == has_matched(all, query, at + k) }

  prove every k in 0..=64 {
    found(all, query, at + k).size + carry
      == found(all, query, at).size + blocks.rank(ends, k) + Int(has_matched(all, query, at + k))
  }

  blocks.rank_counts_ones(ends)
}

proof fn ends_at_separator(all: Titles, query: Query, at: Int) {
  require all.size() <= at <= all.size() + block_size

  claim not has_matched(all, query, at) and found(all, query, at) == found(all, query, all.size())

  all.is_padded()
}
