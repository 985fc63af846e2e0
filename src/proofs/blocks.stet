// Why shuffling a group of lanes by a table keeps just the bytes that are wanted, in order.

part of blocks

// How many of the first `count` lanes have their bits set.
pub spec fn rank(lanes: u64, count: Int) -> Int {
  claim 0 <= result <= max(count, 0)

  if count <= 0 { 0 } else { rank(lanes, count - 1) + Int(has_bit(lanes, count - 1)) }
}

pub proof fn rank_counts_ones(lanes: u64) {
  claim rank(lanes, 64) == lanes.count_ones()

  prove lanes.count_ones() == range_list(0, 64).count(k => has_bit(lanes, k))
}

spec fn is_compacting(order: Order, kept: u64, first_lane: Int, count: Int) -> Bool {
  require count <= 8

  every k in 0..count {
    if has_bit(kept, k) {
      rank(kept, k) < rank(kept, count) and order[rank(kept, k)] == first_lane + k
    }
  }
}

proof fn compacts_group(row: Row, kept: u64, group: Int, order: Order, shuffled: [u8]) {
  require 0 <= group < 8, shuffled.size == 16

  spec selector = u8.wrap(kept >> (8 * group))

  require is_compacting(order, selector, 8 * (group % 2), 8)
  require every k in 0..16 { shuffled[k] == row[group / 2 * 16 + order[k]] }

  claim rank(kept, 8 * group + 8) == rank(kept, 8 * group) + selector.count_ones()
  claim compacted(row, kept, 8 * group + 8)
    == compacted(row, kept, 8 * group) + shuffled[..selector.count_ones()]

  prove every k in 0..8 { has_bit(selector, k) == has_bit(kept, 8 * group + k) }
  prove every k in 0..=8 {
    rank(kept, 8 * group + k) == rank(kept, 8 * group) + rank(selector, k)
  }

  prove every k in 0..=8 {
    compacted(row, kept, 8 * group + k)
      == compacted(row, kept, 8 * group) + shuffled[..rank(selector, k)]
  }
}

// The number of bytes that `interleave` writes for the first `count` lanes.
spec fn cells_size(kept: u64, wide: u64, count: Int) -> Int {
  claim 0 <= result <= 3 * max(count, 0)

  if count <= 0 {
    0
  } else {
    cells_size(kept, wide, count - 1) + cell_size(kept, wide, count - 1)
  }
}

spec fn cell_size(kept: u64, wide: u64, k: Int) -> Int {
  if not has_bit(kept, k) { 0 } else if has_bit(wide, k) { 3 } else { 1 }
}

proof fn cells_size_counts_ones(kept: u64, wide: u64) {
  claim cells_size(kept, wide, 64) == kept.count_ones() + 2 * (kept & wide).count_ones()

  prove every k in 0..=64 {
    cells_size(kept, wide, k) == rank(kept, k) + 2 * rank(kept & wide, k)
  }

  rank_counts_ones(kept & wide)
}

spec fn is_interleaving(order: Order, kept: u64, wide: u64, count: Int) -> Bool {
  require count <= 4

  every k in 0..count {
    at = cells_size(kept, wide, k)
    at + cell_size(kept, wide, k) <= cells_size(kept, wide, count)
      and (not has_bit(kept, k) or order[at] == 4 * k)
      and (cell_size(kept, wide, k) < 3
        or order[at + 1] == 4 * k + 1 and order[at + 2] == 4 * k + 2)
  }
}

spec fn are_cells(
  cells: [u8; 4 * lane_count],
  first: Row,
  second: Row,
  third: Row,
  count: Int,
) -> Bool {
  require count <= lane_count

  every k in 0..count {
    cells[4 * k] == first[k] and cells[4 * k + 1] == second[k] and cells[4 * k + 2] == third[k]
  }
}

proof fn interleaves_group(
  first: Row,
  second: Row,
  third: Row,
  cells: [u8; 4 * lane_count],
  kept: u64,
  wide: u64,
  group: Int,
  selector: u64,
  order: Order,
  shuffled: [u8],
) {
  require 0 <= group < 16, shuffled.size == 16, are_cells(cells, first, second, third, lane_count)
  require every k in 0..4 {
    has_bit(selector >> 4, k) == has_bit(kept, 4 * group + k)
      and has_bit(selector, k) == has_bit(wide, 4 * group + k)
  }

  require is_interleaving(order, selector >> 4, selector, 4)
  require every k in 0..16 { shuffled[k] == cells[16 * group + order[k]] }

  spec size = cells_size(selector >> 4, selector, 4)
  spec before = interleaved(first, second, third, kept, wide, 4 * group)
  claim cells_size(kept, wide, 4 * group + 4) == cells_size(kept, wide, 4 * group) + size
  claim interleaved(first, second, third, kept, wide, 4 * group + 4) == before + shuffled[..size]

  prove every k in 0..=4 {
    cells_size(kept, wide, 4 * group + k)
      == cells_size(kept, wide, 4 * group) + cells_size(selector >> 4, selector, k)
  }

  prove every k in 0..4 {
    shuffled[cells_size(selector >> 4, selector, k)..cells_size(selector >> 4, selector, k + 1)]
      == cell(first, second, third, kept, wide, 4 * group + k)
  }
}

proof fn compacting_is_right(half: Int, selector: u8) {
  require 0 <= half <= 1

  claim is_compacting(compacting[half][selector], selector, 8 * half, 8)
}

proof fn interleaving_is_right(selector: u8) {
  claim is_interleaving(interleaving[selector], u64(selector) >> 4, selector, 4)
  claim interleaved_sizes[selector] == cells_size(u64(selector) >> 4, selector, 4)
}

// Whether lane `k` is one of the three from a start on.
pub spec fn is_in_three(starts: u64, k: Int) -> Bool {
  has_bit(starts, k) or has_bit(starts, k - 1) or has_bit(starts, k - 2)
}

pub proof fn spreads_over_three(starts: u64) {
  require every k in 0..64 {
    not has_bit(starts, k) or not has_bit(starts, k - 1) and not has_bit(starts, k - 2)
  }

  claim every k in 0..64 { has_bit(starts *% 0b111, k) == is_in_three(starts, k) } by bits
}
