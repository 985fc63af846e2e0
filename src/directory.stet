// Finds the titles that take just the keys that a query does. One of those may be the last of a
// million that begin with the query, and this saves going through the others.

import ./keyboard
import ./marks
import ./pattern { Query }
import ./titles { Titles, separator }

const list_count = 256

// Each title among the first `listed` units, in order, in the list that its hash picks.
pub type Directory {
  lists: [List<Entry>; list_count] = [[]; list_count],
  pub readonly listed: Size = 0,
}
  claim every list in @lists {
    every entry in list { entry.first < @listed }
  }

// The place where a title starts, and the hash of its keys.
data Entry { first: Size, hash: u32 }

pub fn Directory.new() -> Directory {
  claim result.listed == 0

  Directory {}
}

// Lists the titles that have been added since the last call.
pub fn Directory.update(edit self, all: Titles) {
  claim @listed <= max(old @listed, all.size())

  var first = @listed, hash: u32 = 0
  for at in first..all.size() {
    unit = all.units[at]
    if unit == separator {
      @lists[hash % list_count].push(Entry { first, hash })
      (first, hash) = (at + 1, 0)
    } else {
      hash = hash +% unit_hashes[unit]
    }
  }

  @listed = first
}

// Visits the start of each title that may have the query's keys, in order, until `visit` returns
// false. Some have those keys in another order, and a few have others.
pub inline fn Directory.each_candidate(self, query: Query, visit: fn(Size) -> Bool) {
  hash = hash_of(query.keys)
  for entry in @lists[hash % list_count] {
    if entry.hash == hash and not visit(entry.first) { return }
  }
}

// This is a sum, so it doesn't depend on how the keys are divided into characters. It leaves out
// a query's marks, since the titles are without theirs.
fn hash_of(keys: [Int]) -> u32 {
  var sum: u32 = 0
  for key in keys {
    if not marks.is_mark(key) { sum = sum +% scrambled(u32.wrap(key)) }
  }

  sum
}

fn scrambled(key: u32) -> u32 {
  spread = key *% 0x9e37_79b1
  mixed = (spread ^ (spread >> 15)) *% 0x85eb_ca6b
  mixed ^ (mixed >> 13)
}

const unit_hashes = all_unit_hashes()

fn all_unit_hashes() -> [u32; 1 << 16] {
  var all = [u32(0); 1 << 16]
  for unit in 0..1 << 16 { all[unit] = hash_of(keyboard.keys_of(u16(unit)).all()) }
  all
}
