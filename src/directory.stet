// Finds the titles that take just the keys that a query does. One of those may be the last of a
// million that begin with the query, and this saves going through the others.

import ./keyboard
import ./marked { Marked }
import ./titles { Titles, separator }

// The titles among the first `listed` units.
pub type Directory {
  // Each title, by its keys and the number of its marks.
  all: Lists = [[]; list_count],
  // Each title that has marks, by its keys alone.
  with_marks: Lists = [[]; list_count],
  pub readonly listed: Size = 0,
}
  claim are_before(@all, @listed) and are_before(@with_marks, @listed)

const list_count = 256

// Titles in order, each in the list that its hash picks.
type Lists = [List<Entry>; list_count]

// The place where a title starts, and its hash.
data Entry { first: Size, hash: u32 }

spec fn are_before(lists: Lists, end: Int) -> Bool {
  every list in lists {
    every entry in list { entry.first < end }
  }
}

pub fn Directory.new() -> Directory {
  claim result.listed == 0

  Directory {}
}

// Lists the titles that have been added since the last call.
pub fn Directory.update(edit self, bare: Titles, marked: Marked) {
  claim @listed <= max(old @listed, bare.size())

  var first = @listed, hash: u32 = 0
  for at in first..bare.size() {
    unit = bare.units[at]
    if unit == separator {
      mark_count = marked.mark_count(bare.title_at(at))
      counted = hash +% u32.wrap(mark_count)
      @all[counted % list_count].push(Entry { first, hash: counted })
      if mark_count > 0 { @with_marks[hash % list_count].push(Entry { first, hash }) }
      (first, hash) = (at + 1, 0)
    } else {
      hash = hash +% unit_hashes[unit]
    }
  }

  @listed = first
}

// Visits the start of each title that may have these keys and that many marks, in order,
// until `visit` returns false. With no count, it may have any number but 0. Some have those keys in
// another order, and a few have others.
pub inline fn Directory.each_candidate(
  self,
  keys: [Int],
  mark_count: Int?,
  visit: fn(Size) -> Bool,
) {
  hash = hash_of(keys) +% u32.wrap(mark_count else 0)
  lists = if mark_count is none { @with_marks } else { @all }
  for entry in lists[hash % list_count] {
    if entry.hash == hash and not visit(entry.first) { return }
  }
}

// This is a sum, so it doesn't depend on how the keys are divided into characters.
fn hash_of(keys: [Int]) -> u32 {
  var sum: u32 = 0
  for key in keys { sum = sum +% scrambled(u32.wrap(key)) }
  sum
}

fn scrambled(key: u32) -> u32 {
  spread = key *% 0x9e37_79b1
  mixed = (spread ^ (spread >> 15)) *% 0x85eb_ca6b
  mixed ^ (mixed >> 13)
}

const unit_hashes = all_unit_hashes()

fn all_unit_hashes() -> [u32; 1 << 16] {
  var all = [u32(0); 1 << 16]
  for unit in 0..1 << 16 { all[unit] = hash_of(keyboard.keys_of(u16(unit)).all()) }
  all
}
