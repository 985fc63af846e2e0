// Finds a query's matches in the titles that have loose letters, such as 살인자ㅇ난감. A keyboard
// runs those into their neighbors, so such a title is also compared key by key.
//
// Few titles have any. So their places are only listed by their first key, each with a signature of
// the keys from there on, and a search goes through one list's signatures a vector at a time.

import bitset { BitSet }
import ./keyboard
import ./keystrokes { keys_from }
import ./pattern { Query }
import ./reading
import ./titles { Titles, block_size, separator }

part proofs/loose

const bits_per_key = 5
const list_count = 1 << bits_per_key

// The place of each unit in a title that has a loose letter, in the list for its first key. There
// are no lists until there's such a title. `firsts` has the place where each of those titles
// starts.
pub type Listing { lists: List<Places>, firsts: BitSet = BitSet() }
  where lists.size == 0 or lists.size == list_count
  claim every number, list in @lists { list.is_in_order(number) }

// Places in order, and their signatures.
type Places { places: List<Size> = [], signatures: List<u32> = [] }
  where places.size == signatures.size

pub fn Listing.new() -> Listing {
  claim result.is_for([], [], 0)

  Listing { lists: [] }
}

// Lists a title that has a loose letter. Its units are those from `first` on.
internal fn Listing.add(edit self, units: [u16], first: Size) {
  require first <= units.size
  proved require @is_before(first) and every at in first..units.size { units[at] != separator }

  claim @extends(old self, units, first, units.size)

  @firsts.add(first)
  var signatures = List.filled(units.size - first + 1, u32(0))
  for i, unit in reverse units[first..] {
    invariant every k in i..signatures.size { signatures[k] == signature_at(units, first + k) }

    proof signs_unit(units, first + i)
    signatures[i] = signature_of(keyboard.keys_of(unit).all(), signatures[i + 1])
  }

  for at in first..units.size {
    invariant @extends(old self, units, first, at)

    @push(at, signatures[at - first])
  }
}

// Whether the title that starts at `first` has a loose letter.
pub inline fn Listing.has_title(self, first: Size) -> Bool { @firsts.has(first) }

inline fn Listing.push(edit self, at: Size, signature: u32) {
  proved require @is_before(at)

  claim every place: Int {
    every bits: u32 {
      @has(place, bits) == ((old self).has(place, bits) or place == at and bits == signature)
    }
  }

  if @lists.is_empty() { @lists = List.filled(list_count, Places {}) }

  prove every i, place in @lists[signature % list_count].places {
    (old self).has(place, @lists[signature % list_count].signatures[i]) and place < at
  }

  @lists[signature % list_count].push(at, signature)
}

inline fn Places.push(edit self, at: Size, signature: u32) {
  @places.push(at)
  @signatures.push(signature)
}

// A signature has the low bits of as many keys as fit, with the first key's lowest. `rest` is the
// signature of the keys that follow these.
inline fn signature_of(keys: [Int], rest: u32) -> u32 {
  claim result == signed(keys, rest)

  var signature = rest
  for key in reverse keys {
    signature = (signature <<% bits_per_key) | u32(key.floor_mod(1 << bits_per_key))
  }

  signature
}

// The number of units in the match by keys that starts at `at`, or 0 if none does.
pub spec fn size_at(all: Titles, query: Query, at: Int) -> Int {
  claim result >= 0 and (result == 0 or all.is_loose(at) and 0 <= at < all.size())

  if all.is_loose(at) { keystrokes.size_by_keys(query.keys, all.units, at) } else { 0 }
}

// Returns the number of units from `at` on that a query's keys reach, or 0 if they have other keys.
pub fn reach(all: Titles, query: Query, at: Size) -> Size {
  require at < all.size()

  claim result == keystrokes.size_by_keys(query.keys, all.units, at)

  var rest = query.keys[..]
  for count, unit in all.units[at..] {
    // What's left of the query has to match what's left of the title.
    invariant rest.size > 0
    invariant query.keys.is_prefix_of(keys_from(all.units, at))
      == rest.is_prefix_of(keys_from(all.units, at + count))
    invariant keystrokes.reached(all.units, at, query.keys.size)
      == count + keystrokes.reached(all.units, at + count, rest.size)

    if unit == separator { break }

    keys = keyboard.keys_of(unit)
    if keys.all().starts_with(rest) { return count + 1 }
    rest = rest.strip_prefix(keys.all()) else break
  }

  0
}

// Goes through a query's matches by keys, in order.
pub type Finder {
  // Where the next match starts, or the titles' size if there's none.
  pub readonly at: Size,
  // The first of the listed places that hasn't been looked at.
  next: Size = 0,
  // A match has the bits of `signature` that are set in `known`.
  signature: u32 = 0,
  known: u32 = 0,
}

// Whether the matches that the finder has still to give are just those from `from` on.
pub spec fn Finder.is_at(self, all: Titles, query: Query, from: Int) -> Bool {
  min(from, all.size()) <= @at <= all.size()
    and (every at in from..@at { size_at(all, query, at) == 0 })
    and (@at == all.size() or size_at(all, query, @at) > 0 and @resumes_at(all, query, @at + 1))
}

pub inline fn Finder.new(all: Titles, query: Query) -> Finder {
  claim result.is_at(all, query, 0)

  proof lists_every_match(all, query)
  if all.loose.lists.is_empty() { return Finder { at: all.size() } }

  proof counts_bits(query.keys.size)
  known = u32((1 << min(query.keys.size * bits_per_key, 32)) - 1)
  var finder = Finder { at: 0, signature: signature_of(query.keys, 0), known }
  finder.find(all, query, proof_only(0))
  finder
}

// Moves on to the next match.
internal inline fn Finder.advance(edit self, all: Titles, query: Query) {
  proved require @at < all.size() and @is_at(all, query, @at)

  claim @at > old @at
  claim @is_at(all, query, old @at + 1)

  passed = @at
  @find(all, query, proof_only(passed + 1))

  // The claims rule this out, but `stet add` doesn't wait for them to show that a loop ends.
  if @at <= passed { never }
}

simd fn Finder.find(edit self, all: Titles, query: Query, from: ProofOnly<Int>) {
  proved require @resumes_at(all, query, from)

  claim @is_at(all, query, from)

  list = all.loose.lists[@signature % list_count]
  (wanted, known) = (@signature, @known)
  proof has_every_match(all, query, list, wanted, known)
  var next = @next
  while list.signatures[next..].find_where(each => ((each ^ wanted) & known) == 0)
      is some(skipped) {
    invariant @next <= next <= list.places.size
    invariant every i in @next..next { size_at(all, query, list.places[i]) == 0 }
    decreases list.places.size - next

    at = list.places[next + skipped]
    next += skipped + 1
    if reach(all, query, at) > 0 {
      (@at, @next) = (at, next)
      return
    }
  }

  @at = all.size()
}

// Passes the matches in the block at `start`, and returns a bit for each.
internal inline fn Finder.pass_block(edit self, all: Titles, query: Query, start: Size) -> u64 {
  proved require @is_at(all, query, start)

  claim every k in 0..64 { has_bit(result, k) == (size_at(all, query, start + k) > 0) }
  claim @is_at(all, query, start + block_size)

  var lanes: u64 = 0
  while @at < min(start + block_size, all.size()) {
    invariant every k in 0..64 {
      has_bit(lanes, k) == (start + k < @at and size_at(all, query, start + k) > 0)
    }

    decreases all.size() - @at

    lanes |= u64(1) << (@at - start)
    @advance(all, query)
  }

  lanes
}
