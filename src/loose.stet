// Finds a query's matches in the titles that have loose letters, such as 살인자ㅇ난감. A keyboard
// runs those into their neighbors, so such a title is also compared key by key.
//
// Few titles have any. So their places are only listed by their first key, each with a signature of
// the keys from there on, and a search goes through one list's signatures a vector at a time.

import ./keyboard
import ./keystrokes { keys_from }
import ./pattern { Query }
import ./titles { Titles, block_size, separator }

part proofs/loose

const bits_per_key = 5
const list_count = 1 << bits_per_key

// The place of each unit in a title that has a loose letter, in the list for its first key. There
// are no lists until there's such a title.
pub type Listing { lists: List<Places> } where lists.size == 0 or lists.size == list_count

// Places in order, and their signatures.
type Places { places: List<Size> = [], signatures: List<u32> = [] }
  where places.size == signatures.size

pub fn Listing.new() -> Listing { Listing { lists: [] } }

// Lists a title that has a loose letter. Its units are those from `first` on.
pub fn Listing.add(edit self, units: [u16], first: Size) {
  require first <= units.size

  if @lists.is_empty() { @lists = List.filled(list_count, Places {}) }

  var signatures = List.filled(units.size - first + 1, u32(0))
  for i, unit in reverse units[first..] {
    signatures[i] = signature_of(keyboard.keys_of(unit).all(), signatures[i + 1])
  }

  for at in first..units.size {
    signature = signatures[at - first]
    @lists[signature % list_count].push(at, signature)
  }
}

inline fn Places.push(edit self, at: Size, signature: u32) {
  @places.push(at)
  @signatures.push(signature)
}

// A signature has the low bits of as many keys as fit, with the first key's lowest. `rest` is the
// signature of the keys that follow these.
inline fn signature_of(keys: [Int], rest: u32) -> u32 {
  var signature = rest
  for key in reverse keys {
    signature = (signature <<% bits_per_key) | u32(key.floor_mod(1 << bits_per_key))
  }

  signature
}

// The number of units in the match by keys that starts at `at`, or 0 if none does.
pub spec fn size_at(all: Titles, query: Query, at: Int) -> Int {
  if all.is_loose(at) { keystrokes.size_by_keys(query.keys, all.units, at) } else { 0 }
}

// Returns the number of units from `at` on that a query's keys reach, or 0 if they have other keys.
pub fn reach(all: Titles, query: Query, at: Size) -> Size {
  require at < all.size()

  claim result == keystrokes.size_by_keys(query.keys, all.units, at)

  var rest = query.keys[..]
  for count, unit in all.units[at..] {
    if unit == separator { break }

    keys = keyboard.keys_of(unit)
    if keys.all().starts_with(rest) { return count + 1 }
    rest = rest.strip_prefix(keys.all()) else break
  }

  0
}

// Goes through a query's matches by keys, in order.
pub type Finder {
  // Where the next match starts, or the titles' size if there's none.
  pub readonly at: Size,
  // The first of the listed places that hasn't been looked at.
  next: Size = 0,
  // A match has the bits of `signature` that are set in `known`.
  signature: u32 = 0,
  known: u32 = 0,
}

pub inline fn Finder.new(all: Titles, query: Query) -> Finder {
  if all.loose.lists.is_empty() { return Finder { at: all.size() } }

  known = u32((1 << min(query.keys.size * bits_per_key, 32)) - 1)
  var finder = Finder { at: 0, signature: signature_of(query.keys, 0), known }
  finder.advance(all, query)
  finder
}

// Moves on to the next match.
pub simd fn Finder.advance(edit self, all: Titles, query: Query) {
  list = all.loose.lists[@signature % list_count]
  (wanted, known) = (@signature, @known)
  while list.signatures[@next..].find_where(each => ((each ^ wanted) & known) == 0)
      is some(skipped) {
    (@at, @next) = (list.places[@next + skipped], @next + skipped + 1)
    if reach(all, query, @at) > 0 { return }
  }

  @at = all.size()
}

// Passes the matches in the block at `start`, and returns a bit for each.
pub inline fn Finder.pass_block(edit self, all: Titles, query: Query, start: Size) -> u64 {
  var lanes: u64 = 0
  while @at < min(start + block_size, all.size()) {
    lanes |= u64(1) << (@at - start)
    @advance(all, query)
  }

  lanes
}
