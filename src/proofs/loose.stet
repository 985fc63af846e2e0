// Says which places are listed, and why a finder's list has every match by keys.

part of loose

spec fn signed(keys: [Int], rest: u32) -> u32 {
  key = keys.first() else return rest
  (signed(keys[1..], rest) <<% bits_per_key) | u32(key.floor_mod(1 << bits_per_key))
}

spec fn signature_at(units: [u16], at: Int) -> u32 { signed(keys_from(units, at), 0) }

// The bits of a signature that its first `count` keys decide.
spec fn bits_of(count: Int) -> u32 {
  if count <= 0 { 0 } else { (bits_of(count - 1) <<% bits_per_key) | 31 }
}

spec fn Places.is_in_order(self, number: Int) -> Bool {
  (every i in 0..@places.size {
    every j in 0..i { @places[j] < @places[i] }
  }) and every signature in @signatures { signature % list_count == number }
}

spec fn Places.has(self, at: Int, signature: u32) -> Bool {
  any i, place in @places { place == at and @signatures[i] == signature }
}

spec fn Listing.has(self, at: Int, signature: u32) -> Bool {
  opaque

  @lists.size > 0 and @lists[signature % list_count].has(at, signature)
}

pub spec fn Listing.is_before(self, end: Int) -> Bool {
  every at: Int {
    every signature: u32 { not @has(at, signature) or at < end }
  }
}

// Whether it has what `earlier` had, and the places in `first..end`.
pub spec fn Listing.extends(self, earlier: Listing, units: [u16], first: Int, end: Int) -> Bool {
  every at: Int {
    every signature: u32 {
      @has(at, signature)
        == (earlier.has(at, signature)
          or first <= at < end and signature == signature_at(units, at))
    }
  }
}

// Whether it has just the places before `end` that are in titles with loose letters.
pub spec fn Listing.is_for(self, units: [u16], texts: [List<u8>], end: Int) -> Bool {
  opaque

  claim if result { @is_before(end) }

  every at: Int {
    every signature: u32 {
      @has(at, signature)
        == (at < end
          and titles.is_loose_at(units, texts, at)
          and signature == signature_at(units, at))
    }
  }
}

// A title's keys don't depend on what follows its end.
proof fn keeps_keys(units: [u16], other: [u16], end: Int, at: Int) {
  require 0 <= at <= end <= min(units.size, other.size), units[..end] == other[..end]
  require at < end and units[end - 1] == separator
    or end == units.size and other.get(end) == separator
  decreases end - at

  claim keys_from(units, at) == keys_from(other, at)

  if at < end and units[at] != separator { keeps_keys(units, other, end, at + 1) }
}

pub proof fn Listing.stays_for(self, units: [u16], other: [u16], texts: [List<u8>], end: Int) {
  require 0 <= end <= min(units.size, other.size), units[..end] == other[..end]
  require end == 0 or units[end - 1] == separator, @is_for(units, texts, end)

  claim @is_for(other, texts, end)

  prove every at in 0..end { signature_at(units, at) == signature_at(other, at) } by {
    keeps_keys(units, other, end, at)
  }
}

pub proof fn Listing.takes_title(
  self,
  earlier: Listing,
  units: [u16],
  more: [u16],
  texts: [List<u8>],
  text: [u8],
) {
  spec first = units.size

  require earlier.is_for(units, texts, first), units.is_prefix_of(more)
  require first == 0 or units[first - 1] == separator, texts.size == titles.title_of(units, first)
  require every at in first..more.size { more[at] != separator }
  require @extends(earlier, more, first, if reading.is_loose(text) { more.size } else { first })

  spec (all_units, all_texts) = (more + [separator], texts + [text])
  claim @is_for(all_units, all_texts, more.size + 1)

  earlier.stays_for(units, all_units, texts, first)
  prove every at in 0..first { titles.title_of(all_units, at) < texts.size }

  prove every at in first..=more.size { titles.title_of(all_units, at) == texts.size }
  prove every at in first..more.size { signature_at(more, at) == signature_at(all_units, at) }
}

proof fn signs_in_parts(front: [Int], back: [Int], rest: u32) {
  decreases front.size

  claim signed(front + back, rest) == signed(front, signed(back, rest))

  if front.size > 0 { signs_in_parts(front[1..], back, rest) }
}

proof fn signs_unit(units: [u16], at: Int) {
  require 0 <= at < units.size, units[at] != separator

  claim signature_at(units, at)
    == signed(keystrokes.keys_of(units[at]), signature_at(units, at + 1))

  signs_in_parts(keystrokes.keys_of(units[at]), keys_from(units, at + 1), 0)
}

proof fn shifts_alike(first: u32, second: u32, known: u32, key: u32) {
  require ((first ^ second) & known) == 0, key < 32

  spec (a, b) = ((first <<% bits_per_key) | key, (second <<% bits_per_key) | key)
  claim ((a ^ b) & ((known <<% bits_per_key) | 31)) == 0 and a % 32 == b % 32 by bits
}

// Keys that begin alike have signatures that do, and so are in one list.
proof fn signs_alike(keys: [Int], longer: [Int]) {
  require keys.is_prefix_of(longer)
  decreases keys.size

  claim ((signed(longer, 0) ^ signed(keys, 0)) & bits_of(keys.size)) == 0
  claim keys.size == 0 or signed(longer, 0) % list_count == signed(keys, 0) % list_count

  if keys.size > 0 {
    signs_alike(keys[1..], longer[1..])
    shifts_alike(
      signed(longer[1..], 0),
      signed(keys[1..], 0),
      bits_of(keys.size - 1),
      u32(keys[0].floor_mod(32)),
    )
  }
}

proof fn counts_bits(count: Int) {
  require count >= 0
  decreases count

  claim bits_of(count) == (1 << min(count * bits_per_key, 32)) - 1

  if count > 0 { counts_bits(count - 1) }
}

// Whether the finder is for the query, and has looked at just its list's places before `from`.
spec fn Finder.resumes_at(self, all: Titles, query: Query, from: Int) -> Bool {
  opaque

  if all.loose.lists.size == 0 { return false }
  places = all.loose.lists[@signature % list_count].places
  @signature == signed(query.keys, 0)
    and @known == bits_of(query.keys.size)
    and @next <= places.size
    and every i, place in places { (i < @next) == (place < from) }
}

proof fn lists_every_match(all: Titles, query: Query) {
  claim every at in 0..all.size() {
    size_at(all, query, at) == 0 or all.loose.has(at, signature_at(all.units, at))
  }

  claim all.loose.lists.size > 0 or every at in 0..all.size() { size_at(all, query, at) == 0 }
}

proof fn has_every_match(all: Titles, query: Query, list: Places, wanted: u32, known: u32) {
  require all.loose.lists.size > 0, list == all.loose.lists[wanted % list_count]
  require wanted == signed(query.keys, 0), known == bits_of(query.keys.size)

  claim every place in list.places { place < all.size() and all.is_loose(place) }
  claim every at in 0..all.size() {
    size_at(all, query, at) == 0 or any i, place in list.places {
      place == at and ((list.signatures[i] ^ wanted) & known) == 0
    }
  }

  lists_every_match(all, query)
  prove every i, place in list.places { all.loose.has(place, list.signatures[i]) }
  prove every at in 0..all.size() {
    size_at(all, query, at) == 0
      or list.has(at, signature_at(all.units, at))
        and ((signature_at(all.units, at) ^ wanted) & known) == 0
  } by {
    if size_at(all, query, at) > 0 { signs_alike(query.keys, keys_from(all.units, at)) }
  }
}
