// Works out what a query that's still being typed may stand for.
//
// Unicode keeps together the syllables that begin with the same keys, so whatever a character may
// become is one range of codes, and a search can test a vector of characters against it at once.

import ./forms
import ./keyboard { Letters }
import ./keystrokes { ending_of, opening_of, vowel_of }
import ./marks { Kinds }
import ./reading
import ./syllable

part proofs/pattern

// What one UTF-16 unit of a title may be: what was typed, or anything from `first` to `last`.
pub type Slot { pub readonly typed: u16, pub readonly first: u16, pub readonly last: u16 }
  where first <= last
  // The posting lists are made for just these ranges.
  claim is_range(@typed, @first, @last, false) or is_range(@typed, @first, @last, true)

pub inline fn Slot.accepts(self, unit: u16) -> Bool {
  claim result == @has(unit)

  (unit == @typed) | (unit -% @first <= @last - @first)
}

pub spec fn Slot.has(self, unit: Int) -> Bool { unit == @typed or @first <= unit <= @last }

// A title matches wherever it has a unit for each of the slots, in a row.
pub type Pattern = List<Slot> where it.size > 0

pub spec fn fits(slots: [Slot], units: [u16], at: Int) -> Bool {
  slots.size > 0
    and 0 <= at <= units.size - slots.size
    and every i in 0..slots.size { slots[i].has(units[at + i]) }
}

pub const max_patterns = 3

// A query has a pattern for each way to read it, since a consonant could either end its last
// syllable or open the next. So 닭ㄴ may also be 달ㄱㄴ or 다ㄹㄱㄴ, and 달ㄱ may be 다ㄹㄱ or 닭.
pub type Query {
  pub readonly patterns: List<Pattern>,
  // The keys that type it, which a title with loose letters is also compared by.
  pub readonly keys: List<Int>,
} where 1 <= patterns.size <= max_patterns, keys.size > 0
  // No two match at the same place, since each has another ending in that syllable.
  claim every i in 0..@patterns.size {
    every j in 0..i { exclude_each_other(@patterns[i], @patterns[j]) }
  }
  // None matches a space, so no match runs from one title into the next.
  claim every slots in @patterns { has_no_space(slots) }
  claim @is_consistent()

// Whether its patterns and its keys are all for the same characters.
pub spec fn Query.is_consistent(self) -> Bool {
  opaque

  @is_for(@typed())
}

pub spec fn exclude_each_other(first: [Slot], second: [Slot]) -> Bool {
  any at in 0..min(first.size, second.size) {
    every unit in 0..1 << 16 { not (first[at].has(unit) and second[at].has(unit)) }
  }
}

pub spec fn has_no_space(slots: [Slot]) -> Bool {
  every slot in slots { not slot.has(0x20) }
}

// The number of units in the match that starts at `at`, or 0 if none does.
pub spec fn Query.size_at(self, units: [u16], at: Int) -> Int {
  opaque

  claim every slots in @patterns { not fits(slots, units, at) or result == slots.size }
  claim result == 0 or any slots in @patterns { fits(slots, units, at) and result == slots.size }

  if @patterns.first_where(slots => fits(slots, units, at)) is some(slots) { slots.size } else { 0 }
}

// Whether each slot accepts just what its character stands for.
pub spec fn is_pattern_for(slots: [Slot], typed: [Int]) -> Bool {
  slots.size == typed.size
    and every i in 0..slots.size { is_slot_for(slots[i], typed[i], i == slots.size - 1) }
}

pub spec fn is_slot_for(slot: Slot, typed: Int, is_last: Bool) -> Bool {
  slot.typed == typed and is_range(typed, slot.first, slot.last, is_last)
}

// One of the patterns, or no slots if there aren't that many.
pub spec fn Query.slots(self, number: Int) -> [Slot] { @patterns.get(number) else [] }

// Whether there's a pattern for each reading of a query that isn't empty, and no other.
pub spec fn are_patterns_for(patterns: [Pattern], typed: [Int]) -> Bool {
  (once, closed) = (keystrokes.moved_out(typed), keystrokes.moved_in(typed))
  twice = keystrokes.moved_out(once)
  second = if once.size > 0 { once } else { closed }
  third = if once.size == 0 { [] } else if twice.size > 0 { twice } else { closed }
  patterns.size <= max_patterns
    and is_pattern_for(patterns.get(0) else [], typed)
    and is_pattern_for(patterns.get(1) else [], second)
    and is_pattern_for(patterns.get(2) else [], third)
}

pub spec fn Query.is_for(self, typed: [Int]) -> Bool {
  @keys == keystrokes.keys_in(typed) and are_patterns_for(@patterns, typed)
}

pub spec fn is_parsed(query: Query?, typed: [Int]) -> Bool {
  if query is some(parsed) { parsed.is_for(typed) } else { typed.size == 0 }
}

// A query's patterns match just where `keystrokes` says that it does.
pub proof fn matches_as_typed(query: Query, typed: [Int], units: [u16], at: Int) {
  require query.is_for(typed)

  claim (query.size_at(units, at) > 0) == keystrokes.matches(typed, units, at)

  (once, closed) = (keystrokes.moved_out(typed), keystrokes.moved_in(typed))
  twice = keystrokes.moved_out(once)
  is_any_of_three(query, units, at)
  fits_as_typed(query.slots(0), typed, units, at)
  fits_as_typed(query.slots(1), if once.size > 0 { once } else { closed }, units, at)

  // One pattern does for both of these, since no query has both readings.
  if once.size > 0 {
    fits_as_typed(query.slots(2), if twice.size > 0 { twice } else { closed }, units, at)
  }
}

// Returns none if the text is blank.
pub fn parse(text: Str) -> Query? {
  spec typed = codes_of(reading.units_of(text))
  claim if result is some(query) { query.is_for(typed) } else { typed.size == 0 }

  units = reading.units_of(text)
  if units.is_empty() { none } else { Query.of(units) }
}

pub spec fn codes_of(units: [u16]) -> [Int] { units.map(unit => Int(unit)) }

// The characters that were typed.
pub spec fn Query.typed(self) -> [Int] { @patterns[0].map(slot => Int(slot.typed)) }

// Whether these are just the bits for its marks.
pub spec fn Query.has_kinds(self, kinds: Kinds) -> Bool {
  opaque

  every k in 0..32 {
    has_bit(kinds, k) == any code in @typed() { keystrokes.is_mark(code) and code % 32 == k }
  }
}

// The marks that were typed. It's 0 if there were none.
pub inline fn Query.marks(self) -> Kinds {
  claim (result != 0) == keystrokes.has_mark(@typed())
  claim @has_kinds(result)

  var kinds: Kinds = 0
  for _number, slot in @patterns[0] {
    invariant (kinds != 0) == any i in 0.._number { keystrokes.is_mark(@typed()[i]) }
    invariant every k in 0..32 {
      has_bit(kinds, k)
        == any i in 0.._number { keystrokes.is_mark(@typed()[i]) and @typed()[i] % 32 == k }
    }

    kinds |= marks.kind_of(slot.typed)
  }

  kinds
}

// Returns the query as it would be without its marks, or none if it has nothing else.
pub fn Query.without_marks(self) -> Query? {
  claim is_parsed(result, keystrokes.without_marks(@typed()))

  var units = List<u16>()
  for _number, slot in @patterns[0] {
    invariant codes_of(units) == keystrokes.without_marks(@typed()[.._number])
      and not units.has(0x20)

    if not marks.is_mark(slot.typed) { units.push(slot.typed) }
  }

  if units.is_empty() { none } else { Query.of(units) }
}

fn Query.of(typed: [u16]) -> Query {
  require typed.size > 0
  proved require not typed.has(0x20)

  claim result.is_for(codes_of(typed))

  proof keystrokes.moves_in(codes_of(typed))
  var patterns = List<Pattern>()
  patterns.reserve(max_patterns)
  patterns.push(pattern(typed))
  if moved_out(typed) is some(once) {
    patterns.push(pattern(once))
    if moved_out(once) is some(twice) { patterns.push(pattern(twice)) }
  }

  if moved_in(typed) is some(closed) { patterns.push(pattern(closed)) }
  proof are_readings(patterns, codes_of(typed))
  prove patterns[0].map(slot => Int(slot.typed)) == codes_of(typed)
  Query { patterns, keys: keys_in(typed) }
}

fn keys_in(typed: [u16]) -> List<Int> {
  claim result == keystrokes.keys_in(codes_of(typed))

  var keys = List<Int>()
  keys.reserve(3 * typed.size)
  for _number, unit in typed {
    prove codes_of(typed[.._number + 1])[.._number] == codes_of(typed[.._number])
    keys.extend(keyboard.keys_of(unit).all())
  }

  keys
}

// 간 may be the start of 가나, and 간ㄷ of 가나다.
fn moved_out(typed: [u16]) -> List<u16>? {
  claim result is not some(moved) or moved.size > 0
  claim codes_of(result else []) == keystrokes.moved_out(codes_of(typed))

  at = try typed.find_last_where(unit => syllable.is_syllable(unit))
  (rest, consonant) = try keyboard.remove_consonant(try Char.of(typed[at]))
  var moved = List<u16>()
  moved.reserve(typed.size + 1)
  moved.extend(typed)
  moved[at] = u16(Int(rest))
  moved.insert(at + 1, u16(Int(consonant)))
  moved
}

// 가ㄴ may be 간.
fn moved_in(typed: [u16]) -> List<u16>? {
  claim result is not some(moved) or moved.size > 0
  claim codes_of(result else []) == keystrokes.moved_in(codes_of(typed))

  [.., open, consonant] = typed else return none
  closed = try keyboard.add_consonant(try Char.of(open), try Char.of(consonant))
  proof keystrokes.one_syllable_is_closed(open, consonant, Int(closed))
  typed[..typed.size - 2] + [u16(Int(closed))]
}

// Only the last character can still be changed by the next key.
fn pattern(typed: [u16]) -> Pattern {
  require typed.size > 0

  claim is_pattern_for(result, codes_of(typed))

  var slots = List<Slot>()
  slots.reserve(typed.size)
  for finished in typed[..typed.size - 1] { slots.push(slot_for(finished, false)) }

  slots.push(slot_for(typed[typed.size - 1], true))
  slots
}

// A character takes two slots if it's two units of UTF-16. Neither of those has a range.
inline fn slot_for(typed: u16, is_last: Bool) -> Slot {
  claim is_slot_for(result, typed, is_last)

  c = Char.of(typed) else return Slot { typed, first: typed, last: typed }
  range = syllables_opening_with(c) else if is_last { completions(c) } else { none }
  (first, last) = range else return Slot { typed, first: typed, last: typed }
  Slot { typed, first: u16(Int(first)), last: u16(Int(last)) }
}

// Returns none if `c` isn't a consonant that can open a syllable.
inline fn syllables_opening_with(c: Char) -> (Char, Char)? {
  claim if result is some((first, last)) { Int(first) <= 0xffff and Int(last) <= 0xffff }
  claim (result is not none) == keystrokes.is_opening_key(Int(c))
  claim if result is some((first, last)) { is_opening_range(Int(c), Int(first), Int(last)) }

  if c is not 'ㄱ'..='ㅎ' { return none }
  between(Letters { opening: c, vowel: 'ㅏ' }, Letters { opening: c, vowel: 'ㅣ', ending: 'ㅎ' })
}

// The first and last of the characters that more keys can turn a syllable or a vowel into.
fn completions(c: Char) -> (Char, Char)? {
  claim if result is some((first, last)) { Int(first) <= 0xffff and Int(last) <= 0xffff }
  claim if not keystrokes.is_opening_key(Int(c)) {
    (first, last) = result else (c, c)
    (Int(first), Int(last)) == growth_of(Int(c))
  }

  letters = keyboard.letters_of(c) else return keyboard.longer_letters(c)
  if letters.ending is some(ending) {
    (first, last) = try keyboard.longer_letters(ending)
    return between(Letters { ..letters, ending: first }, Letters { ..letters, ending: last })
  }

  vowel = if keyboard.longer_letters(letters.vowel) is some((_, last)) {
    last
  } else {
    letters.vowel
  }

  between(letters, Letters { ..letters, vowel, ending: 'ㅎ' })
}

fn between(first: Letters, last: Letters) -> (Char, Char)? {
  (try first.syllable(), try last.syllable())
}
