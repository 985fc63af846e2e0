// Works out what a query that's still being typed may stand for.
//
// Unicode keeps together the syllables that begin with the same keys, so whatever a character may
// become is one range of codes, and a search can test a vector of characters against it at once.

import ./keyboard { Letters }
import ./reading

// What one UTF-16 unit of a title may be: what was typed, or anything from `first` to `last`.
pub data Slot { typed: u16, first: u16, last: u16 } where first <= last

pub inline fn Slot.accepts(self, unit: u16) -> Bool {
  claim result == (unit == @typed or @first <= unit <= @last)

  (unit == @typed) | (unit -% @first <= @last - @first)
}

// A title matches wherever it has a unit for each of the slots, in a row.
pub type Pattern = List<Slot> where it.size > 0

// A query has a second pattern if its last consonant could either end a syllable or open the next.
// The two never match at the same place, since only one has that consonant in that syllable.
pub data Query { as_typed: Pattern, alternative: Pattern? }

// Returns none if the text is blank.
pub fn parse(text: Str) -> Query? {
  var typed = List<Char>()
  typed.reserve(text.size)
  reading.each_char(text, (c, _) => typed.push(c))
  last = try typed.pop()
  Query { as_typed: pattern(typed, last), alternative: with_consonant_moved(typed, last) }
}

fn with_consonant_moved(finished: [Char], last: Char) -> Pattern? {
  // 간 may be the start of 가나.
  if keyboard.remove_consonant(last) is some((rest, consonant)) {
    return pattern(finished + [rest], consonant)
  }

  // 가ㄴ may be 간.
  closed = try keyboard.add_consonant(try finished.last(), last)
  pattern(finished[..finished.size - 1], closed)
}

// Only the last character can still be changed by the next key.
fn pattern(finished: [Char], last: Char) -> Pattern {
  var slots = List<Slot>()
  slots.reserve(finished.size + 1)
  for c in finished { add_slots(edit slots, c, syllables_opening_with(c)) }
  add_slots(edit slots, last, syllables_opening_with(last) else completions(last))
  slots
}

// A character takes two slots if it's two units of UTF-16. None of those has a range.
inline fn add_slots(edit slots: List<Slot>, c: Char, range: (Char, Char)?) {
  if u16.of(Int(c)) is some(typed) {
    (first, last) = range else (c, c)
    slots.push(Slot { typed, first: u16(Int(first)), last: u16(Int(last)) })
  } else {
    for unit in "{c}".to_utf16() { slots.push(Slot { typed: unit, first: unit, last: unit }) }
  }
}

// Returns none if `c` isn't a consonant that can open a syllable.
inline fn syllables_opening_with(c: Char) -> (Char, Char)? {
  if c is not 'ㄱ'..='ㅎ' { return none }
  between(Letters { opening: c, vowel: 'ㅏ' }, Letters { opening: c, vowel: 'ㅣ', ending: 'ㅎ' })
}

// The first and last of the characters that more keys can turn a syllable or a vowel into.
fn completions(c: Char) -> (Char, Char)? {
  letters = keyboard.letters_of(c) else return keyboard.longer_letters(c)
  if letters.ending is some(ending) {
    (first, last) = try keyboard.longer_letters(ending)
    return between(Letters { ..letters, ending: first }, Letters { ..letters, ending: last })
  }

  vowel = if keyboard.longer_letters(letters.vowel) is some((_, last)) {
    last
  } else {
    letters.vowel
  }

  between(letters, Letters { ..letters, vowel, ending: 'ㅎ' })
}

fn between(first: Letters, last: Letters) -> (Char, Char)? {
  (try first.syllable(), try last.syllable())
}
