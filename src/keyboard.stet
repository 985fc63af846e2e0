// The letters of the standard two-set Korean keyboard, and the syllables that they type.
//
// These are Unicode's compatibility jamo, such as ㄱ and ㅏ, which a text field shows until they
// make a syllable. Unlike in split text, a consonant is the same letter at either end of a
// syllable.

import ./forms
import ./keystrokes { ending_of, opening_of, vowel_of }
import ./syllable

part proofs/keyboard

// Each of these is in the order of the syllable formula.
const openings: List<Char> = "ㄱㄲㄴㄷㄸㄹㅁㅂㅃㅅㅆㅇㅈㅉㅊㅋㅌㅍㅎ".char_list()
const vowels: List<Char> = "ㅏㅐㅑㅒㅓㅔㅕㅖㅗㅘㅙㅚㅛㅜㅝㅞㅟㅠㅡㅢㅣ".char_list()
const endings: List<Char> = "ㄱㄲㄳㄴㄵㄶㄷㄹㄺㄻㄼㄽㄾㄿㅀㅁㅂㅄㅅㅆㅇㅈㅊㅋㅌㅍㅎ".char_list()

pub data Letters { opening: Char, vowel: Char, ending: Char? = none }

// Whether these are the letters that have those numbers in the syllable formula.
pub spec fn Letters.are(self, opening: Int, vowel: Int, ending: Int) -> Bool {
  0 <= opening < 19
    and 0 <= vowel < 21
    and 0 <= ending < 28
    and @opening == openings[opening]
    and Int(@vowel) == 0x314f + vowel
    and if @ending is some(letter) {
      ending > 0 and letter == endings[ending - 1]
    } else {
      ending == 0
    }
}

// Returns none if `c` isn't a syllable.
pub fn letters_of(c: Char) -> Letters? {
  claim (result is not none) == forms.is_syllable(Int(c))
  claim if result is some(letters) {
    letters.are(opening_of(Int(c)), vowel_of(Int(c)), ending_of(Int(c)))
  }

  code = try u16.of(Int(c))
  if not syllable.is_syllable(code) { return none }

  ending = syllable.ending_of(code)
  Letters {
    opening: openings[syllable.opening_of(code)],
    vowel: vowels[syllable.vowel_of(code)],
    ending: if ending == syllable.no_ending { none } else { endings[ending - 1] },
  }
}

// Returns none if a letter can't stand in its place, as ㄸ can't end a syllable.
pub fn Letters.syllable(self) -> Char? {
  claim if result is some(c) { Int(c) <= 0xffff }
  claim if result is some(c) {
    forms.is_syllable(Int(c)) and @are(opening_of(Int(c)), vowel_of(Int(c)), ending_of(Int(c)))
  }

  claim (result is not none)
    == (openings.has(@opening)
      and 'ㅏ' <= @vowel <= 'ㅣ'
      and (@ending is not some(letter) or endings.has(letter)))

  opening = try openings.find(@opening)
  vowel = try vowels.find(@vowel)
  ending = if @ending is some(letter) { (try endings.find(letter)) + 1 } else { syllable.no_ending }
  code = syllable.compose(u16(opening), u16(vowel), u16(ending))
  prove opening_of(code) == opening and vowel_of(code) == vowel and ending_of(code) == ending
  Char.of(code)
}

// Returns the keyboard's letter for an opening consonant of split text, or none for anything else.
pub fn key_for_opening(c: Char) -> Char? { openings.get(Int(c) - syllable.opening_base) }

// The consonants that take two keys. A doubled one, such as ㄲ, is one key with Shift.
pub table keys_of_pair(consonant: Char) -> (Char, Char)? {
  'ㄳ' => ('ㄱ', 'ㅅ')
  'ㄵ' => ('ㄴ', 'ㅈ')
  'ㄶ' => ('ㄴ', 'ㅎ')
  'ㄺ' => ('ㄹ', 'ㄱ')
  'ㄻ' => ('ㄹ', 'ㅁ')
  'ㄼ' => ('ㄹ', 'ㅂ')
  'ㄽ' => ('ㄹ', 'ㅅ')
  'ㄾ' => ('ㄹ', 'ㅌ')
  'ㄿ' => ('ㄹ', 'ㅍ')
  'ㅀ' => ('ㄹ', 'ㅎ')
  'ㅄ' => ('ㅂ', 'ㅅ')
  else => none
}

// The vowels that take two keys.
table keys_of_vowel(vowel: Char) -> (Char, Char)? {
  'ㅘ' => ('ㅗ', 'ㅏ')
  'ㅙ' => ('ㅗ', 'ㅐ')
  'ㅚ' => ('ㅗ', 'ㅣ')
  'ㅝ' => ('ㅜ', 'ㅓ')
  'ㅞ' => ('ㅜ', 'ㅔ')
  'ㅟ' => ('ㅜ', 'ㅣ')
  'ㅢ' => ('ㅡ', 'ㅣ')
  else => none
}

// The codes of the keys that type one character. None takes over five.
pub type Keys { codes: [Int; 5] = [0; 5], count: Size = 0 } where count <= 5

pub inline fn Keys.all(self) -> [Int] { @codes[..@count] }

// Anything that isn't Korean is a key of its own. So is a pair such as ㄳ, but a search has already
// taken that apart.
pub fn keys_of(unit: u16) -> Keys {
  claim result.all() == keystrokes.keys_of(unit)

  c = Char.of(unit) else return Keys { codes: [Int(unit), 0, 0, 0, 0], count: 1 }
  var keys = Keys {}
  if letters_of(c) is some(letters) {
    keys.push(letters.opening)
    keys.add(letters.vowel, keys_of_vowel(letters.vowel))
    if letters.ending is some(ending) { keys.add(ending, keys_of_pair(ending)) }
  } else {
    keys.add(c, keys_of_vowel(c))
  }

  keys
}

inline fn Keys.add(edit self, letter: Char, pair: (Char, Char)?) {
  (first, second) = pair else return @push(letter)
  @push(first)
  @push(second)
}

inline fn Keys.push(edit self, key: Char) {
  @codes[@count] = Int(key)
  @count += 1
}

// The first and last of the letters that one more key can turn a letter into.
pub table longer_letters(letter: Char) -> (Char, Char)? {
  'ㄱ' => ('ㄳ', 'ㄳ')
  'ㄴ' => ('ㄵ', 'ㄶ')
  'ㄹ' => ('ㄺ', 'ㅀ')
  'ㅂ' => ('ㅄ', 'ㅄ')
  'ㅗ' => ('ㅘ', 'ㅚ')
  'ㅜ' => ('ㅝ', 'ㅟ')
  'ㅡ' => ('ㅢ', 'ㅢ')
  else => none
}

// Returns the syllable that `c` becomes if `consonant` is typed into its ending, or none if the
// consonant doesn't fit there. So 다 and ㄹ make 달, and 달 and ㄱ make 닭.
pub fn add_consonant(c: Char, consonant: Char) -> Char? {
  claim if result is some(closed) { keystrokes.closes(Int(c), Int(consonant), Int(closed)) }
  claim every closed in 0xac00..=0xd7a3 {
    if keystrokes.closes(Int(c), Int(consonant), closed) {
      result is some(found) and Int(found) == closed
    }
  } by {
    if keystrokes.closes(Int(c), Int(consonant), closed) { has_the_same_start(closed) }
  }

  if keys_of_pair(consonant) is not none { return none }

  letters = try letters_of(c)
  first = letters.ending else return Letters { ..letters, ending: consonant }.syllable()
  pair = try endings.first_where(ending => keys_of_pair(ending) == (first, consonant))
  Letters { ..letters, ending: pair }.syllable()
}

// Undoes `add_consonant`. Returns none if `c` isn't a syllable with an ending.
pub fn remove_consonant(c: Char) -> (Char, Char)? {
  claim if result is some((rest, key)) { Int(rest) <= 0xffff and Int(key) <= 0xffff }
  claim (result is not none) == keystrokes.has_ending(Int(c))
  claim if result is some((rest, key)) { keystrokes.closes(Int(rest), Int(key), Int(c)) }

  proof if keystrokes.has_ending(Int(c)) { has_the_same_start(Int(c)) }
  letters = try letters_of(c)
  ending = try letters.ending
  if keys_of_pair(ending) is some((first, second)) {
    return (try Letters { ..letters, ending: first }.syllable(), second)
  }

  (try Letters { ..letters, ending: none }.syllable(), ending)
}
