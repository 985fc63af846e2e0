// The letters of the standard two-set Korean keyboard, and the syllables that they type.
//
// These are Unicode's compatibility jamo, such as ㄱ and ㅏ, which a text field shows until they
// make a syllable. Unlike in split text, a consonant is the same letter at either end of a
// syllable.

import ./syllable

// Each of these is in the order of the syllable formula.
const openings: List<Char> = "ㄱㄲㄴㄷㄸㄹㅁㅂㅃㅅㅆㅇㅈㅉㅊㅋㅌㅍㅎ".char_list()
const vowels: List<Char> = "ㅏㅐㅑㅒㅓㅔㅕㅖㅗㅘㅙㅚㅛㅜㅝㅞㅟㅠㅡㅢㅣ".char_list()
const endings: List<Char> = "ㄱㄲㄳㄴㄵㄶㄷㄹㄺㄻㄼㄽㄾㄿㅀㅁㅂㅄㅅㅆㅇㅈㅊㅋㅌㅍㅎ".char_list()

pub data Letters { opening: Char, vowel: Char, ending: Char? = none }

// Returns none if `c` isn't a syllable.
pub fn letters_of(c: Char) -> Letters? {
  code = try u16.of(Int(c))
  if not syllable.is_syllable(code) { return none }

  ending = syllable.ending_of(code)
  Letters {
    opening: openings[syllable.opening_of(code)],
    vowel: vowels[syllable.vowel_of(code)],
    ending: if ending == syllable.no_ending { none } else { endings[ending - 1] },
  }
}

// Returns none if a letter can't stand in its place, as ㄸ can't end a syllable.
pub fn Letters.syllable(self) -> Char? {
  opening = try openings.find(@opening)
  vowel = try vowels.find(@vowel)
  ending = if @ending is some(letter) { (try endings.find(letter)) + 1 } else { syllable.no_ending }
  Char.of(syllable.compose(u16(opening), u16(vowel), u16(ending)))
}

// Returns the keyboard's letter for an opening consonant of split text, or none for anything else.
pub fn key_for_opening(c: Char) -> Char? { openings.get(Int(c) - syllable.opening_base) }

// The consonants that take two keys. A doubled one, such as ㄲ, is one key with Shift.
pub table keys_of_pair(consonant: Char) -> (Char, Char)? {
  'ㄳ' => ('ㄱ', 'ㅅ')
  'ㄵ' => ('ㄴ', 'ㅈ')
  'ㄶ' => ('ㄴ', 'ㅎ')
  'ㄺ' => ('ㄹ', 'ㄱ')
  'ㄻ' => ('ㄹ', 'ㅁ')
  'ㄼ' => ('ㄹ', 'ㅂ')
  'ㄽ' => ('ㄹ', 'ㅅ')
  'ㄾ' => ('ㄹ', 'ㅌ')
  'ㄿ' => ('ㄹ', 'ㅍ')
  'ㅀ' => ('ㄹ', 'ㅎ')
  'ㅄ' => ('ㅂ', 'ㅅ')
  else => none
}

// The first and last of the letters that one more key can turn a letter into.
pub table longer_letters(letter: Char) -> (Char, Char)? {
  'ㄱ' => ('ㄳ', 'ㄳ')
  'ㄴ' => ('ㄵ', 'ㄶ')
  'ㄹ' => ('ㄺ', 'ㅀ')
  'ㅂ' => ('ㅄ', 'ㅄ')
  'ㅗ' => ('ㅘ', 'ㅚ')
  'ㅜ' => ('ㅝ', 'ㅟ')
  'ㅡ' => ('ㅢ', 'ㅢ')
  else => none
}

// Returns the syllable that `c` becomes if `consonant` is typed into its ending, or none if the
// consonant doesn't fit there. So 다 and ㄹ make 달, and 달 and ㄱ make 닭.
pub fn add_consonant(c: Char, consonant: Char) -> Char? {
  letters = try letters_of(c)
  first = letters.ending else return Letters { ..letters, ending: consonant }.syllable()
  pair = try endings.first_where(ending => keys_of_pair(ending) == (first, consonant))
  Letters { ..letters, ending: pair }.syllable()
}

// Undoes `add_consonant`. Returns none if `c` isn't a syllable with an ending.
pub fn remove_consonant(c: Char) -> (Char, Char)? {
  letters = try letters_of(c)
  ending = try letters.ending
  if keys_of_pair(ending) is some((first, second)) {
    return (try Letters { ..letters, ending: first }.syllable(), second)
  }

  (try Letters { ..letters, ending: none }.syllable(), ending)
}
