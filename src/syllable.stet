// Unicode's formula for Hangul syllables (The Unicode Standard, section 3.12). A syllable is one of
// 19 opening consonants, one of 21 vowels, and one of 27 endings or none, and the syllables are
// numbered in that order.
//
// Vector code applies these functions to every lane, and then ignores the lanes that held something
// else. So they take any number, and their arithmetic wraps.

pub const first_syllable = 0xac00  // 가
pub const opening_count = 19
pub const vowel_count = 21
pub const ending_count = 28  // This includes `no_ending`.
pub const no_ending = 0

// The letters that stand for a syllable's parts in split text, which Unicode calls conjoining jamo.
// A part's letter is its base plus its number.
pub const opening_base = 0x1100
pub const vowel_base = 0x1161
pub const ending_base = 0x11a7

const per_opening = vowel_count * ending_count
const syllable_count = opening_count * per_opening

pub inline fn is_syllable(code: u16) -> Bool {
  claim result == (0xac00 <= code <= 0xd7a3)

  code -% first_syllable < syllable_count
}

pub inline fn opening_of(syllable: u16) -> u16 { (syllable -% first_syllable) / per_opening }

pub inline fn vowel_of(syllable: u16) -> u16 {
  (syllable -% first_syllable) / ending_count -% opening_of(syllable) *% vowel_count
}

pub inline fn ending_of(syllable: u16) -> u16 { (syllable -% first_syllable) % ending_count }

pub inline fn compose(opening: u16, vowel: u16, ending: u16) -> u16 {
  opening *% per_opening +% vowel *% ending_count +% ending +% first_syllable
}

pub proof fn parts_restore_their_syllable(code: u16) {
  require is_syllable(code)

  claim opening_of(code) < 19 and vowel_of(code) < 21 and ending_of(code) < 28
  claim compose(opening_of(code), vowel_of(code), ending_of(code)) == code
}

pub proof fn a_syllable_keeps_its_parts(opening: u16, vowel: u16, ending: u16) {
  require opening < 19, vowel < 21, ending < 28

  spec code = compose(opening, vowel, ending)
  claim is_syllable(code)
  claim opening_of(code) == opening and vowel_of(code) == vowel and ending_of(code) == ending
}
