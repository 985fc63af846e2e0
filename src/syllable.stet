// Unicode's formula for Hangul syllables (The Unicode Standard, section 3.12). A syllable is one of
// 19 opening consonants, one of 21 vowels, and one of 27 endings or none, and the syllables are
// numbered in that order.
//
// Vector code applies these functions to every lane, and then ignores the lanes that held something
// else. So they take any number, and their arithmetic wraps.

pub const first_syllable = 0xac00  // 가
pub const opening_count = 19
pub const vowel_count = 21
pub const ending_count = 28  // This includes `no_ending`.
pub const no_ending = 0

// The letters that stand for a syllable's parts in split text, which Unicode calls conjoining jamo.
// A part's letter is its base plus its number.
pub const opening_base = 0x1100
pub const vowel_base = 0x1161
pub const ending_base = 0x11a7

const per_opening = vowel_count * ending_count
pub const count = opening_count * per_opening

pub inline fn is_syllable(code: u16) -> Bool {
  claim result == (0xac00 <= code <= 0xd7a3)

  code -% first_syllable < count
}

pub inline fn opening_of(syllable: u16) -> u16 { (syllable -% first_syllable) / per_opening }

pub inline fn vowel_of(syllable: u16) -> u16 {
  (syllable -% first_syllable) / ending_count -% opening_of(syllable) *% vowel_count
}

pub inline fn ending_of(syllable: u16) -> u16 { (syllable -% first_syllable) % ending_count }

pub inline fn compose(opening: u16, vowel: u16, ending: u16) -> u16 {
  opening *% per_opening +% vowel *% ending_count +% ending +% first_syllable
}

// Returns the code of a character that takes three bytes of UTF-8.
pub inline fn decode(lead: u8, middle: u8, last: u8) -> u16 {
  claim if 0xe0 <= lead <= 0xef and is_continuation(middle) and is_continuation(last) {
    result == code_of(lead, middle, last)
  }

  (u16(lead) <<% 12) | (u16(middle & 0x3f) << 6) | u16(last & 0x3f)
}

pub spec fn code_of(lead: u8, middle: u8, last: u8) -> Int {
  (Int(lead) - 0xe0) * 4096 + (Int(middle) - 0x80) * 64 + (Int(last) - 0x80)
}

pub spec fn is_continuation(byte: u8) -> Bool { 0x80 <= byte <= 0xbf }

// The next three apply the formula straight to a syllable's three bytes of UTF-8. They work in
// bytes as far as they can, so that a vector holds twice as many.

// A `last` of 0 stands for a byte that hasn't been read yet.
pub inline fn is_syllable_utf8(lead: u8, middle: u8, last: u8) -> Bool {
  claim if is_continuation(middle) and is_continuation(last) {
    result == (0xac00 <= code_of(lead, middle, last) <= 0xd7a3)
  }

  // A syllable that a block's edge cuts off isn't taken for one, so it's never split twice.
  claim if last == 0 { not result }

  // Nor is any other character, whatever follows its first byte.
  claim if result { 0xea <= lead <= 0xed }

  high = high_of(lead, middle)
  (lead -% 0xea < 4) & (last != 0) & (high < 175) & ((high < 174) | (last < 0xa4))
}

pub inline fn parts_of_utf8(lead: u8, middle: u8, last: u8) -> (u8, u8, u8) {
  spec code = code_of(lead, middle, last)
  claim if is_continuation(middle) and is_continuation(last) and 0xac00 <= code <= 0xd7a3 {
    result.1 < 21
      and result.2 < 28
      and code == 0xac00 + 588 * Int(result.0) + 28 * Int(result.1) + Int(result.2)
  }

  // Counted in fours, an opening has 147 syllables and a vowel has 7. The guess at the opening is
  // right, or one too low.
  high = high_of(lead, middle)
  guess = u8((u16(high) * 27) >> 8)
  rest = (high <<% 4) +% ((last >> 2) & 15) -% guess *% 147
  opening = if rest >= 147 { guess + 1 } else { guess }
  fours = min(rest, rest -% 147)
  vowel = u8((u16(fours) * 147) >> 10)
  (opening, vowel, ((fours +% vowel -% (vowel <<% 3)) <<% 2) | (last & 3))
}

pub inline fn compose_utf8(opening: u8, vowel: u8, ending: u8) -> (u8, u8, u8) {
  spec code = 0xac00 + 588 * Int(opening) + 28 * Int(vowel) + Int(ending)
  claim if opening < 19 and vowel < 21 and ending < 28 {
    is_continuation(result.1)
      and is_continuation(result.2)
      and code_of(result.0, result.1, result.2) == code
  }

  // The syllable's number is 64 * 9 * opening + 4 * fours + ending % 4.
  fours = (opening +% opening +% opening) +% ((vowel <<% 3) -% vowel) +% (ending >> 2)
  high = (opening <<% 3) +% opening +% (fours >> 4) +% first_high
  (0xea + (high >> 6), 0x80 | (high & 0x3f), 0x80 | ((fours & 15) << 2) | (ending & 3))
}

// The low bits of the first syllable's middle byte.
const first_high = 0x30

// A syllable's number divided by 64.
inline fn high_of(lead: u8, middle: u8) -> u8 {
  ((lead -% 0xea) <<% 6) +% (middle & 0x3f) -% first_high
}

pub proof fn parts_restore_their_syllable(code: u16) {
  require is_syllable(code)

  claim opening_of(code) < 19 and vowel_of(code) < 21 and ending_of(code) < 28
  claim compose(opening_of(code), vowel_of(code), ending_of(code)) == code
}

pub proof fn a_syllable_keeps_its_parts(opening: u16, vowel: u16, ending: u16) {
  require opening < 19, vowel < 21, ending < 28

  spec code = compose(opening, vowel, ending)
  claim is_syllable(code)
  claim opening_of(code) == opening and vowel_of(code) == vowel and ending_of(code) == ending
}
