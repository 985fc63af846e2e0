// Splits the syllables of a text into their letters, 32 bytes at a time.

import masks
import ./blocks { before, lane_count }
import ./syllable

pub simd fn split(text: Str) -> Text {
  blocks.rewrite(text, 3, (window, edit out) => split_block(window, edit out))
}

// A syllable is three bytes of UTF-8. The lane of its first byte writes its opening, the second's
// its vowel, and the third's its ending. Each works alone, so a syllable may straddle two blocks.
inline fn split_block(window: [u8], edit out: [u8]) -> Size {
  require window.size == blocks.window_size, out.size == blocks.output_room

  // Each lane finds its place in its character, and that character's first three bytes.
  var place = [u8(0); lane_count], lead = [u8(0); lane_count]
  var middle = [u8(0); lane_count], last = [u8(0); lane_count]
  for k in 0..lane_count {
    (two_back, one_back, own) = (window[before + k - 2], window[before + k - 1], window[before + k])
    (one_on, two_on) = (window[before + k + 1], window[before + k + 2])
    is_later = is_continuation(own)
    is_third = is_later & is_continuation(one_back)
    place[k] = if is_third { 2 } else if is_later { 1 } else { 0 }
    lead[k] = if is_third { two_back } else if is_later { one_back } else { own }
    middle[k] = if is_third { one_back } else if is_later { own } else { one_on }
    last[k] = if is_third { own } else if is_later { one_on } else { two_on }
  }

  if masks.bitmask_x32(k => may_lead_syllable(lead[k])) == 0 {
    return blocks.keep(window, edit out)
  }

  // Every letter is in U+1100 to U+11FF, so its low byte is enough.
  var letter = [u8(0); lane_count], in_syllable = [u8(0); lane_count]
  for k in 0..lane_count {
    code = (u16(lead[k]) <<% 12) | (u16(middle[k] & 0x3f) << 6) | u16(last[k] & 0x3f)
    opening = syllable.opening_of(code) +% syllable.opening_base
    vowel = syllable.vowel_of(code) +% syllable.vowel_base
    ending = syllable.ending_of(code) +% syllable.ending_base
    letter[k] =
      u8.wrap(if place[k] == 0 { opening } else if place[k] == 1 { vowel } else { ending })
    in_syllable[k] = if may_lead_syllable(lead[k]) & syllable.is_syllable(code) { 0xff } else { 0 }
  }

  var first = [u8(0); lane_count], second = [u8(0); lane_count], third = [u8(0); lane_count]
  for k in 0..lane_count {
    byte = window[before + k]
    first[k] = if in_syllable[k] != 0 { 0xe1 } else { byte }
    second[k] = 0x84 | (letter[k] >> 6)
    third[k] = 0x80 | (letter[k] & 0x3f)
  }

  wide = masks.bitmask_x32(k => in_syllable[k] != 0)
  absent = masks.bitmask_x32(k => letter[k] == u8.wrap(syllable.ending_base + syllable.no_ending))
  blocks.pack(first, second, third, wide, wide & absent, edit out)
}

inline fn is_continuation(byte: u8) -> Bool { (byte & 0xc0) == 0x80 }

inline fn may_lead_syllable(byte: u8) -> Bool { byte -% 0xea <= 0xed - 0xea }
