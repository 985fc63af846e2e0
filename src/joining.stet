// Joins letters into syllables, 32 bytes at a time.

import masks
import ./blocks { before, lane_count }
import ./splitting
import ./syllable

pub fn join(text: Str) -> Text {
  (joined, has_loose_ending) = join_letters(text)
  if not has_loose_ending { return joined }

  // That ending may belong to a syllable that was already composed, as in 가 and U+11A8. Such text
  // is rare, so the blocks don't look for it, and it takes two more passes.
  join_letters(splitting.split(text)).0
}

// What a block passes on to the next.
type Progress {
  // The next block's bytes that are part of a syllable that has been written.
  consumed: u32 = 0,
  // Whether any ending so far had no opening and vowel before it.
  has_loose_ending: Bool = false,
}

// Joins each opening that's followed by a vowel, and says whether any ending was left over.
simd fn join_letters(text: Str) -> (Text, Bool) {
  var progress = Progress {}
  joined =
    blocks.rewrite(text, 1, (window, edit out) => join_block(window, edit progress, edit out))
  (joined, progress.has_loose_ending)
}

// The lane of an opening's first byte writes the whole syllable, and the lanes of the five or eight
// bytes after it write nothing.
inline fn join_block(window: [u8], edit progress: Progress, edit out: [u8]) -> Size {
  require window.size == blocks.window_size, out.size == blocks.output_room

  if progress.consumed == 0 and masks.bitmask_x32(k => window[before + k] == 0xe1) == 0 {
    return blocks.keep(window, edit out)
  }

  var own = [u8(0); lane_count], vowel = [u8(0); lane_count], ending = [u8(0); lane_count]
  var is_start = [u8(0); lane_count]
  for k in 0..lane_count {
    own[k] = letter_at(window, before + k)
    vowel[k] = letter_at(window, before + k + 3) -% u8.wrap(syllable.vowel_base)
    third = letter_at(window, before + k + 6)
    ending[k] = if is_ending(third) { third -% u8.wrap(syllable.ending_base) } else { 0 }
    is_pair = (own[k] < syllable.opening_count) & (vowel[k] < syllable.vowel_count)
    is_start[k] = if is_pair { 0xff } else { 0 }
  }

  var lead = [u8(0); lane_count], middle = [u8(0); lane_count], last = [u8(0); lane_count]
  for k in 0..lane_count {
    code = syllable.compose(own[k], vowel[k], ending[k])
    byte = window[before + k]
    lead[k] = if is_start[k] != 0 { 0xe0 | u8(code >> 12) } else { byte }
    middle[k] = 0x80 | u8((code >> 6) & 0x3f)
    last[k] = 0x80 | u8(code & 0x3f)
  }

  // Syllables don't overlap, so these products carry no bits, and each is several shifts at once.
  starts = masks.bitmask_x32(k => is_start[k] != 0)
  with_ending = starts & masks.bitmask_x32(k => ending[k] != syllable.no_ending)
  consumed = (u64(starts) * 0b11_1110) | (u64(with_ending) * 0b1_1100_0000) | progress.consumed
  dropped = u32.wrap(consumed)

  progress.consumed = u32(consumed >> lane_count)
  if (masks.bitmask_x32(k => is_ending(own[k])) & ~dropped) != 0 {
    progress.has_loose_ending = true
  }

  blocks.pack(lead, middle, last, starts, dropped, edit out)
}

// Returns the low byte of the character that starts at `at`, if it's in U+1100 to U+11FF. Otherwise
// returns 0xff, which is an archaic letter that joins nothing.
inline fn letter_at(window: [u8], at: Size) -> u8 {
  require at + 3 <= window.size

  is_letter = (window[at] == 0xe1) & ((window[at + 1] & 0xfc) == 0x84)
  low_byte = (window[at + 1] <<% 6) | (window[at + 2] & 0x3f)
  if is_letter { low_byte } else { 0xff }
}

inline fn is_ending(letter: u8) -> Bool {
  letter -% u8.wrap(syllable.ending_base + 1) < syllable.ending_count - 1
}
