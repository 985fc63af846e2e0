// Why each block writes what `split_bytes` says that its bytes become.

part of splitting

// How many bytes from `at` on belong to a syllable that starts before it.
spec fn overhang(text: [u8], at: Int) -> Int {
  if starts_syllable(text, at - 1) { 2 } else if starts_syllable(text, at - 2) { 1 } else { 0 }
}

// What `stored` gives, with 0 for no letter.
spec fn as_stored(letter: Int) -> Int {
  if letter == 0 { 0 } else { letter - 0x1100 + 1 }
}

spec fn has_parts(row: Row, k: Int, opening: u8, vowel: u8, ending: u8) -> Bool {
  if not starts_syllable(row, k) { return opening == 0 and vowel == 0 and ending == 0 }

  code = utf8.code_at(row, k)
  opening == as_stored(forms.opening_in(code))
    and vowel == as_stored(forms.vowel_in(code))
    and ending == as_stored(forms.ending_in(code))
}

spec fn has_letters(row: Row, letters: Row) -> Bool {
  every k in 0..lane_count { letters[k] == as_stored(letter_at(row, k)) }
}

proof fn lays_out_letters(row: Row, opening: Row, vowel: Row, ending: Row) {
  require every k in 0..lane_count { has_parts(row, k, opening[k], vowel[k], ending[k]) }

  claim every k in 0..lane_count {
    (opening[k] | blocks.byte_at(vowel, k - 1) | blocks.byte_at(ending, k - 2))
      == as_stored(letter_at(row, k))
  }
}

spec fn is_encoded(row: Row, letters: Row, first: Row, second: Row, third: Row) -> Bool {
  every k in 0..lane_count {
    if letters[k] == 0 {
      first[k] == row[k]
    } else {
      first[k] == 0xe1
        and second[k] == 0x84 + (letters[k] - 1) / 64
        and third[k] == 0x80 + (letters[k] - 1) % 64
    }
  }
}

proof fn keeps_block(text: [u8], at: Int, row: Row, size: Int) {
  require blocks.is_block(text, at, row, size, lookahead), overhang(text, at) == 0
  require every k in 0..lane_count { not 0xea <= row[k] <= 0xed }

  claim overhang(text, at + size) == 0
  claim split_from(text, at) == row[..size] + split_from(text, at + size)

  split_bytes.keeps_others(text, at, at + size)
}

// The row has the letters of the syllables that start in its own lanes, and no others.
proof fn row_has_letter(text: [u8], at: Int, row: Row, size: Int, k: Int) {
  require blocks.is_block(text, at, row, size, lookahead), 0 <= k < lane_count

  spec end = size + overhang(text, at + size)
  claim letter_at(row, k) == if overhang(text, at) <= k < end { letter_at(text, at + k) } else { 0 }
  claim if size <= k < end { letter_at(row, k) != 0 }
}

proof fn splits_block(
  text: [u8],
  at: Int,
  row: Row,
  size: Int,
  letters: Row,
  first: Row,
  second: Row,
  third: Row,
  kept: u64,
  wide: u64,
) {
  require blocks.is_block(text, at, row, size, lookahead),
    has_letters(row, letters),
    is_encoded(row, letters, first, second, third)

  spec start = overhang(text, at)
  spec end = size + overhang(text, at + size)

  require every k in 0..lane_count { has_bit(wide, k) == (letters[k] != 0) }
  require every k in 0..lane_count {
    has_bit(kept, k) == ((k < size or letters[k] != 0) and letters[k] != 0xa8 and k >= start)
  }

  claim split_from(text, at + start)
    == blocks.interleaved(first, second, third, kept, wide, lane_count) + split_from(text, at + end)
  claim at + size >= text.size or wide >> 62 == (1 << overhang(text, at + size)) - 1

  prove start <= end <= lane_count and at + end <= text.size
  prove every k in 0..lane_count {
    blocks.cell(first, second, third, kept, wide, k)
      == if start <= k < end { split_at(text, at + k) } else { [] }
  } by {
    row_has_letter(text, at, row, size, k)
  }

  prove every k in 0..=lane_count {
    split_from(text, at + start)
      == blocks.interleaved(first, second, third, kept, wide, k)
        + split_from(text, at + min(max(k, start), end))
  }

  row_has_letter(text, at, row, size, 62)
  row_has_letter(text, at, row, size, 63)
  prove wide >> 62 == Int(has_bit(wide, 62)) + 2 * Int(has_bit(wide, 63))
}

proof fn splits_pieces(all: [Str], expected: [List<Int>], count: Int) {
  require 0 <= count <= all.size, expected == all.map(piece => forms.split(utf8_chars(piece)))
  decreases count

  claim pieces.concatenated(expected, count)
    == forms.split(pieces.concatenated(pieces.chars_of(all), count))

  if count > 0 {
    splits_pieces(all, expected, count - 1)
    forms.splits_in_pieces(
      pieces.concatenated(pieces.chars_of(all), count - 1),
      utf8_chars(all[count - 1]),
    )
  }
}
