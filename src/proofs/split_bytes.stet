// Says what each byte of a text becomes when it's split, which is how the vector code sees it, and
// proves that those bytes spell `forms.split`.

import ../forms
import ./utf8 { bytes_of, char_at, chars_from, code_at, spells }

pub spec fn starts_syllable(text: [u8], at: Int) -> Bool { forms.is_syllable(code_at(text, at)) }

// The letter that takes the place of a syllable's byte, or 0 for any other byte.
pub spec fn letter_at(text: [u8], at: Int) -> Int {
  if starts_syllable(text, at) { return forms.opening_in(code_at(text, at)) }
  if starts_syllable(text, at - 1) { return forms.vowel_in(code_at(text, at - 1)) }
  if starts_syllable(text, at - 2) { forms.ending_in(code_at(text, at - 2)) } else { 0 }
}

pub spec fn split_at(text: [u8], at: Int) -> [u8] {
  require 0 <= at < text.size

  claim result.size <= 3

  letter = letter_at(text, at)
  if letter == 0 { [text[at]] } else if letter == forms.no_ending { [] } else { bytes_of(letter) }
}

pub spec fn split_from(text: [u8], at: Int) -> [u8] {
  require 0 <= at
  decreases text.size - at

  claim result.size <= 3 * max(text.size - at, 0)

  if at >= text.size { [] } else { split_at(text, at) + split_from(text, at + 1) }
}

// The bytes of a syllable's letters.
pub spec fn letter_bytes(code: Int) -> [u8] {
  bytes_of(forms.opening_in(code))
    + bytes_of(forms.vowel_in(code))
    + if forms.ending_in(code) == forms.no_ending { [] } else { bytes_of(forms.ending_in(code)) }
}

pub proof fn splits_syllable(text: [u8], at: Int) {
  require starts_syllable(text, at)

  claim split_from(text, at) == letter_bytes(code_at(text, at)) + split_from(text, at + 3)
}

pub proof fn keeps_others(text: [u8], start: Int, end: Int) {
  require 0 <= start <= end <= text.size,
    every at in start - 2..end { not starts_syllable(text, at) }
  decreases end - start

  claim split_from(text, start) == text[start..end] + split_from(text, end)

  if start < end { keeps_others(text, start + 1, end) }
}

proof fn letters_are_spelled(code: Int) {
  require forms.is_syllable(code)

  claim spells(letter_bytes(code), forms.letters_of(code))
}

pub proof fn spells_split(text: [u8], at: Int) {
  require is_utf8(text), text.is_boundary(at)
  decreases text.size - at

  claim spells(split_from(text, at), forms.split(chars_from(text, at)))

  if at < text.size {
    utf8.read_char(text, at)
    (code, end) = (char_at(text, at), at + utf8_width(text[at]))
    spells_split(text, end)
    rest = forms.split(chars_from(text, end))
    if forms.is_syllable(code) {
      splits_syllable(text, at)
      letters_are_spelled(code)
      utf8.spell_both(letter_bytes(code), forms.letters_of(code), split_from(text, end), rest)
    } else {
      keeps_others(text, at, end)
    }
  }
}
