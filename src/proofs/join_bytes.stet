// Says what each byte of a text becomes in one pass of joining, which is how the vector code sees
// it, and proves that those bytes spell `join_once`.

import ../forms
import ./utf8 { bytes_of, char_at, chars_from, code_at, spells }

// Joins each opening to the vowel and the ending after it. Unlike `forms.join`, it doesn't put an
// ending on a syllable that was already composed.
pub spec fn join_once(codes: [Int]) -> [Int] {
  decreases codes.size

  if codes.size < 2 { return codes }
  if not forms.is_opening(codes[0]) or not forms.is_vowel(codes[1]) {
    return [codes[0]] + join_once(codes[1..])
  }

  open = forms.joined(codes[0], codes[1])
  if codes.size > 2 and forms.is_ending(codes[2]) {
    return [forms.joined(open, codes[2])] + join_once(codes[3..])
  }

  [open] + join_once(codes[2..])
}

pub spec fn has_no_ending(codes: [Int]) -> Bool {
  every code in codes { not forms.is_ending(code) }
}

pub spec fn has_no_syllable(codes: [Int]) -> Bool {
  every code in codes { not forms.is_syllable(code) }
}

pub proof fn once_is_enough(codes: [Int]) {
  require has_no_syllable(codes) or has_no_ending(join_once(codes))
  decreases codes.size

  claim join_once(codes) == forms.join(codes)

  if codes.size >= 2 {
    if forms.is_opening(codes[0]) and forms.is_vowel(codes[1]) {
      open = forms.joined(codes[0], codes[1])
      prove forms.is_syllable(open) and forms.ending_in(open) == forms.no_ending
      if codes.size > 2 and forms.is_ending(codes[2]) {
        once_is_enough(codes[3..])
      } else {
        once_is_enough(codes[2..])
      }
    } else {
      once_is_enough(codes[1..])
    }
  }
}

pub proof fn splitting_leaves_no_syllable(codes: [Int]) {
  claim has_no_syllable(forms.split(codes))

  if codes.size > 0 { splitting_leaves_no_syllable(codes[1..]) }
}

pub spec fn starts_pair(text: [u8], at: Int) -> Bool {
  forms.is_opening(code_at(text, at)) and forms.is_vowel(code_at(text, at + 3))
}

pub spec fn starts_ending(text: [u8], at: Int) -> Bool { forms.is_ending(code_at(text, at)) }

// The number of bytes in the letters that are joined at `at`, and the syllable that they make.
pub spec fn letters_size(text: [u8], at: Int) -> Int {
  if not starts_pair(text, at) { 0 } else if starts_ending(text, at + 6) { 9 } else { 6 }
}

pub spec fn syllable_at(text: [u8], at: Int) -> Int {
  open = forms.joined(code_at(text, at), code_at(text, at + 3))
  if starts_ending(text, at + 6) { forms.joined(open, code_at(text, at + 6)) } else { open }
}

pub spec fn join_from(text: [u8], at: Int) -> [u8] {
  require 0 <= at
  decreases text.size - at

  claim result.size <= max(text.size - at, 0)

  if at >= text.size { return [] }
  if not starts_pair(text, at) { return [text[at]] + join_from(text, at + 1) }
  bytes_of(syllable_at(text, at)) + join_from(text, at + letters_size(text, at))
}

// Whether an ending is left over from `at` on.
pub spec fn has_leftover_from(text: [u8], at: Int) -> Bool {
  require 0 <= at
  decreases text.size - at

  at < text.size
    and (starts_ending(text, at) or has_leftover_from(text, at + max(letters_size(text, at), 1)))
}

pub proof fn keeps_others(text: [u8], start: Int, end: Int) {
  require 0 <= start <= end <= text.size, every at in start..end { not starts_pair(text, at) }
  decreases end - start

  claim join_from(text, start) == text[start..end] + join_from(text, end)
  claim if every at in start..end { not starts_ending(text, at) } {
    has_leftover_from(text, start) == has_leftover_from(text, end)
  }

  if start < end { keeps_others(text, start + 1, end) }
}

pub spec fn spells_join_from(text: [u8], at: Int) -> Bool {
  require 0 <= at

  codes = join_once(chars_from(text, at))
  spells(join_from(text, at), codes) and (has_leftover_from(text, at) or has_no_ending(codes))
}

pub proof fn spells_join(text: [u8], at: Int) {
  require is_utf8(text), text.is_boundary(at)
  decreases text.size - at

  claim spells_join_from(text, at)

  if at < text.size {
    end = at + if starts_pair(text, at) { letters_size(text, at) } else { utf8_width(text[at]) }
    code = if starts_pair(text, at) { syllable_at(text, at) } else { char_at(text, at) }
    bytes = if starts_pair(text, at) { bytes_of(code) } else { text[at..end] }
    reads_one(text, at, end, code)
    spells_join(text, end)
    if starts_pair(text, at) { utf8.spell_one(code) } else { keeps_others(text, at, end) }
    utf8.spell_both(bytes, [code], join_from(text, end), join_once(chars_from(text, end)))
  }
}

// Reads the letters or the character at `at`, which make one character of the result.
proof fn reads_one(text: [u8], at: Int, end: Int, code: Int) {
  require is_utf8(text), 0 <= at < text.size, text.is_boundary(at)
  require end
    == at + if starts_pair(text, at) { letters_size(text, at) } else { utf8_width(text[at]) }
  require code == if starts_pair(text, at) { syllable_at(text, at) } else { char_at(text, at) }

  claim text.is_boundary(end)
  claim join_once(chars_from(text, at)) == [code] + join_once(chars_from(text, end))

  utf8.read_char(text, at)
  second = at + utf8_width(text[at])
  if second < text.size { utf8.read_char(text, second) }
}
