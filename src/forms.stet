// Says what splitting and joining have to give, in terms of a text's code points. It's written from
// The Unicode Standard, section 3.12, and shares nothing with the code that it judges.

pub spec fn is_syllable(code: Int) -> Bool { 0xac00 <= code <= 0xd7a3 }
pub spec fn is_opening(code: Int) -> Bool { 0x1100 <= code <= 0x1112 }
pub spec fn is_vowel(code: Int) -> Bool { 0x1161 <= code <= 0x1175 }
pub spec fn is_ending(code: Int) -> Bool { 0x11a8 <= code <= 0x11c2 }

pub spec fn is_korean(code: Int) -> Bool {
  is_syllable(code) or is_opening(code) or is_vowel(code) or is_ending(code)
}

// A syllable's letters. One that has no ending gets `no_ending`, which isn't a letter.
pub spec fn opening_in(code: Int) -> Int { 0x1100 + (code - 0xac00) / 588 }
pub spec fn vowel_in(code: Int) -> Int { 0x1161 + (code - 0xac00) % 588 / 28 }
pub spec fn ending_in(code: Int) -> Int { no_ending + (code - 0xac00) % 28 }
pub const no_ending = 0x11a7

pub spec fn letters_of(code: Int) -> [Int] {
  if not is_syllable(code) { return [code] }
  if ending_in(code) == no_ending { return [opening_in(code), vowel_in(code)] }
  [opening_in(code), vowel_in(code), ending_in(code)]
}

pub spec fn split(codes: [Int]) -> [Int] {
  if codes.size == 0 { [] } else { letters_of(codes[0]) + split(codes[1..]) }
}

// A vowel joins an opening, and an ending joins a syllable that has none.
pub spec fn can_join(first: Int, second: Int) -> Bool {
  is_opening(first) and is_vowel(second)
    or is_syllable(first) and ending_in(first) == no_ending and is_ending(second)
}

pub spec fn joined(first: Int, second: Int) -> Int {
  if is_opening(first) {
    0xac00 + 588 * (first - 0x1100) + 28 * (second - 0x1161)
  } else {
    first + second - no_ending
  }
}

pub spec fn join(codes: [Int]) -> [Int] {
  decreases codes.size

  if codes.size < 2 { return codes }
  if can_join(codes[0], codes[1]) { return join([joined(codes[0], codes[1])] + codes[2..]) }
  [codes[0]] + join(codes[1..])
}

// Whether there's nothing to join, as in any text that's in NFC.
pub spec fn is_composed(codes: [Int]) -> Bool {
  every i in 1..codes.size { not can_join(codes[i - 1], codes[i]) }
}

pub proof fn composed_text_is_joined_already(codes: [Int]) {
  require is_composed(codes)
  decreases codes.size

  claim join(codes) == codes

  if codes.size > 0 { composed_text_is_joined_already(codes[1..]) }
}

pub proof fn joining_undoes_splitting(codes: [Int]) {
  claim join(split(codes)) == join(codes)

  if codes.size > 0 {
    letters_join(codes[0], split(codes[1..]))
    joins_alike_after(codes[0], codes[1..])
  }
}

proof fn letters_join(code: Int, rest: [Int]) {
  claim join(letters_of(code) + rest) == join([code] + rest)
}

proof fn joins_alike_after(first: Int, codes: [Int]) {
  decreases codes.size

  claim join([first] + split(codes)) == join([first] + codes)

  if codes.size > 0 {
    (next, rest) = (codes[0], codes[1..])
    if can_join(first, next) {
      joins_alike_after(joined(first, next), rest)
    } else {
      letters_join(next, split(rest))
      joins_alike_after(next, rest)
    }
  }
}

pub proof fn splits_in_pieces(before: [Int], after: [Int]) {
  decreases before.size

  claim split(before + after) == split(before) + split(after)

  if before.size > 0 { splits_in_pieces(before[1..], after) }
}

pub proof fn joins_in_pieces(before: [Int], after: [Int]) {
  require before.size == 0
    or after.size == 0
    or not is_korean(before[before.size - 1])
    or not (is_vowel(after[0]) or is_ending(after[0]))
  decreases before.size

  claim join(before + after) == join(before) + join(after)

  if before.size >= 2 {
    if can_join(before[0], before[1]) {
      first = joined(before[0], before[1])
      joins_in_pieces([first] + before[2..], after)
    } else {
      joins_in_pieces(before[1..], after)
    }
  }
}

// A character of another script stays as it is and where it is, whatever is around it.
pub proof fn other_scripts_pass_through(before: [Int], code: Int, after: [Int]) {
  require not is_korean(code)

  claim split(before + [code] + after) == split(before) + [code] + split(after)
  claim join(before + [code] + after) == join(before) + [code] + join(after)
}
