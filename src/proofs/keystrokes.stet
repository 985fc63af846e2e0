// Lemmas about how characters grow, a key at a time.

part of keystrokes

// The number of keys that a character takes.
pub spec fn key_count(code: Int) -> Int {
  if is_vowel_key(code) and shorter_vowel(code - 0x314f) != nothing { return 2 }
  if not is_syllable(code) { return Int(code != nothing) }
  2
    + Int(shorter_vowel(vowel_of(code)) != nothing)
    + Int(has_ending(code))
    + Int(shorter_ending(ending_of(code)) != 0)
}

// Says what `shorter` does to a syllable's parts, so that a proof needn't divide again.
pub proof fn takes_back_a_key(code: Int) {
  spec less = shorter(code)
  claim key_count(less) == max(key_count(code) - 1, 0)
  claim if is_syllable(code) {
    first_key(less) == first_key(code) and less >= 0 and 0x3131 <= first_key(code) <= 0x314e
  }

  claim if not is_syllable(code) { not is_syllable(less) }
  claim if has_ending(code) { is_syllable(less) and less < code }
}

pub proof fn takes_back_every_key(code: Int) {
  spec fourth = shorter(shorter(shorter(shorter(code))))
  claim shorter(fourth) == nothing
  claim leads_to(first_key(code), code)

  takes_back_a_key(shorter(code))
  takes_back_a_key(shorter(shorter(code)))
  takes_back_a_key(shorter(shorter(shorter(code))))
}

proof fn a_finished_character_leads_there(typed: Int, unit: Int) {
  require stands_for(typed, false, unit)

  claim leads_to(typed, unit)

  takes_back_every_key(unit)
}

proof fn leads_on(typed: Int, longer: Int, unit: Int) {
  require typed >= 0, shorter(longer) == typed, leads_to(longer, unit)

  claim leads_to(typed, unit)

  takes_back_every_key(unit)
}

// Whether the second query has more characters after the first's, or one more key in its last.
spec fn is_longer(before: [Int], after: [Int]) -> Bool {
  size = before.size
  0 < size <= after.size
    and before[size - 1] >= 0
    and (every i in 0..size - 1 { before[i] == after[i] })
    and before[size - 1]
      == if after.size > size { after[size - 1] } else { shorter(after[size - 1]) }
}

proof fn fits_when_shorter(before: [Int], after: [Int], title: [u16], at: Int) {
  claim if is_longer(before, after) and fits(after, title, at) { fits(before, title, at) }

  if is_longer(before, after) and fits(after, title, at) {
    size = before.size
    unit = title[at + size - 1]
    if after.size > size {
      a_finished_character_leads_there(before[size - 1], unit)
    } else {
      leads_on(before[size - 1], after[size - 1], unit)
    }
  }
}

proof fn passes_marks_when_shorter(before: [Int], after: [Int], rest: [u16]) {
  decreases rest.size

  claim if is_longer(before, after) and fits_past_marks(after, rest) {
    fits_past_marks(before, rest)
  }

  if is_longer(before, after) and fits_past_marks(after, rest) {
    if not stands_for(after[0], after.size == 1, rest[0]) {
      passes_marks_when_shorter(before, after, rest[1..])
    } else if before.size > 1 {
      passes_marks_when_shorter(before[1..], after[1..], rest[1..])
    } else if after.size > 1 {
      a_finished_character_leads_there(before[0], rest[0])
    } else {
      leads_on(before[0], after[0], rest[0])
    }
  }
}

// Says what `moved_in` leaves. A syllable with room for a consonant hasn't two to give up.
pub proof fn moves_in(typed: [Int]) {
  spec (at, moved) = (typed.size - 2, moved_in(typed))
  claim if moved.size > 0 {
    moved.size == at + 1
      and closes(typed[at], typed[at + 1], moved[at])
      and is_syllable(typed[at])
      and typed[at] < moved[at]
      and 0x3131 <= typed[at + 1] <= 0x314e
      and last_syllable(typed) == at
      and every i in 0..at { moved[i] == typed[i] }
  }

  claim if moved.size > 0 { moved_out(moved_out(typed)).size == 0 }
}

proof fn stays_longer(before: [Int], after: [Int]) {
  spec moved = moved_out(after)
  claim if is_longer(before, after) and moved.size > 0 {
    is_longer(before, moved) or is_longer(moved_out(before), moved)
  }
}

proof fn a_vowel_takes_a_consonant(before: [Int], after: [Int]) {
  require is_next(before, after), not is_longer(before, after), every typed in before { typed >= 0 }

  claim is_longer(moved_out(before), after)
  claim moved_out(after).size == 0 and moved_out(moved_out(after)).size == 0
  claim moved_in(after).size == 0
}

// A last consonant that ends the syllable before it only matches where the query before it did.
proof fn moved_fits_before(before: [Int], after: [Int], title: [u16], at: Int) {
  require is_longer(before, after), fits(moved_in(after), title, at)

  claim fits(before, title, at)

  fits_when_shorter(before, moved_in(after), title, at)
}

proof fn moved_passes_marks_before(before: [Int], after: [Int], rest: [u16]) {
  require is_longer(before, after), fits_past_marks(moved_in(after), rest)

  claim fits_past_marks(before, rest)

  passes_marks_when_shorter(before, moved_in(after), rest)
}

proof fn fewer_keys_pass_marks(fewer: [Int], more: [Int], rest: [u16]) {
  require fewer.is_prefix_of(more)
  decreases rest.size

  claim size_by_keys_past_marks(more, rest) == 0 or size_by_keys_past_marks(fewer, rest) > 0

  if rest.size > 0 {
    own = keys_of(rest[0])
    if own.is_prefix_of(fewer) {
      fewer_keys_pass_marks(fewer[own.size..], more[own.size..], rest[1..])
    } else {
      fewer_keys_pass_marks(fewer, more, rest[1..])
    }
  }
}

proof fn keys_of_prefix(before: [Int], after: [Int]) {
  require before.is_prefix_of(after)
  decreases after.size

  claim keys_in(before).is_prefix_of(keys_in(after))

  if before.size < after.size { keys_of_prefix(before, after[..after.size - 1]) }
}

proof fn only_adds_keys(before: [Int], after: [Int]) {
  require is_next(before, after), every typed in before { typed >= 0 }

  claim keys_in(before).size > 0 and keys_in(before).is_prefix_of(keys_in(after))

  (last, newest) = (before[before.size - 1], after[after.size - 1])
  if before.is_prefix_of(after) {
    keys_of_prefix(before, after)
  } else if after.size > before.size {
    prove keys_of(last) == keys_of(shorter(last)) + [ending_key(last)]
    prove keys_of(newest) == [ending_key(last), last_key(newest)]
  }
}

pub proof fn one_syllable_is_closed(open: Int, key: Int, closed: Int) {
  require closes(open, key, closed)

  claim closed_by(open, key) == closed

  base = open - ending_of(open)
  prove base == closed - ending_of(closed)
  prove closes(open, key, base + range_list(1, 28)[ending_of(closed) - 1])
}
