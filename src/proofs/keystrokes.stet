// Lemmas about how characters grow, a key at a time.

part of keystrokes

// The number of keys that a character takes.
spec fn key_count(code: Int) -> Int {
  if is_vowel_key(code) and shorter_vowel(code - 0x314f) != nothing { return 2 }
  if not is_syllable(code) { return Int(code != nothing) }
  2
    + Int(shorter_vowel(vowel_of(code)) != nothing)
    + Int(has_ending(code))
    + Int(shorter_ending(ending_of(code)) != 0)
}

// Says what `shorter` does to a syllable's parts, so that a proof needn't divide again.
pub proof fn takes_back_a_key(code: Int) {
  spec less = shorter(code)
  claim key_count(less) == max(key_count(code) - 1, 0)
  claim if is_syllable(code) {
    first_key(less) == first_key(code) and less >= 0 and 0x3131 <= first_key(code) <= 0x314e
  }

  claim if not is_syllable(code) { not is_syllable(less) }
  claim if has_ending(code) { is_syllable(less) and less < code }
}

pub proof fn takes_back_every_key(code: Int) {
  spec fourth = shorter(shorter(shorter(shorter(code))))
  claim shorter(fourth) == nothing
  claim leads_to(first_key(code), code)

  takes_back_a_key(shorter(code))
  takes_back_a_key(shorter(shorter(code)))
  takes_back_a_key(shorter(shorter(shorter(code))))
}

proof fn a_finished_character_leads_there(typed: Int, unit: Int) {
  require stands_for(typed, false, unit)

  claim leads_to(typed, unit)

  takes_back_every_key(unit)
}

proof fn leads_on(typed: Int, longer: Int, unit: Int) {
  require typed >= 0, shorter(longer) == typed, leads_to(longer, unit)

  claim leads_to(typed, unit)

  takes_back_every_key(unit)
}

// The second reading of a query matches only where the query before it did.
proof fn moved_fits_before(before: [Int], after: [Int], title: [u16], at: Int) {
  require is_next(before, after), every typed in before { typed >= 0 }
  require fits(moved_in(after), title, at)

  claim fits(before, title, at)

  (size, moved) = (before.size, moved_in(after))
  (last, newest) = (before[size - 1], after[after.size - 1])
  prove moved.size >= size
    and (moved[size - 1] == last and moved.size > size
      or closes(last, newest, moved[size - 1]) and moved.size == size)
  prove every i in 0..size - 1 { moved[i] == before[i] }
  unit = title[at + size - 1]
  if moved.size > size {
    a_finished_character_leads_there(last, unit)
  } else {
    leads_on(last, moved[size - 1], unit)
  }
}

pub proof fn one_syllable_is_closed(open: Int, key: Int, closed: Int) {
  require closes(open, key, closed)

  claim closed_by(open, key) == closed

  base = open - ending_of(open)
  prove base == closed - ending_of(closed)
  prove closes(open, key, base + range_list(1, 28)[ending_of(closed) - 1])
}
