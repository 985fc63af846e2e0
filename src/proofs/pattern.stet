// Why a slot's range has just the characters that `keystrokes` says that it stands for.

part of pattern

pub spec fn is_range(typed: Int, first: Int, last: Int, is_last: Bool) -> Bool {
  if keystrokes.is_opening_key(typed) { return is_opening_range(typed, first, last) }
  (first, last) == if is_last { growth_of(typed) } else { (typed, typed) }
}

pub spec fn is_opening_range(typed: Int, first: Int, last: Int) -> Bool {
  forms.is_syllable(first)
    and (first - 0xac00) % 588 == 0
    and last == first + 587
    and keystrokes.first_key(first) == typed
}

// The range that more keys can turn a character into, or just that character if they can't.
pub spec fn growth_of(typed: Int) -> (Int, Int) {
  if keystrokes.is_vowel_key(typed) and longer_vowels(typed - 0x314f) > 0 {
    return (typed + 1, typed + longer_vowels(typed - 0x314f))
  }

  if not forms.is_syllable(typed) { return (typed, typed) }
  match ending_of(typed) {
    0 => (typed, typed + 28 * longer_vowels(vowel_of(typed)) + 27)
    1 => (typed + 2, typed + 2)
    4 => (typed + 1, typed + 2)
    8 => (typed + 1, typed + 7)
    17 => (typed + 1, typed + 1)
    else => (typed, typed)
  }
}

pub spec fn longer_vowels(vowel: Int) -> Int {
  if vowel == 8 or vowel == 13 { 3 } else if vowel == 18 { 1 } else { 0 }
}

// Whether `unit` is in the range that the last character of a query gets.
spec fn may_become(typed: Int, unit: Int) -> Bool {
  unit == typed
    or if keystrokes.is_opening_key(typed) {
      keystrokes.first_key(unit) == typed
    } else {
      growth_of(typed).0 <= unit <= growth_of(typed).1
    }
}

proof fn becomes_by_one_key(typed: Int, unit: Int) {
  require typed >= 0

  claim may_become(typed, unit) == (unit == typed or may_become(typed, keystrokes.shorter(unit)))

  keystrokes.takes_back_a_key(unit)
  less = keystrokes.shorter(unit)
  if forms.is_syllable(unit) and forms.is_syllable(typed) {
    prove not keystrokes.is_opening_key(typed)
    prove unit == 0xac00 + 588 * opening_of(unit) + 28 * vowel_of(unit) + ending_of(unit)
    prove typed == 0xac00 + 588 * opening_of(typed) + 28 * vowel_of(typed) + ending_of(typed)
  }

  if forms.is_syllable(unit) { prove keystrokes.is_opening_key(keystrokes.first_key(unit)) }
}

pub proof fn accepts_what_it_stands_for(slot: Slot, typed: Int, is_last: Bool, unit: Int) {
  require is_slot_for(slot, typed, is_last)

  claim slot.has(unit) == keystrokes.stands_for(typed, is_last, unit)

  if keystrokes.is_opening_key(typed) {
    prove (slot.first <= unit <= slot.last)
      == (forms.is_syllable(unit) and opening_of(unit) == opening_of(slot.first))
    prove slot.has(unit) == (unit == typed or keystrokes.first_key(unit) == typed)
  }

  if is_last {
    second = keystrokes.shorter(keystrokes.shorter(unit))
    becomes_by_one_key(typed, unit)
    becomes_by_one_key(typed, keystrokes.shorter(second))
  }
}

proof fn fits_as_typed(slots: [Slot], typed: [Int], units: [u16], at: Int) {
  require is_pattern_for(slots, typed)

  claim fits(slots, units, at) == keystrokes.fits(typed, units, at)

  if 0 <= at <= units.size - slots.size {
    prove every i in 0..slots.size {
      slots[i].has(units[at + i])
        == keystrokes.stands_for(typed[i], i == slots.size - 1, units[at + i])
    } by {
      accepts_what_it_stands_for(slots[i], typed[i], i == slots.size - 1, units[at + i])
    }
  }
}

proof fn spaces_stay_out(slots: [Slot], typed: [Int]) {
  require is_pattern_for(slots, typed), not typed.has(0x20)

  claim has_no_space(slots)
}

pub proof fn is_any_of_three(query: Query, units: [u16], at: Int) {
  spec (first, second, third) = (query.slots(0), query.slots(1), query.slots(2))
  claim (query.size_at(units, at) > 0)
    == (fits(first, units, at) or fits(second, units, at) or fits(third, units, at))
}

pub proof fn only_one_fits(query: Query, units: [u16], at: Int, number: Int) {
  require fits(query.slots(number), units, at)

  claim every other in 0..max_patterns {
    other == number or not fits(query.slots(other), units, at)
  }

  claim query.size_at(units, at) == query.slots(number).size
}

// A syllable never grows into one with a lower code, and one that isn't last doesn't grow at all.
proof fn readings_exclude_each_other(
  first: [Slot],
  more: [Int],
  second: [Slot],
  less: [Int],
  at: Int,
) {
  require is_pattern_for(first, more), is_pattern_for(second, less)
  require 0 <= at < min(more.size, less.size - 1), less[at] < more[at]
  require forms.is_syllable(more[at]), forms.is_syllable(less[at])

  claim exclude_each_other(first, second) and exclude_each_other(second, first)
}

proof fn are_readings(patterns: [Pattern], typed: [Int]) {
  require are_patterns_for(patterns, typed), typed.size > 0, not typed.has(0x20)

  claim every i in 0..patterns.size {
    every j in 0..i { exclude_each_other(patterns[i], patterns[j]) }
  }

  claim every slots in patterns { has_no_space(slots) }

  (once, closed) = (keystrokes.moved_out(typed), keystrokes.moved_in(typed))
  (twice, at) = (keystrokes.moved_out(once), keystrokes.last_syllable(typed))
  keystrokes.moves_in(typed)
  spaces_stay_out(patterns[0], typed)
  if once.size > 0 {
    spaces_stay_out(patterns[1], once)
    readings_exclude_each_other(patterns[0], typed, patterns[1], once, at)
  }

  if twice.size > 0 {
    spaces_stay_out(patterns[2], twice)
    readings_exclude_each_other(patterns[0], typed, patterns[2], twice, at)
    readings_exclude_each_other(patterns[1], once, patterns[2], twice, at)
  }

  if closed.size > 0 {
    last = patterns[patterns.size - 1]
    spaces_stay_out(last, closed)
    readings_exclude_each_other(last, closed, patterns[0], typed, at)
    if once.size > 0 {
      readings_exclude_each_other(last, closed, patterns[1], once, at)
    }
  }
}
