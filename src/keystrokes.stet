// Says what a query matches, in terms of the keys that type it, and proves that a title doesn't
// vanish between two of them. It shares nothing with the code that it judges, which works in
// ranges.
//
// Queries and titles are UTF-16 units here, as `reading` gives them.

import ./forms { is_syllable }

part proofs/keystrokes

pub spec fn opening_of(code: Int) -> Int { (code - 0xac00) / 588 }
pub spec fn vowel_of(code: Int) -> Int { (code - 0xac00) % 588 / 28 }
pub spec fn ending_of(code: Int) -> Int { (code - 0xac00) % 28 }
pub spec fn has_ending(code: Int) -> Bool { is_syllable(code) and ending_of(code) != 0 }
pub spec fn is_vowel_key(code: Int) -> Bool { 0x314f <= code <= 0x3163 }

// Stands for no character.
const nothing = -1

const opening_keys: List<Char> = "ㄱㄲㄴㄷㄸㄹㅁㅂㅃㅅㅆㅇㅈㅉㅊㅋㅌㅍㅎ".char_list()

// The last key of each ending, from the first.
const ending_keys: List<Char> = "ㄱㄲㅅㄴㅈㅎㄷㄹㄱㅁㅂㅅㅌㅍㅎㅁㅂㅅㅅㅆㅇㅈㅊㅋㅌㅍㅎ".char_list()

// The last key of each vowel.
const vowel_keys: List<Char> = "ㅏㅐㅑㅒㅓㅔㅕㅖㅗㅏㅐㅣㅛㅜㅓㅔㅣㅠㅡㅣㅣ".char_list()

pub spec fn is_opening_key(code: Int) -> Bool {
  any key in opening_keys { Int(key) == code }
}

pub spec fn first_key(code: Int) -> Int {
  if is_syllable(code) { Int(opening_keys[opening_of(code)]) } else { code }
}

pub spec fn ending_key(code: Int) -> Int {
  if has_ending(code) { Int(ending_keys[ending_of(code) - 1]) } else { nothing }
}

// The ending or the vowel that was there before the last key, as ㄹ was before ㄺ.
pub spec fn shorter_ending(ending: Int) -> Int {
  match ending {
    3 => 1
    5..=6 => 4
    9..=15 => 8
    18 => 17
    else => 0
  }
}

pub spec fn shorter_vowel(vowel: Int) -> Int {
  match vowel {
    9..=11 => 8
    14..=16 => 13
    19 => 18
    else => nothing
  }
}

// What a character was before its last key: 닭, 달, 다, ㄷ, and then nothing.
pub spec fn shorter(code: Int) -> Int {
  if is_vowel_key(code) and shorter_vowel(code - 0x314f) != nothing {
    return 0x314f + shorter_vowel(code - 0x314f)
  }

  if not is_syllable(code) { return nothing }
  if has_ending(code) {
    return code - ending_of(code) + shorter_ending(ending_of(code))
  }

  vowel = shorter_vowel(vowel_of(code))
  if vowel == nothing { first_key(code) } else { code - 28 * (vowel_of(code) - vowel) }
}

pub spec fn last_key(code: Int) -> Int {
  if has_ending(code) { return ending_key(code) }
  if is_syllable(code) { return Int(vowel_keys[vowel_of(code)]) }
  if is_vowel_key(code) { Int(vowel_keys[code - 0x314f]) } else { code }
}

// The keys that type a character.
pub spec fn keys_of(code: Int) -> [Int] {
  decreases key_count(code)

  claim result.size > 0 and every key in result { key == code or 0 <= key <= 0xffff }

  if shorter(code) == nothing { [code] } else { keys_of(shorter(code)) + [last_key(code)] }
}

// Whether `unit` is `typed`, or what more keys would turn that into. No character takes over five.
pub spec fn leads_to(typed: Int, unit: Int) -> Bool {
  typed == unit
    or typed == shorter(unit)
    or typed == shorter(shorter(unit))
    or typed == shorter(shorter(shorter(unit)))
    or typed == shorter(shorter(shorter(shorter(unit))))
}

// A query's last character may still grow. An earlier one stands for itself, or if it's a consonant
// for any syllable that it opens.
pub spec fn stands_for(typed: Int, is_last: Bool, unit: Int) -> Bool {
  if is_last { leads_to(typed, unit) } else { typed == unit or typed == first_key(unit) }
}

pub spec fn fits(typed: [Int], title: [u16], at: Int) -> Bool {
  0 <= at <= title.size - typed.size
    and typed.size > 0
    and every i in 0..typed.size { stands_for(typed[i], i == typed.size - 1, title[at + i]) }
}

// Whether typing `key` into the ending of `open` gives `closed`.
pub spec fn closes(open: Int, key: Int, closed: Int) -> Bool {
  has_ending(closed) and shorter(closed) == open and ending_key(closed) == key
}

pub spec fn closed_by(open: Int, key: Int) -> Int {
  opaque

  claim result == nothing or closes(open, key, result)

  base = open - ending_of(open)
  ending = range_list(1, 28).first_where(each => closes(open, key, base + each)) else return nothing
  base + ending
}

pub spec fn last_syllable(typed: [Int]) -> Int {
  opaque

  claim result == nothing or 0 <= result < typed.size and is_syllable(typed[result])
  claim every i in result + 1..typed.size { not is_syllable(typed[i]) }

  typed.find_last_where(code => is_syllable(code)) else nothing
}

// The query with a consonant moved out of its last syllable, as 화ㅅㄱ is for 홧ㄱ, and 달ㄱ for
// 닭. It's empty if that syllable has no ending.
pub spec fn moved_out(typed: [Int]) -> [Int] {
  at = last_syllable(typed)
  if at == nothing or not has_ending(typed[at]) { return [] }
  typed[..at] + [shorter(typed[at]), ending_key(typed[at])] + typed[at + 1..]
}

// The query with its last character moved into the syllable before it, as 간 is for 가ㄴ. It's
// empty if that isn't a consonant that fits there.
pub spec fn moved_in(typed: [Int]) -> [Int] {
  if typed.size < 2 { return [] }
  closed = closed_by(typed[typed.size - 2], typed[typed.size - 1])
  if closed == nothing { [] } else { typed[..typed.size - 2] + [closed] }
}

pub spec fn matches(typed: [Int], title: [u16], at: Int) -> Bool {
  fits(typed, title, at)
    or fits(moved_out(typed), title, at)
    or fits(moved_out(moved_out(typed)), title, at)
    or fits(moved_in(typed), title, at)
}

// The keys that type a query.
pub spec fn keys_in(typed: [Int]) -> [Int] {
  last = typed.last() else return []
  keys_in(typed[..typed.size - 1]) + keys_of(last)
}

// The keys that type a title from `at` to its end, which is marked by a space.
pub spec fn keys_from(title: [u16], at: Int) -> [Int] {
  decreases title.size - at

  claim every key in result { 0 <= key <= 0xffff }

  if not 0 <= at < title.size or title[at] == 0x20 { return [] }
  keys_of(title[at]) + keys_from(title, at + 1)
}

// The number of characters from `at` on that the first `count` of those keys reach.
pub spec fn reached(title: [u16], at: Int, count: Int) -> Int {
  decreases title.size - at

  claim result >= 0 and every i in at..at + result { 0 <= i < title.size and title[i] != 0x20 }

  if count <= 0 or not 0 <= at < title.size or title[at] == 0x20 { return 0 }
  1 + reached(title, at + 1, count - keys_of(title[at]).size)
}

// The number of characters that a query's keys match at `at`, or 0 if they don't match there. This
// only counts in a title that has a loose letter.
pub spec fn size_by_keys(keys: [Int], title: [u16], at: Int) -> Int {
  if keys.is_prefix_of(keys_from(title, at)) { reached(title, at, keys.size) } else { 0 }
}

// The punctuation that a reader may leave out of a title, in the forms that it's read as.
const marks: List<Char> = ".,:;!?'\"-~()[]<>·《》「」『』".char_list()

pub spec fn is_mark(code: Int) -> Bool {
  any mark in marks { Int(mark) == code }
}

pub spec fn has_mark(typed: [Int]) -> Bool {
  any code in typed { is_mark(code) }
}

pub spec fn without_marks(typed: [Int]) -> [Int] { typed.filter(code => not is_mark(code)) }

// Whether the rest of one title, with its marks, begins with the query. A mark that the query
// doesn't have at that point is passed over.
pub spec fn fits_past_marks(typed: [Int], rest: [u16]) -> Bool {
  decreases rest.size

  if typed.size == 0 or rest.size == 0 { return false }
  if stands_for(typed[0], typed.size == 1, rest[0]) {
    typed.size == 1 or fits_past_marks(typed[1..], rest[1..])
  } else {
    is_mark(rest[0]) and fits_past_marks(typed, rest[1..])
  }
}

// The number of its characters that a query's keys match in the same way, or 0 if they don't.
pub spec fn size_by_keys_past_marks(keys: [Int], rest: [u16]) -> Int {
  decreases rest.size

  claim 0 <= result <= rest.size

  if rest.size == 0 { return 0 }
  own = keys_of(rest[0])
  if keys.is_prefix_of(own) { return 1 }
  if not own.is_prefix_of(keys) and not is_mark(rest[0]) { return 0 }
  more =
    size_by_keys_past_marks(if own.is_prefix_of(keys) { keys[own.size..] } else { keys }, rest[1..])
  if more == 0 { 0 } else { more + 1 }
}

pub spec fn matches_past_marks(typed: [Int], rest: [u16], is_loose: Bool) -> Bool {
  fits_past_marks(typed, rest)
    or fits_past_marks(moved_out(typed), rest)
    or fits_past_marks(moved_out(moved_out(typed)), rest)
    or fits_past_marks(moved_in(typed), rest)
    or is_loose and size_by_keys_past_marks(keys_in(typed), rest) > 0
}

// Whether one more key can turn the first query into the second.
pub spec fn is_next(before: [Int], after: [Int]) -> Bool {
  last = before.last() else return false
  front = before[..before.size - 1]
  newest = after.last() else return false

  // The key adds a character, which may be two units, or it joins the last one, as in 다 and 달.
  if before.is_prefix_of(after) and after.size > before.size { return true }
  if after == front + [newest] and shorter(newest) == last { return true }

  // Or it's a vowel, which takes the last consonant for a new syllable, as in 닭 and 달가.
  has_ending(last)
    and after == front + [shorter(last), newest]
    and is_syllable(newest)
    and shorter(newest) == ending_key(last)
}

// Wherever a query matches, it also matched before its last key. So a title that's found once it's
// typed in full was found after every key on the way.
pub proof fn one_key_never_finds_more(before: [Int], after: [Int], title: [u16], at: Int) {
  require is_next(before, after), every typed in before { typed >= 0 }

  claim if matches(after, title, at) { matches(before, title, at) }

  once = moved_out(after)
  if is_longer(before, after) {
    // Each reading of the query is longer than some reading of the one before it.
    fits_when_shorter(before, after, title, at)
    stays_longer(before, after)
    earlier = if is_longer(before, once) { before } else { moved_out(before) }
    fits_when_shorter(earlier, once, title, at)
    stays_longer(earlier, once)
    fits_when_shorter(earlier, moved_out(once), title, at)
    fits_when_shorter(moved_out(earlier), moved_out(once), title, at)
    if fits(moved_in(after), title, at) { moved_fits_before(before, after, title, at) }
  } else {
    // A vowel has taken the last consonant, so this is longer than the reading that gave that up.
    a_vowel_takes_a_consonant(before, after)
    fits_when_shorter(moved_out(before), after, title, at)
  }
}

// The same goes for a match by keys.
pub proof fn one_key_never_finds_more_by_keys(before: [Int], after: [Int], title: [u16], at: Int) {
  require is_next(before, after), every typed in before { typed >= 0 }

  claim if size_by_keys(keys_in(after), title, at) > 0 {
    size_by_keys(keys_in(before), title, at) > 0
  }

  only_adds_keys(before, after)
}

// And for a match that passes over marks.
pub proof fn one_key_never_finds_more_past_marks(
  before: [Int],
  after: [Int],
  rest: [u16],
  is_loose: Bool,
) {
  require is_next(before, after), every typed in before { typed >= 0 }

  claim if matches_past_marks(after, rest, is_loose) { matches_past_marks(before, rest, is_loose) }

  only_adds_keys(before, after)
  fewer_keys_pass_marks(keys_in(before), keys_in(after), rest)
  once = moved_out(after)
  if is_longer(before, after) {
    passes_marks_when_shorter(before, after, rest)
    stays_longer(before, after)
    earlier = if is_longer(before, once) { before } else { moved_out(before) }
    passes_marks_when_shorter(earlier, once, rest)
    stays_longer(earlier, once)
    passes_marks_when_shorter(earlier, moved_out(once), rest)

    // The reading that gave up two consonants may be longer than one that gave up fewer.
    passes_marks_when_shorter(moved_out(earlier), moved_out(once), rest)
    if fits_past_marks(moved_in(after), rest) { moved_passes_marks_before(before, after, rest) }
  } else {
    a_vowel_takes_a_consonant(before, after)

    // The query is then longer than the reading that gave that consonant up.
    passes_marks_when_shorter(moved_out(before), after, rest)
  }
}

// A key takes no mark away, and without its marks the query is the same or has one more key.
pub proof fn one_key_keeps_marks(before: [Int], after: [Int]) {
  require is_next(before, after), every typed in before { typed >= 0 }

  spec (fewer, more) = (without_marks(before), without_marks(after))
  claim every code in before { not is_mark(code) or after.has(code) }
  claim fewer.size == 0 or fewer == more or is_next(fewer, more)

  front = before[..before.size - 1]
  if before.is_prefix_of(after) {
    prove after == before + after[before.size..]
    prove more == fewer + without_marks(after[before.size..])
  } else {
    (last, newest) = (before[before.size - 1], after[after.size - 1])
    takes_back_a_key(last)
    takes_back_a_key(newest)
    prove not is_mark(last) and not is_mark(newest)
    prove before == front + [last]
    prove fewer == without_marks(front) + [last]
    prove more == without_marks(front) + after[front.size..]
  }
}

// Any run of a title's units matches there, and so does that run with any syllables cut down to
// their openings.
pub proof fn a_title_matches_itself(typed: [Int], title: [u16], at: Int) {
  require 0 <= at <= title.size - typed.size, typed.size > 0
  require every i in 0..typed.size {
    typed[i] == title[at + i] or typed[i] == first_key(title[at + i])
  }

  claim matches(typed, title, at)

  a_finished_character_leads_there(typed[typed.size - 1], title[at + typed.size - 1])
}
