// A slow, obvious model of searching and suggesting, in terms of keystrokes. It shares nothing with
// the package, which works in ranges of codes.

import unicode
import ./plain
import ./typist { keys_of, openings, typed_by }

// These count as spaces.
pub const invisible: List<Int> = [
  0xad, 0x61c, 0x200b, 0x200c, 0x200e, 0x200f, 0x202a, 0x202b, 0x202c, 0x202d, 0x202e, 0x2060,
  0x2066, 0x2067, 0x2068, 0x2069, 0x2800, 0x3164, 0xfeff, 0xffa0,
]

fn is_space(c: Char) -> Bool { c.is_space() or invisible.has(Int(c)) }

// The punctuation that a reader may leave out, as README.md lists it. Each word has the forms of
// one mark, which all count as its first.
pub const forms: List<Str> = """
  .． ,， :： ;； !！ ?？ '＇‘’ "\u{ff02}“” -－\u{2013}\u{2014} ~\u{ff5e}\u{223c}\u{301c}
  (（ )） [［【 ]］】 \u{b7}\u{30fb}\u{318d} \u{3008}< \u{3009}> 《 》 「 」 『 』
  """.words()
  .list()

// Those, and the ellipsis, which counts as three dots.
pub const marks: List<Char> = (forms.join("") + "…").char_list()

pub fn forms_of(c: Char) -> Str? { forms.first_where(alike => alike.contains("{c}")) }

// One character of a title or a query, and the bytes of the grapheme that it's in. It starts a word
// if there's nothing but marks between it and a space.
data Typed { keys: Text, start: Int, end: Int, starts_word: Bool }

fn Typed.is_mark(self) -> Bool { @keys.chars.any(c => marks.has(c)) }

pub fn without_marks(text: Str) -> Text {
  Text.from_chars(text.chars.filter(c => not marks.has(c)))
}

fn read_keys(text: Str) -> List<Typed> {
  var all = List<Typed>(), start = 0, starts_word = false
  for grapheme in unicode.graphemes(text) {
    // Unicode makes U+200C part of the character before it, but it's no more lit than a space is.
    var seen = grapheme
    while seen.strip_suffix("\u{200c}") is some(shorter) { seen = shorter }
    end = start + seen.size
    for c in plain.join(grapheme.lower_ascii()).chars {
      parts: List<Text> = match c {
        _ if is_space(c) => []
        'ㄱ'..='ㅎ' => keys_of(c).chars.map(key => "{key}")
        '\u{1100}'..='\u{1112}' => [openings[Int(c) - 0x1100]]
        '…' => [".", ".", "."]
        _ if forms_of(c) is some(alike) => [alike.first_chars(1)]
        else => [keys_of(c)]
      }

      for i, keys in parts {
        all.push(Typed { keys, start, end, starts_word: starts_word and (i == 0 or c == '…') })
      }

      starts_word = is_space(c) or starts_word and marks.has(c)
    }

    start += grapheme.size
  }

  all
}

// Each way to read a query, as the keys of each character.
fn readings(query: Str) -> List<List<Text>> {
  typed = read_keys(query).map(each => each.keys)
  last = typed.last() else return []
  var all: List<List<Text>> = [typed]

  // The last syllable may give up any of the consonants after its vowel.
  if typed.find_last_where(keys => typed_by.get(keys) is some('가'..='힣')) is some(at) {
    var kept = copy typed[at], rest = copy typed[at + 1..]
    while kept.pop() is some(key) and key is 'ㄱ'..='ㅎ' {
      rest.insert(0, "{key}")
      all.push(typed[..at] + [kept] + rest)
    }
  }

  count = typed.size
  if openings.has(last)
      and count > 1
      and typed[count - 2].char_count() > 1
      and typed_by.has(typed[count - 2] + last) {
    all.push(typed[..count - 2] + [typed[count - 2] + last])
  }

  all
}

// The keys that type a title or a query, apart from its spaces.
pub fn all_keys(text: Str) -> Text { read_keys(text).map(each => each.keys).join("") }

// The same, apart from its marks too.
pub fn bare_keys(text: Str) -> Text { without_marks(all_keys(text)) }

// The position of a match's first character, that character, and the byte where the match ends.
data Match { at: Int, first: Typed, end: Int }

// Tries every way to match `count` things from `at` on, with any marks left out, and returns the
// position after the shortest. The others only add marks to that. `take_next` returns how many are
// done after one more character, or none if that doesn't fit.
fn shortest_end(count: Int, chars: [Typed], at: Int, take_next: fn(Int, Str) -> Int?) -> Int? {
  var ways: List<Int> = [0]
  for offset, found in chars[at..] {
    var next = ways.filter_map(done => take_next(done, found.keys))
    if next.any(done => done >= count) { return at + offset + 1 }
    if found.is_mark() {
      for done in ways { next.push_unique(done) }
    }

    if next.is_empty() { break }
    ways = next
  }

  none
}

fn end_of_reading(wanted: [Text], chars: [Typed], at: Int) -> Int? {
  shortest_end(wanted.size, chars, at, (done, found) => {
    may_go_on = done == wanted.size - 1 or openings.has(wanted[done])
    fits = found == wanted[done] or may_go_on and found.starts_with(wanted[done])
    if fits { done + 1 } else { none }
  })
}

fn end_of_keys(pressed: Str, chars: [Typed], at: Int) -> Int? {
  shortest_end(pressed.size, chars, at, (done, found) => {
    fits = found.starts_with(pressed[done..]) or pressed[done..].starts_with(found)
    if fits { done + found.size } else { none }
  })
}

fn matches_in(title: Str, query: Str) -> List<Match> {
  (chars, ways, pressed) = (read_keys(title), readings(query), all_keys(query))

  // In a title with a loose letter, the query's keys also match from the start of any character.
  is_by_keys = title.chars.any(c => c is 'ㄱ'..='ㅣ') and not pressed.is_empty()
  var runs = List<(Int, Int)>()
  for at in 0..chars.size {
    var ends = ways.filter_map(wanted => end_of_reading(wanted, chars, at))
    if is_by_keys and end_of_keys(pressed, chars, at) is some(end) { ends.push(end) }
    for end in ends { runs.push((at, end)) }
  }

  // A run doesn't count if it's just another one with more marks around it.
  tight = runs.filter(((at, end)) => not runs.any(((from, to)) => {
    at <= from
      and to <= end
      and to - from < end - at
      and chars[at..from].all(each => each.is_mark())
      and chars[to..end].all(each => each.is_mark())
  }))

  tight.map(((at, end)) => Match { at, first: chars[at], end: chars[end - 1].end })
}

// Returns each run of the title's bytes that a match covers.
fn highlights(title: Str, matches: [Match]) -> List<(Int, Int)> {
  var is_lit = List.filled(title.size + 1, false)
  for found in matches { is_lit[found.first.start..found.end].fill(true) }

  var runs = List<(Int, Int)>(), start = 0
  for at, lit in is_lit {
    if lit { continue }
    if start < at { runs.push((start, at)) }
    start = at + 1
  }

  runs
}

// Returns the position of each title that matches, with its highlights.
pub fn hits(titles: [Text], query: Str) -> List<(Int, List<(Int, Int)>)> {
  var found = List<(Int, List<(Int, Int)>)>()
  for at, title in titles {
    runs = highlights(title, matches_in(title, query))
    if not runs.is_empty() { found.push((at, runs)) }
  }

  found
}

// A title's position, the name of its group and its highlights.
pub type Suggested = (Int, Text, List<(Int, Int)>)

pub fn suggestions(titles: [Text], query: Str) -> List<Suggested> {
  var all = List<Suggested>()
  for at, title in titles {
    if suggestion(title, query) is some((group, matches)) {
      all.push((at, group, highlights(title, matches)))
    }
  }

  // Exact titles with no marks but the query's come before the others.
  all.sort_by(each => each.1 == "exact" and all_keys(titles[each.0]) != all_keys(query))
  ["exact", "start", "word", "inside", "apart"].flat_map(
    group => all.filter(each => each.1 == group)
  )
}

pub fn words_of(text: Str) -> List<Text> {
  spaced = Text.from_chars(text.chars.map(c => if is_space(c) { ' ' } else { c }))
  spaced.words().map(word => "{word}")
}

fn suggestion(title: Str, query: Str) -> (Text, List<Match>)? {
  matches = matches_in(title, query)
  if matches.is_empty() {
    by_word = words_of(query).map(word => matches_in(title, word))
    if by_word.size < 2 or by_word.any(found => found.is_empty()) { return none }
    return ("apart", by_word.flat_map(found => found))
  }

  if bare_keys(title) == bare_keys(query) { return ("exact", matches) }
  chars = read_keys(title)
  if matches.any(found => chars[..found.at].all(each => each.is_mark())) {
    return ("start", matches)
  }

  if matches.any(found => found.first.starts_word) { return ("word", matches) }
  ("inside", matches)
}
