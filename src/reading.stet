// Reads titles and queries as the characters that a search compares.

import unicode
import ./forms
import ./joining
import ./keyboard
import ./marks
import ./proofs/utf8 { code_at }

// A part of a title, in bytes of UTF-8, so `title[span.start..span.end]` is its text.
pub data Span { start: Size, end: Size }

// Whether the text can be cut at `at` without breaking a character, or a syllable that's in
// letters.
pub spec fn is_edge(text: [u8], at: Int) -> Bool {
  (before, after) = (code_at(text, at - 3), code_at(text, at))
  text.is_boundary(at)
    and not (forms.is_opening(before) and forms.is_vowel(after))
    and not ((forms.is_vowel(before) or forms.is_syllable(before)) and forms.is_ending(after))
}

// Whether there's something from `start` to `end`, and it's all whole characters and syllables.
pub spec fn is_whole(text: [u8], start: Int, end: Int) -> Bool {
  opaque

  claim if result { 0 <= start < end <= text.size }

  start < end and is_edge(text, start) and is_edge(text, end)
}

// Returns the characters that count in a search, marks included, as UTF-16.
pub fn units_of(text: Str) -> List<u16> {
  claim not result.has(0x20)

  var units = List<u16>()
  units.reserve(text.size)
  for grapheme in unicode.graphemes(text) {
    add_units(grapheme, true, edit units, _ => {})
  }

  units
}

// Returns the parts of the text that are between spaces. None is empty.
pub fn words_of(text: Str) -> List<Text> {
  var words: List<Text> = [""]
  for c in text.chars {
    if counts_as_space(c) { words.push("") } else { words[words.size - 1].push_char(c) }
  }

  words.retain(word => not word.is_empty())
  words
}

// Adds the characters that count in a search, for what a reader sees as one character. A space
// may be part of that, so at each one it calls `after_space` with the place of the next unit.
pub inline fn add_units(
  grapheme: Str,
  keeps_marks: Bool,
  edit units: List<u16>,
  after_space: fn(Size),
) {
  claim has_grown(old units, units)

  // It takes two Korean letters, of three bytes each, to have anything to join.
  if grapheme.size < 6 {
    add_simplified(grapheme, keeps_marks, edit units, after_space)
  } else {
    add_simplified(joining.join(grapheme), keeps_marks, edit units, after_space)
  }
}

// Whether units were only added, and none of those is a space.
pub spec fn has_grown(before: [u16], after: [u16]) -> Bool {
  before.is_prefix_of(after) and every at in before.size..after.size { after[at] != 0x20 }
}

// Whether there's a keyboard's letter, from ㄱ to ㅣ, in the text as it was given. The units don't
// tell, since an opening of split text that has no vowel is read as one too.
pub spec fn is_loose(text: [u8]) -> Bool {
  any at in 0..text.size { 0x3131 <= code_at(text, at) <= 0x3163 }
}

pub fn has_loose_letter(text: Str) -> Bool {
  claim result == is_loose(text)

  for at, byte in text.bytes {
    if byte == 0xe3 and three_byte_code(text, at) is 0x3131..=0x3163 { return true }
  }

  false
}

// Returns the span of the grapheme at `start`, which is a whole syllable even if the text has that
// as separate letters, or with archaic ones.
internal inline fn grapheme_span(text: Str, start: Size, grapheme: Str) -> Span {
  proved require is_edge(text, start)

  claim result.start == start and is_whole(text, start, result.end) and is_edge(text, result.end)

  // The unicode package has no claims about where its graphemes end.
  end = start + grapheme.size
  if end == start or not can_cut(text, end) { panic("a grapheme ends between syllables") }
  Span { start, end }
}

// Returns the part of a grapheme's span to highlight if any of it matches. Unicode makes U+200C
// part of the grapheme before it. But it counts as a space, so a highlight doesn't end with one.
internal inline fn without_non_joiners(text: Str, span: Span) -> Span {
  proved require is_whole(text, span.start, span.end)

  claim result.start == span.start and result.end <= span.end
  claim is_whole(text, result.start, result.end)

  var end = span.end
  while end - 3 > span.start and three_byte_code(text, end - 3) == 0x200c { end -= 3 }

  Span { start: span.start, end }
}

inline fn can_cut(text: Str, at: Int) -> Bool {
  claim result == is_edge(text, at)

  if not text.is_boundary(at) { return false }
  if at < 3 or text.get(at) != 0xe1 { return true }

  (before, after) = (three_byte_code(text, at - 3), three_byte_code(text, at))
  if after is 0x1161..=0x1175 { return before is not 0x1100..=0x1112 }
  after is not 0x11a8..=0x11c2 or before is not (0x1161..=0x1175 | 0xac00..=0xd7a3)
}

inline fn three_byte_code(text: Str, at: Int) -> Int {
  claim result == code_at(text, at)

  proof utf8.starts_are_whole(text)
  if text.bytes.decode_char(at) is some((c, 3)) { Int(c) } else { -1 }
}

inline fn add_simplified(
  text: Str,
  keeps_marks: Bool,
  edit units: List<u16>,
  after_space: fn(Size),
) {
  claim has_grown(old units, units)

  for c in text.chars {
    if counts_as_space(c) {
      after_space(units.size)
    } else {
      simplify(c, simple => {
        if keeps_marks or not marks.is_mark(Int(simple)) { add_char(simple, edit units) }
      })
    }
  }
}

inline fn add_char(c: Char, edit units: List<u16>) {
  if u16.of(Int(c)) is some(unit) {
    units.push(unit)
  } else {
    units.push(u16(0xd7c0 + Int(c) / 0x400))
    units.push(u16(0xdc00 + Int(c) % 0x400))
  }
}

// Visits what `c` counts as in a search. A keyboard runs the openings ㄱ and ㅅ together as ㄳ, so
// such a pair is taken apart again.
inline fn simplify(c: Char, visit: fn(Char)) {
  if c is '가'..='힣' {
    visit(c)
  } else if keyboard.keys_of_pair(c) is some((first, second)) {
    visit(first)
    visit(second)
  } else if c == '…' {
    for _ in 0..3 { visit('.') }
  } else {
    visit(keyboard.key_for_opening(c) else marks.plain_form(c).lower_ascii())
  }
}

// Most characters are syllables, so those are ruled out first.
inline fn counts_as_space(c: Char) -> Bool {
  c is not '가'..='힣' and (c.is_space() or is_invisible(Int(c)))
}

// These come along when text is pasted from a web page.
table is_invisible(code: Int) -> Bool {
  0xad                               => true  // A soft hyphen
  0x200b or 0xfeff                   => true  // A space of no width, and a byte order mark
  0x200c or 0x2060                   => true  // A non-joiner and a word joiner
  0x61c or 0x200e or 0x200f          => true  // The marks of direction
  0x202a..=0x202e or 0x2066..=0x2069 => true  // The controls of direction
  0x2800 or 0x3164 or 0xffa0         => true  // A blank of braille, and two Hangul fillers
  else                               => false
}
