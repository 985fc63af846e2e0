// Reads titles and queries as the characters that a search compares.

import unicode
import ./joining
import ./keyboard

// A part of a title, in bytes of UTF-8, so `title[span.start..span.end]` is its text.
pub data Span { start: Size, end: Size }

// Visits each character that counts in a search, with the span to highlight if it matches. That's
// all of what a reader sees as one character, so it's a whole syllable even if the text has it as
// separate letters, or with archaic ones.
pub fn each_char(text: Str, visit: fn(Char, Span)) {
  var start: Size = 0
  for grapheme in unicode.graphemes(text) {
    span = Span { start, end: start + grapheme.size }
    start = span.end

    // It takes two Korean letters, of three bytes each, to have anything to join.
    if grapheme.size < 6 {
      for c in grapheme.chars { simplify(c, simple => visit(simple, span)) }
    } else {
      for c in joining.join(grapheme).chars { simplify(c, simple => visit(simple, span)) }
    }
  }
}

// Returns the characters that count in a search, as UTF-16.
pub fn units_of(text: Str) -> List<u16> {
  claim not result.has(0x20)

  var units = List<u16>()
  units.reserve(text.size)
  each_unit(text, (unit, _) => {
    invariant not units.has(0x20)

    units.push(unit)
  })

  units
}

// Like `each_char`, but a character that's two units of UTF-16 is visited once for each.
pub inline fn each_unit(text: Str, visit: fn(u16, Span)) {
  each_char(text, (c, span) => {
    if u16.of(Int(c)) is some(unit) {
      visit(unit, span)
    } else {
      visit(u16(0xd7c0 + Int(c) / 0x400), span)
      visit(u16(0xdc00 + Int(c) % 0x400), span)
    }
  })
}

// Visits what `c` counts as in a search, which is nothing for a space. A keyboard runs the openings
// ㄱ and ㅅ together as ㄳ, so such a pair is taken apart again.
inline fn simplify(c: Char, visit: fn(Char)) {
  if c is '가'..='힣' {
    visit(c)
  } else if keyboard.keys_of_pair(c) is some((first, second)) {
    visit(first)
    visit(second)
  } else if not c.is_space() {
    visit(keyboard.key_for_opening(c) else c.lower_ascii())
  }
}
