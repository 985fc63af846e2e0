// Text for tests, which favors the characters that are easy to get wrong.

import random
import ./model
import ./plain { char }

// The characters on both sides of each range that matters, and ones of every size in UTF-8. In
// some, such as U+1100's neighbor U+2100 and the four-byte ones, a few bytes look like Korean.
pub const edge_codes: List<Int> = [
  0, 0x20, 0x41, 0x7f, 0xe9, 0x2b0, 0x10ff, 0x1100, 0x1112, 0x1113, 0x1160, 0x1161, 0x1175, 0x1176,
  0x11a7, 0x11a8, 0x11bf, 0x11c0, 0x11c2, 0x11c3, 0x1200, 0x1261, 0x2100, 0x2161, 0x21a8, 0x3131,
  0x314f, 0xabff, 0xac00, 0xac01, 0xac1c, 0xd788, 0xd7a3, 0xd7a4, 0xec00, 0x1f600, 0x2ac00, 0x44000,
]

// Returns `size` characters, with syllables, their letters and the edge cases all mixed up.
pub fn mixed_text(seed: u32, size: Int) -> Text {
  var rng = random.new(seed), text = ""
  for _ in 0..size {
    code = match rng.below(8) {
      0 => 0xac00 + rng.below(11_172)
      1 => 0xac00 + 28 * rng.below(399)
      2 => 0x1100 + rng.below(19)
      3 => 0x1161 + rng.below(21)
      4 => 0x11a8 + rng.below(27)
      5 => rng.below(128)
      else => edge_codes[rng.below(edge_codes.size)]
    }

    text.push_char(char(code))
  }

  text
}

pub fn every_char(from: Int, to: Int) -> Text {
  var text = ""
  for code in from..=to {
    if Char.of(u32(code)) is some(c) { text.push_char(c) }
  }

  text
}

// Few characters, which are close to each other, so that there are many matches and near misses.
const close: List<Char> = "가각갂갃간갈갉고곡과괅교까나라사ㄱㄲㄳㄴㄹㄺㅅㅏㅗㅘ aA!！.…「😀\u{1100}\u{1161}\u{11a8}\u{301}".char_list()

pub fn close_text(edit rng: random.Rng, max_size: Int) -> Text {
  Text.from_chars(List.filled_by(rng.below(max_size + 1), _ => close[rng.below(close.size)]))
}

// Titles that share a few short words, with any kind of space between those, or none.
pub fn close_titles(edit rng: random.Rng, count: Size) -> List<Text> {
  words = List.filled_by(2 + rng.below(5), _ => close_text(edit rng, 2))
  List.filled_by(count, _ => {
    gap = [" ", " ", " ", "", "  ", "\u{200b}", "\u{3164}"][rng.below(7)]
    List.filled_by(1 + rng.below(4), _ => words[rng.below(words.size)]).join(gap)
  })
}

// Leaves out about half of the text's marks.
pub fn with_fewer_marks(edit rng: random.Rng, text: Str) -> Text {
  Text.from_chars(text.chars.filter(c => not model.marks.has(c) or rng.below(2) == 0))
}

// Writes each of the text's marks in any of its forms.
pub fn with_other_forms(edit rng: random.Rng, text: Str) -> Text {
  dotted = if rng.below(2) == 0 { text.replace("…", "...") } else { text.replace("...", "…") }
  Text.from_chars(dotted.chars.map(c => {
    forms = (model.forms_of(c) else return c).char_list()
    forms[rng.below(forms.size)]
  }))
}
