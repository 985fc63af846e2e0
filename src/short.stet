// Splits a short text, such as one title, by looking its characters up in a table.
//
// Vector code writes bytes, which then have to be checked as UTF-8, and for a short text that takes
// as long as the splitting did. Pieces of a table of text need no such check.

import masks
import ./blocks { lane_count }
import ./syllable

// Returns none if the text is empty or longer than a block, or mixes syllables with characters that
// aren't ASCII.
pub inline fn split(text: Str) -> Text? {
  if not 1 <= text.size <= lane_count { return none }

  row = blocks.load(text)
  (middle, last) = (blocks.ahead(row, 1), blocks.ahead(row, 2))
  syllables = masks.bitmask_x64(k => syllable.is_syllable_utf8(row[k], middle[k], last[k]))
  if syllables == 0 { return text }
  if masks.bitmask_x64(k => row[k] >= 0xc0) != syllables { return none }

  var entries = [u16(0); lane_count]
  for k in 0..lane_count {
    code = syllable.decode(row[k], middle[k], last[k])
    entries[k] = if row[k] < 0x80 { u16(row[k]) } else { code -% syllable.first_syllable +% 0x80 }
  }

  // An entry is padded with spaces, so a syllable can bring the space that follows it.
  spaced = syllables & (masks.bitmask_x64(k => row[k] == ' ') >> 3)
  ascii = masks.bitmask_x64(k => row[k] < 0x80) & blocks.first_lanes(text.size)
  var starts = syllables | (ascii & ~(spaced <<% 3)), out = ""
  out.reserve(text.size + 6 * syllables.count_ones() + entry_size)
  while starts != 0 {
    lane = masks.first_set_bit(starts)
    starts = masks.clear_first_set_bit(starts)

    // Adding a whole entry and cutting it back takes no branch on its size.
    entry = table[Int(entries[lane]) * entry_size..][..entry_size]
    size = out.size + entry[entry_size - 1] + Int((spaced >> lane) & 1)
    out.add(entry)
    out.truncate(size)
  }

  out
}

const entry_size = 16

// An entry for each ASCII character, and then for each syllable. It has what that splits into, and
// in its last byte the size of that.
const table = make_table()

fn make_table() -> Text {
  var made = ""
  for code in 0..0x80 { made.add(entry_for([u16(code)])) }
  for code in u16(0xac00)..=0xd7a3 {
    var letters: List<u16> = [
      syllable.opening_base + syllable.opening_of(code),
      syllable.vowel_base + syllable.vowel_of(code),
    ]

    ending = syllable.ending_of(code)
    if ending != syllable.no_ending { letters.push(syllable.ending_base + ending) }
    made.add(entry_for(letters))
  }

  made
}

fn entry_for(letters: [u16]) -> Text {
  text = Text.from_utf16(letters)
  "{text}{" ".repeat(entry_size - 1 - text.size)}{Char(u8(text.size))}"
}
