// Splits a short text, such as one title, by looking its characters up in a table.
//
// Vector code writes bytes, which then have to be checked as UTF-8, and for a short text that takes
// as long as the splitting did. Pieces of a table of text need no such check.

import masks
import ./blocks { lane_count }
import ./proofs/split_bytes { letter_bytes, split_from, starts_syllable }
import ./proofs/utf8
import ./syllable

part proofs/short

// Returns none if the text is empty or longer than a block, or mixes syllables with characters that
// aren't ASCII.
pub inline fn split(text: Str) -> Text? {
  claim if result is some(letters) { letters.bytes == split_from(text, 0) }

  if not 1 <= text.size <= lane_count { return none }

  row = blocks.load(text)
  (middle, last) = (blocks.ahead(row, 1), blocks.ahead(row, 2))
  syllables = masks.bitmask_x64(k => syllable.is_syllable_utf8(row[k], middle[k], last[k]))
  proof utf8.row_is_whole(text, 0, row)
  prove every k in 0..lane_count { has_bit(syllables, k) == starts_syllable(text, k) }
  proof if syllables == 0 { split_bytes.keeps_others(text, 0, text.size) }
  if syllables == 0 { return text }
  if masks.bitmask_x64(k => row[k] >= 0xc0) != syllables { return none }

  prove every k in 0..text.size { text[k] < 0xc0 or starts_syllable(text, k) }
  var entries = [u16(0); lane_count]
  for k in 0..lane_count {
    invariant every i in 0..k {
      if is_start(text, i) { entries[i] == entry_number(text, i) }
    }

    code = syllable.decode(row[k], middle[k], last[k])
    entries[k] = if row[k] < 0x80 { u16(row[k]) } else { code -% syllable.first_syllable +% 0x80 }
  }

  // An entry is padded with spaces, so a syllable can bring the space that follows it.
  spaced = syllables & (masks.bitmask_x64(k => row[k] == ' ') >> 3)
  ascii = masks.bitmask_x64(k => row[k] < 0x80) & blocks.first_lanes(text.size)
  var starts = syllables | (ascii & ~(spaced <<% 3)), out = ""
  out.reserve(text.size + 6 * syllables.count_ones() + entry_size)
  prove every k in 0..lane_count { has_bit(spaced, k) == is_spaced(text, k) }
  prove every k in 0..lane_count { has_bit(ascii, k) == (k < text.size and text[k] < 0x80) }
  prove every k in 0..lane_count { has_bit(spaced <<% 3, k) == is_spaced(text, k - 3) }
  spec var from = 0
  proof utf8.starts_are_whole(text)
  while starts != 0 {
    invariant 0 <= from <= text.size and (from == text.size or is_start(text, from))
    invariant every k in 0..lane_count { has_bit(starts, k) == (k >= from and is_start(text, k)) }
    invariant out.size <= 3 * from
    invariant out.bytes + split_from(text, from) == split_from(text, 0)

    lane = masks.first_set_bit(starts)
    starts = masks.clear_first_set_bit(starts)

    prove lane == from
    proof table_has_entry(entries[lane])

    // Adding a whole entry and cutting it back takes no branch on its size.
    at = Int(entries[lane]) * entry_size
    entry = table.entries[at..at + entry_size]
    size = out.size + entry[entry_size - 1] + Int((spaced >> lane) & 1)
    proof takes_entry(text, lane, entry)
    spec before = out.bytes
    out.add(entry)
    out.truncate(size)
    prove out.bytes == before + entry.bytes[..size - before.size]
    spec from = next_start(text, lane)
  }

  out
}

const entry_size = 16

// An entry for each ASCII character, and then for each syllable. It has what that splits into, and
// in its last byte the size of that.
const table = make_table()

type Table { entries: Text }
  claim @entries.size == entry_count * entry_size
  claim every number in 0..entry_count { has_entry(@entries, number) }

const entry_count = 0x80 + syllable.count

fn make_table() -> Table {
  var made = ""
  for number in 0..entry_count {
    invariant made.size == number * entry_size

    entry = entry_for(number)
    made.add(entry)
  }

  Table { entries: made }
}

fn entry_for(number: Int) -> Text {
  require 0 <= number < entry_count

  claim is_entry(result, number)

  var entry = ""
  if number < 0x80 {
    entry.push(Ascii(number))
  } else {
    code = u16(number - 0x80 + syllable.first_syllable)
    add_letter(edit entry, syllable.opening_base + syllable.opening_of(code))
    add_letter(edit entry, syllable.vowel_base + syllable.vowel_of(code))
    ending = syllable.ending_of(code)
    if ending != syllable.no_ending { add_letter(edit entry, syllable.ending_base + ending) }
  }

  size = entry.size
  while entry.size < entry_size - 1 { entry.push(' ') }

  entry.push(Ascii(size))
  entry
}

fn add_letter(edit entry: Text, letter: u16) {
  require 0x1100 <= letter <= 0x11ff

  claim entry.size <= old entry.size + 4
  claim entry.bytes == old entry.bytes + utf8.bytes_of(letter)

  entry.push_char(Char(u32(letter)))
}
