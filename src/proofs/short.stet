// Why the table's entries, cut to their sizes, are what `split_bytes` says that a text becomes.

part of short

spec fn entry_bytes(number: Int) -> [u8] {
  claim 1 <= result.size <= 9

  if 0 <= number < 0x80 { [u8(number)] } else { letter_bytes(number - 0x80 + 0xac00) }
}

spec fn is_entry(entry: [u8], number: Int) -> Bool {
  size = entry_bytes(number).size
  entry.size == entry_size
    and entry[..size] == entry_bytes(number)
    and entry[size] == ' '
    and entry[size + 1] == ' '
    and entry[entry_size - 1] == size
}

spec fn has_entry(entries: [u8], number: Int) -> Bool {
  opaque

  at = number * entry_size
  0 <= at <= entries.size - entry_size and is_entry(entries[at..at + entry_size], number)
}

proof fn table_has_entry(number: Int) {
  require 0 <= number < entry_count

  spec at = number * entry_size
  claim at + entry_size <= table.entries.size
    and is_entry(table.entries.bytes[at..at + entry_size], number)
  claim table.entries.is_boundary(at) and table.entries.is_boundary(at + entry_size)
}

spec fn is_spaced(text: [u8], at: Int) -> Bool {
  starts_syllable(text, at) and blocks.byte_at(text, at + 3) == ' '
}

// Whether the character at `at` takes an entry of its own.
spec fn is_start(text: [u8], at: Int) -> Bool {
  starts_syllable(text, at)
    or 0 <= at < text.size and text[at] < 0x80 and not is_spaced(text, at - 3)
}

spec fn entry_number(text: [u8], at: Int) -> Int {
  if starts_syllable(text, at) {
    utf8.code_at(text, at) - 0xac00 + 0x80
  } else {
    blocks.byte_at(text, at)
  }
}

spec fn next_start(text: [u8], at: Int) -> Int {
  at + if is_spaced(text, at) { 4 } else if starts_syllable(text, at) { 3 } else { 1 }
}

proof fn takes_entry(text: [u8], at: Int, entry: [u8]) {
  require is_utf8(text), every k in 0..text.size { text[k] < 0xc0 or starts_syllable(text, k) }
  require is_start(text, at), is_entry(entry, entry_number(text, at))

  spec next = next_start(text, at)
  spec size = entry[entry_size - 1] + Int(is_spaced(text, at))
  claim next == text.size or is_start(text, next)
  claim every k in at + 1..next { not is_start(text, k) }
  claim size <= 3 * (next - at) and size < entry_size and entry[size] == ' '
  claim split_from(text, at) == entry[..size] + split_from(text, next)

  utf8.read_char(text, at)
  if starts_syllable(text, at) {
    split_bytes.splits_syllable(text, at)
    if is_spaced(text, at) { utf8.read_char(text, at + 3) }
  }
}
