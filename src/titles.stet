// Holds a run of titles as the characters that a search compares, and says where each came from.

import masks
import ./blocks { lane_count }
import ./reading { Span }
import ./syllable

pub const block_size = 64

// No query has a space, so no match can run from one title into the next.
pub const separator: u16 = 0x20

// Stands for the start of a unit whose span is kept in `unusual_spans`.
const unusual: u8 = 255

pub type Titles {
  pub readonly count: Size = 0,
  // The characters of every title as UTF-16, with a separator after each title. A block of
  // separators follows, so that a search can always read a whole block.
  pub readonly units: List<u16>,
  // Where each unit starts in its title. Its span is as long as the unit is in UTF-8.
  starts: List<u8> = [],
  // The spans that can't be told that way, such as those of a syllable that's in parts.
  unusual_spans: List<Span> = [],
  // One for each block of units.
  tallies: List<Tally> = [],
} where units.size == starts.size + block_size

type Tally { separators: u64, titles_before: Size, unusual_before: Size }

pub fn Titles.new() -> Titles { Titles { units: List.filled(block_size, separator) } }

// The number of units, not counting the block that follows them.
pub inline fn Titles.size(self) -> Size { @starts.size }

pub simd fn Titles.extend(edit self, more: [Text]) {
  // A title has no more units than bytes.
  most = more.sum(title => title.size + 1) + block_size
  @units.reserve(most)
  @starts.reserve(most)

  @units.truncate(@starts.size)
  for title in more {
    append(title, edit @units, edit @starts, edit @unusual_spans)
  }

  @units.grow_by(block_size, separator)
  @count += more.size
  @update_tallies()
}

pub simd fn Titles.add(edit self, title: Str) {
  @units.truncate(@starts.size)
  append(title, edit @units, edit @starts, edit @unusual_spans)
  @units.grow_by(block_size, separator)
  @count += 1
  @update_tallies()
}

// Counts the last block again, and those that have been added after it.
inline fn Titles.update_tallies(edit self) {
  var tally = @tallies.pop() else Tally { separators: 0, titles_before: 0, unusual_before: 0 }
  for at in @tallies.size * block_size..@size() by block_size {
    units = @units[at..at + block_size]
    starts = blocks.load(@starts[at..min(at + block_size, @size())])
    tally.separators = masks.bitmask_x64(k => units[k] == separator)
    @tallies.push(tally)
    tally.titles_before += tally.separators.count_ones()
    tally.unusual_before += masks.bitmask_x64(k => starts[k] == unusual).count_ones()
  }
}

// Starts to load what `title_at` and `span_at` will need.
pub inline fn Titles.prefetch_span(self, at: Size) {
  @starts.prefetch(at)
  @tallies.prefetch(at / block_size)
}

// Returns the position of the title that a unit is in.
pub inline fn Titles.title_at(self, at: Size) -> Int {
  tally = @tallies[at / block_size]
  tally.titles_before + (tally.separators & ((u64(1) << (at % block_size)) - 1)).count_ones()
}

// Returns the part of their title that `size` units came from.
pub inline fn Titles.span_at(self, at: Size, size: Size) -> Span {
  require size > 0

  Span { start: @unit_span(at).start, end: @unit_span(at + size - 1).end }
}

inline fn Titles.unit_span(self, at: Size) -> Span {
  start = @starts[at]
  if start == unusual { return @unusual_span(at) }
  Span { start, end: Int(start) + utf8_size(@units[at]) }
}

simd fn Titles.unusual_span(self, at: Size) -> Span {
  earlier = blocks.load(@starts[at - at % block_size..at])
  in_block = masks.bitmask_x64(k => earlier[k] == unusual).count_ones()
  @unusual_spans[@tallies[at / block_size].unusual_before + in_block]
}

inline fn utf8_size(unit: u16) -> Size { 1 + Int(unit >= 0x80) + Int(unit >= 0x800) }

inline fn append(
  title: Str,
  edit units: List<u16>,
  edit starts: List<u8>,
  edit unusual_spans: List<Span>,
) {
  if not append_simple(title, edit units, edit starts) {
    append_any(title, edit units, edit starts, edit unusual_spans)
  }

  units.push(separator)
  starts.push(0)
}

fn append_any(title: Str, edit units: List<u16>, edit starts: List<u8>, edit spans: List<Span>) {
  reading.each_char(title, (c, span) => {
    if u16.of(Int(c)) is some(unit) {
      is_usual = span.start < unusual and span.end - span.start == utf8_size(unit)
      units.push(unit)
      starts.push(if is_usual { u8(span.start) } else { unusual })
      if not is_usual { spans.push(span) }
    } else {
      units.extend_utf16("{c}")
      starts.grow_by(2, unusual)
      spans.grow_by(2, span)
    }
  })
}

// Most titles are short, and have only syllables and printable ASCII. Each of those is a grapheme
// by itself, so vectors can read the whole title at once. Returns false for any other title.
inline fn append_simple(title: [u8], edit units: List<u16>, edit starts: List<u8>) -> Bool {
  if not 1 <= title.size <= lane_count { return false }

  row = blocks.load(title)
  (middle, last) = (blocks.ahead(row, 1), blocks.ahead(row, 2))
  syllables = masks.bitmask_x64(k => syllable.is_syllable_utf8(row[k], middle[k], last[k]))
  visible = masks.bitmask_x64(k => row[k] -% '!' <= '~' - '!')
  spaces = masks.bitmask_x64(k => row[k] == ' ')
  if ((syllables *% 0b111) | visible | spaces) != blocks.first_lanes(title.size) { return false }

  var lanes = [u8(0); lane_count], packed = [u8(0); blocks.compact_room]
  for k in 0..lane_count { lanes[k] = u8(k) }
  blocks.compact(lanes, syllables | visible, edit packed)

  var places = [u8(0); lane_count], found = [u16(0); lane_count]
  var leads = [u8(0); lane_count], middles = [u8(0); lane_count]
  var lasts = [u8(0); lane_count]
  for k in 0..lane_count { places[k] = packed[k] }
  for k in 0..lane_count { leads[k] = row[Int(places[k] & 63)] }
  for k in 0..lane_count { middles[k] = middle[Int(places[k] & 63)] }
  for k in 0..lane_count { lasts[k] = last[Int(places[k] & 63)] }
  for k in 0..lane_count {
    lower = if leads[k] -% 'A' <= 'Z' - 'A' { leads[k] | 0x20 } else { leads[k] }
    code = syllable.decode(leads[k], middles[k], lasts[k])
    found[k] = if leads[k] < 0x80 { u16(lower) } else { code }
  }

  size = starts.size + (syllables | visible).count_ones()
  units.extend(found)
  units.truncate(size)
  starts.extend(places)
  starts.truncate(size)
  true
}
