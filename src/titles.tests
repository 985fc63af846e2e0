import /tests/support/model
import /tests/support/samples

// Each unit, with its title and its span, as `reading` gives them.
fn read_plainly(texts: [Text]) -> List<(u16, Int, Span)> {
  var all = List<(u16, Int, Span)>()
  for title, text in texts {
    var start: Size = 0
    for grapheme in unicode.graphemes(text) {
      span = Span { start, end: start + grapheme.size }
      for unit in reading.units_of(grapheme) { all.push((unit, title, span)) }
      start = span.end
    }
  }

  all
}

fn Titles.contents(self) -> List<(u16, Int, Span)> {
  var all = List<(u16, Int, Span)>()
  for at in 0..@size() {
    if @units[at] != separator { all.push((@units[at], @title_at(at), @span_at(at, 1))) }
  }

  all
}

fn expect_kept(texts: [Text]) {
  var expected = read_plainly(texts)
  for keeps_marks in [true, false] {
    if not keeps_marks {
      expected.retain(((unit, _, _)) => not model.marks.any(mark => Int(mark) == unit))
    }

    var together = Titles(keeps_marks), singly = Titles(keeps_marks)
    together.extend(texts)
    for text in texts { singly.add(text) }
    for all in [together, singly] {
      expect all.contents() == expected
      expect all.units[..all.size()].count(unit => unit == separator) == texts.size
    }
  }
}

test "every ASCII character and every edge case is kept with its span" {
  chars = samples.every_char(0, 0x80).char_list().map(c => Int(c)) + samples.edge_codes
  expect_kept(
    chars.map(code => "{samples.every_char(code, code)}가 Z{samples.every_char(code, code)}")
  )
}

test "each mark is kept or left out, in a title that vectors read and in one that they don't" {
  expect_kept(model.marks.flat_map(mark => ["{mark}", "{mark}가{mark}a", "é{mark}\u{301}{mark}"]))
}

test "every syllable is kept with its span" {
  expect_kept(samples.every_char(0xac00, 0xd7a3).char_list().chunks(19).map(Text.from_chars))
}

test "titles of every size up to 300 bytes are kept with their spans" {
  for word in ["a", "가", "한 ", " é"] {
    expect_kept(List.filled_by(300 / word.size + 1, count => word.repeat(count)))
  }
}

test "mixed titles are kept with their spans" (seed: u32, sizes: List<u8>) {
  expect_kept(List.filled_by(sizes.size, i => samples.mixed_text(seed +% u32(i), sizes[i] % 12)))
}

// The units of the titles, with a | after each title and a _ before each place that follows a
// space.
fn with_spaces(texts: [Text]) -> Text {
  var all = Titles(keeps_marks: false), shown = List<u16>()
  all.extend(texts)
  for at, unit in all.units[..all.size()] {
    if all.after_spaces.has(at) { shown.push('_') }
    shown.push(if unit == separator { '|' } else { unit })
  }

  Text.from_utf16(shown)
}

test with_spaces {
  ["신의 탑", "미생"]                      => "신의_탑|미생|"
  ["  Re:제로   게임 ", "탑"]              => "_re제로_게임_|탑|"
  ["가! 나 (다) - 라,마", "「가」 「나」"] => "가_나_다_라마|가_나|"
  ["", " ", "탑"]                          => "|_|탑|"
  ["다시\u{200b}제로\r\nㄳ\u{3164}😀"]     => "다시_제로_ㄱㅅ_😀|"
  // In these, the space is only part of a grapheme.
  ["e \u{301}e", "\u{600} 가"]             => "e_\u{301}e|\u{600}_가|"
}

test "a space is noted wherever it is, in a title of any size" {
  for word in ["a", "가", "é"] {
    for count in 0..70 {
      text = word.repeat(count)
      expect with_spaces(["{text} {word}", "{word} {text}"]) == "{text}_{word}|{word}_{text}|"
    }
  }
}
