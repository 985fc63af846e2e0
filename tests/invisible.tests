// Pasted text brings invisible characters with it, and those count as spaces.

import hangul { Hit, Index, Span, join, split }
import random
import ./support/answers { marked, suggested }
import ./support/model
import ./support/plain { char }
import ./support/samples
import ./support/typist

test "an invisible character counts as a space, in a title or in a query" {
  title: Text = each("나\u{200b}혼자", "나\u{3164}혼자")
  for query in ["나혼", "낳"] {
    expect Index([title]).search(query) == [Hit { title: 0, spans: [Span { start: 0, end: 9 }] }]
    expect marked(title, query) == "\{{title[..9]}}자"
  }

  expect marked("나혼자", "나\u{feff}혼") == `{나혼}자`
  expect marked(title, "\u{200b}") is none
  expect join(split(title)) == title and split(title).contains(title[3..6])
}

test "the unseen characters around pasted text count as spaces" {
  expect suggested(["신의 탑 외전", "\u{202a}신의 탑\u{202c}"], "신의 탑")
    == ["exact \u{202a}\{신의 탑}\u{202c}", `start {신의 탑} 외전`]
  expect marked("나 혼자만 레벨업", "나혼자\u{202c}") == `{나 혼자}만 레벨업`
}

test "spaces and invisible characters divide a title's words, and punctuation doesn't" {
  titles: List<Text> = ["Re:제로", "다시\u{200b}제로", " 제로 게임"]
  expect suggested(titles, "제로")
    == [`start  {제로} 게임`, "word 다시\u{200b}\{제로}", `inside Re:{제로}`]
  expect suggested(titles, "RE: 제로") == [`exact {Re:제로}`]
}

test "an invisible character divides a query's words" {
  expect suggested(["유미의 세포들", "세포와 유미", "유미의 일기", "유미 세포"], "유미\u{200b}세포")
    == [`exact {유미 세포}`, `apart {유미}의 {세포}들`, `apart {세포}와 {유미}`]
}

// Unicode's White_Space property, written out because the model shares `is_space` with the package.
const spaces: List<Int> = [
  0x9, 0xa, 0xb, 0xc, 0xd, 0x20, 0x85, 0xa0, 0x1680, 0x2000, 0x2001, 0x2002, 0x2003, 0x2004, 0x2005,
  0x2006, 0x2007, 0x2008, 0x2009, 0x200a, 0x2028, 0x2029, 0x202f, 0x205f, 0x3000,
]

test "a search passes over every space, invisible character and mark, and over nothing else" {
  set_time_limit(120s)
  blanks = (spaces + model.invisible).sorted()
  chars = samples.every_char(0, 0xffff).char_list()
  hits = Index(chars.map(c => "^가{c}다^")).search("^가다^")
  expect hits.map(hit => Int(chars[hit.title])) == (blanks + model.marks.map(c => Int(c))).sorted()

  // A mark isn't passed over if it's typed.
  index = Index(["^가다^"])
  expect chars.filter(c => not index.search("^가{c}다^").is_empty()).map(c => Int(c)) == blanks
}

test "invisible characters change no answer, wherever they are" (seed: u32) {
  var rng = random.new(seed)
  words =
    List.filled_by(6, _ => List.filled_by(1 + rng.below(3), _ => letters[rng.below(letters.size)]))
  titles = words.map(word => Text.from_chars(word + words[0]))
  (clean, pasted) = (Index(titles), Index(titles.map(title => with_invisible(edit rng, title))))
  for query in typist.screens(titles[1]) {
    expected = clean.search(query)
    expect clean.search(with_invisible(edit rng, query)) == expected
    expect pasted.search(query).map(hit => hit.title) == expected.map(hit => hit.title)
  }
}

test "each invisible character gives just the suggestions that a space of its size does" (
  seed: u32,
  is_split: Bool,
) {
  var rng = random.new(seed)
  titles = List.filled_by(8, _ => {
    title = Text.from_chars(List.filled_by(6, _ => "가나ㄴa!__".char_list()[rng.below(7)]))
    if is_split { split(title) } else { title }
  })

  query = Text.from_chars(titles[0].char_list()[rng.below(6)..].first_items(1 + rng.below(5)))
  for unseen in model.invisible.map(code => "{char(code)}") {
    [spaced, pasted] = [" ".repeat(unseen.size), unseen].map(gap => {
      Index(titles.map(title => title.replace("_", gap))).suggest(query.replace("_", gap))
    }) else panic("there are two")

    expect pasted == spaced
  }
}

test "the unseen parts of an emoji still have to match" {
  index = Index(["나❤\u{fe0f}너", "👩\u{200d}👧"])
  expect index.search(each("나❤너", "👩👧")) == []
}

const letters: List<Char> = "가간갉나과ㄱㄴㅏa".char_list()

fn with_invisible(edit rng: random.Rng, text: Str) -> Text {
  var chars = text.char_list()
  for _ in 0..3 {
    chars.insert(rng.below(chars.size + 1), char(model.invisible[rng.below(model.invisible.size)]))
  }

  Text.from_chars(chars)
}
