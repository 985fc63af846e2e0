// How titles and queries are read is the part of a search that isn't proved.

import hangul { Index, split }
import random
import ./support/answers { expect_model_hits }
import ./support/model
import ./support/plain { char }
import ./support/samples
import ./support/typist

// One of each kind of character that Unicode's rules for graphemes tell apart.
const kinds: List<Int> = [
  0xd, 0xa, 0x1, 0x20, 0x41, 0x301, 0x600, 0x903, 0x915, 0x94d, 0x200d, 0x1f1f0, 0x1f600, 0x1100,
  0x115f, 0xa960, 0x1161, 0x1160, 0xd7b0, 0x11a8, 0x11eb, 0xd7cb, 0xac00, 0xac01, 0x3133, 0x3000,
  0x3164, 0x200c,
]

test "any three kinds of character in a row are read as the model reads them" {
  set_time_limit(120s)
  for a in kinds {
    for b in kinds {
      titles = kinds.map(c => "{char(a)}{char(b)}{char(c)}")
      index = Index(titles)
      for query in ["{char(a)}", "{char(b)}", "ㄱ"] { expect_model_hits(index, titles, query) }
    }
  }
}

test "any text is searched as the model says, for any part of it" (
  titles: List<Text>,
  seed: u32,
  start: u8,
  size: u8,
) {
  title = titles.join("") + samples.mixed_text(seed, 6)
  chars = title.char_list()
  query = Text.from_chars(chars[Int(start) % chars.size..].first_items(1 + size % 4))
  all = titles + [title]
  expect_model_hits(Index(all), all, query)
}

test "any title that isn't blank is found by its own text, composed or split" (
  text: Text,
  seed: u32,
  size: u8,
) {
  title = text + samples.mixed_text(seed, size % 20) + "가"
  index = Index([title, split(title)])
  for query in [title, split(title)] { expect index.search(query).map(hit => hit.title) == [0, 1] }
}

test "a character of two units is told from those that share either unit" {
  titles: List<Text> = [
    "\u{10000}",
    "\u{103ff}",
    "\u{10400}",
    "\u{10fc00}",
    "\u{10ffff}",
    "\u{ffff}",
    "\0",
  ]
  for number, title in titles {
    expect Index(titles).search(title).map(hit => hit.title) == [number]
  }
}

// Unicode's White_Space property, written out because the model shares `is_space` with the package.
const spaces: List<Int> = [
  0x9, 0xa, 0xb, 0xc, 0xd, 0x20, 0x85, 0xa0, 0x1680, 0x2000, 0x2001, 0x2002, 0x2003, 0x2004, 0x2005,
  0x2006, 0x2007, 0x2008, 0x2009, 0x200a, 0x2028, 0x2029, 0x202f, 0x205f, 0x3000,
]

test "a search passes over every space, invisible character and mark, and over nothing else" {
  set_time_limit(120s)
  blanks = (spaces + model.invisible).sorted()
  chars = samples.every_char(0, 0xffff).char_list()
  hits = Index(chars.map(c => "^가{c}다^")).search("^가다^")
  expect hits.map(hit => Int(chars[hit.title])) == (blanks + model.marks.map(c => Int(c))).sorted()

  // A mark isn't passed over if it's typed.
  index = Index(["^가다^"])
  expect chars.filter(c => not index.search("^가{c}다^").is_empty()).map(c => Int(c)) == blanks
}

test "invisible characters change no answer, wherever they are" (seed: u32) {
  var rng = random.new(seed)
  words =
    List.filled_by(6, _ => List.filled_by(1 + rng.below(3), _ => letters[rng.below(letters.size)]))
  titles = words.map(word => Text.from_chars(word + words[0]))
  (clean, pasted) = (Index(titles), Index(titles.map(title => with_invisible(edit rng, title))))
  for query in typist.screens(titles[1]) {
    expected = clean.search(query)
    expect clean.search(with_invisible(edit rng, query)) == expected
    expect pasted.search(query).map(hit => hit.title) == expected.map(hit => hit.title)
  }
}

test "each invisible character gives just the suggestions that a space of its size does" (
  seed: u32,
  is_split: Bool,
) {
  var rng = random.new(seed)
  titles = List.filled_by(8, _ => {
    title = Text.from_chars(List.filled_by(6, _ => "가나ㄴa!__".char_list()[rng.below(7)]))
    if is_split { split(title) } else { title }
  })

  query = Text.from_chars(titles[0].char_list()[rng.below(6)..].first_items(1 + rng.below(5)))
  for unseen in model.invisible.map(code => "{char(code)}") {
    [spaced, pasted] = [" ".repeat(unseen.size), unseen].map(gap => {
      Index(titles.map(title => title.replace("_", gap))).suggest(query.replace("_", gap))
    }) else panic("there are two")

    expect pasted == spaced
  }
}

test "the unseen parts of an emoji still have to match" {
  index = Index(["나❤\u{fe0f}너", "👩\u{200d}👧"])
  expect index.search(each("나❤너", "👩👧")) == []
}

const letters: List<Char> = "가간갉나과ㄱㄴㅏa".char_list()

fn with_invisible(edit rng: random.Rng, text: Str) -> Text {
  var chars = text.char_list()
  for _ in 0..3 {
    chars.insert(rng.below(chars.size + 1), char(model.invisible[rng.below(model.invisible.size)]))
  }

  Text.from_chars(chars)
}
