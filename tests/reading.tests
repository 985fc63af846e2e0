// How titles and queries are read is the part of a search that isn't proved.

import hangul { Index, split }
import ./support/answers { expect_model_hits }
import ./support/plain { char }
import ./support/samples

// One of each kind of character that Unicode's rules for graphemes tell apart.
const kinds: List<Int> = [
  0xd, 0xa, 0x1, 0x20, 0x41, 0x301, 0x600, 0x903, 0x915, 0x94d, 0x200d, 0x1f1f0, 0x1f600, 0x1100,
  0x115f, 0xa960, 0x1161, 0x1160, 0xd7b0, 0x11a8, 0x11eb, 0xd7cb, 0xac00, 0xac01, 0x3133, 0x3000,
  0x3164, 0x200c,
]

test "any three kinds of character in a row are read as the model reads them" {
  set_time_limit(120s)
  for a in kinds {
    for b in kinds {
      titles = kinds.map(c => "{char(a)}{char(b)}{char(c)}")
      index = Index(titles)
      for query in ["{char(a)}", "{char(b)}", "ㄱ"] { expect_model_hits(index, titles, query) }
    }
  }
}

test "any text is searched as the model says, for any part of it" (
  titles: List<Text>,
  seed: u32,
  start: u8,
  size: u8,
) {
  title = titles.join("") + samples.mixed_text(seed, 6)
  chars = title.char_list()
  query = Text.from_chars(chars[Int(start) % chars.size..].first_items(1 + size % 4))
  all = titles + [title]
  expect_model_hits(Index(all), all, query)
}

test "any title that isn't blank is found by its own text, composed or split" (
  text: Text,
  seed: u32,
  size: u8,
) {
  title = text + samples.mixed_text(seed, size % 20) + "가"
  index = Index([title, split(title)])
  for query in [title, split(title)] { expect index.search(query).map(hit => hit.title) == [0, 1] }
}

test "a character of two units is told from those that share either unit" {
  titles: List<Text> = [
    "\u{10000}",
    "\u{103ff}",
    "\u{10400}",
    "\u{10fc00}",
    "\u{10ffff}",
    "\u{ffff}",
    "\0",
  ]
  for number, title in titles {
    expect Index(titles).search(title).map(hit => hit.title) == [number]
  }
}
